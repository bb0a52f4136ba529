import test_tabs { css }
import ../pages { click_and_wait, job, open_taxes, open_with }

with test_tabs

test "deferring offers the earliest day with room, and does what it previews" {
  tab = open_taxes()
  expect tab.texts(css(".due, h2#headline, .facts .badge"))
    == ["3 days overdue", "Receipts", "30m", "Holds up 2 tasks"]
  expect tab.is_enabled("Defer to Tue, Mar 2") and tab.is_disabled("Earlier day")
  tab.click("Later day")
  expect tab.texts(css(".pushes .title")) == ["Return", "Filing"]
  expect tab.texts(css(".pushes .move")) == ["Tue, Mar 2 → Thu, Mar 4", "Wed, Mar 3 → Thu, Mar 4"]
  expect tab.texts(css(".pushes .delay")) == ["+2 days", "+1 day"]
  expect tab.texts(css(".pushes li:last-child .tight")) == ["That’s the very day of its deadline."]
  expect tab.count(css(".missed")) == 0
  click_and_wait(tab, "Defer to Wed, Mar 3")
  expect tab.is_focused(css("#headline", text: "Dentist"))
  tab.click("Day lists")
  expect tab.texts(css(".day h3, .day .title"))
    == ["Today Mar 1", "Wednesday Mar 3", "Receipts", "Thursday Mar 4", "Return", "Filing"]
}

test "a missed deadline is named, and has to be accepted again for a later day" {
  tab = open_taxes()
  tab.click("Later day")
  tab.click("Later day")
  expect tab.texts(css(".missed p")) == ["“Filing” is due by Thu, Mar 4, and would be 1 day late."]
  expect tab.is_disabled("Defer to Thu, Mar 4")
  tab.click("Let “Filing” be late")
  expect tab.is_enabled("Defer to Thu, Mar 4")
  tab.click("Later day")
  expect tab.is_disabled("Defer to Fri, Mar 5")
  tab.click("Let “Filing” be late")
  click_and_wait(tab, "Defer to Fri, Mar 5")
  tab.click("Day lists")
  expect tab.is_visible("Past its deadline of Thu, Mar 4")
}

test "trying another day clears the box, even if the late task would land on the same one" {
  tab = open_with([
    job("Draft", 10, 0),
    job("Send", 55, 1, waits_on: [0], deadline: 1),
    job("Weed", 10, 3),
  ])
  tab.click("Let “Send” be late")
  expect tab.is_enabled("Defer to Tue, Mar 2")
  named = tab.texts(css(".missed p"))
  tab.click("Later day")
  expect tab.texts(css(".missed p")) == named and tab.is_disabled("Defer to Wed, Mar 3")
}

test "each of several missed deadlines is named, and needs its own tick" {
  tab = open_with([
    job("Draft", 10, 0, deadline: 1),
    job("Send", 60, 1, waits_on: [0], deadline: 1),
  ])
  expect tab.texts(css(".missed p")) == [
    "“Draft” is due by Mon, Mar 1, and would be 1 day late.",
    "“Send” is due by Mon, Mar 1, and would be 2 days late.",
  ]

  for (title, is_enough) in [("Draft", false), ("Send", true), ("Draft", false)] {
    tab.click("Let “{title}” be late")
    expect tab.is_enabled("Defer to Tue, Mar 2") == is_enough
  }
}

test "doing needs room today, unless it's already done" {
  tab = open_with([job("Paint", 45, -1), job("Weed", 20, 0)])
  tab.click("Do")
  click_and_wait(tab, "Put it on today’s list")
  tab.click("Do")
  expect tab.is_visible("It takes 20m, and today has 15m left for it.")
  expect tab.is_disabled("Put it on today’s list")
  click_and_wait(tab, "It’s already done")
  expect tab.texts(css(".day .load, .day .title")) == ["45m of 1h", "Paint"]
}

test "delegating needs a name, takes no room, and pushes what waits for it to come back" {
  tab = open_taxes()
  tab.click("Delegate")
  expect tab.is_visible("Nothing else has to move.") and tab.is_disabled("Hand it over")
  tab.type("Who will do it?", "Sam")
  tab.click("Later day")
  expect tab.texts(css(".pushes .move")) == ["Tue, Mar 2 → Wed, Mar 3"]
  click_and_wait(tab, "Hand it over")
  tab.click("Delegate")
  expect tab.value("Who will do it?") == ""
  tab.click("Day lists")
  expect tab.texts(css(".day .load")) == ["0m of 1h", "50m of 1h"]
}

test "dropping names what was waiting, and a double click drops only one task" {
  tab = open_taxes()
  tab.click("Drop")
  expect tab.is_visible("“Return” will go ahead without it.")
  tab.click(css(".confirm"))
  tab.click(css(".confirm"))
  expect tab.texts(css("#headline")) == ["Dentist"]
}

test "a skipped task comes round again" {
  tab = open_taxes()
  tab.click("Skip")
  click_and_wait(tab, "Defer to Tue, Mar 2")
  expect tab.texts(css("#headline")) == ["Receipts"] and tab.is_disabled("Skip")
}

test "whatever makes a delegated task the person's own says that it takes it back" {
  tab = open_with([Task { ..job("Mow", 40, 3), status: :delegated("Sam") }])
  tab.click("Review Mow")
  (button, form) = each(("Do", ".choices"), ("Defer", ".choices"), ("Split", "dialog"))
  tab.click(button)
  expect tab.has_text(css(form), "This takes it back from Sam.")
}

test "a task is offered the minutes of one that waits on it" {
  tab = open_with([job("Receipts", 40, 0), job("Return", 40, 2, waits_on: [0], deadline: 3)])
  expect tab.texts(css(".pushes .title, .pushes .move")) == ["Return", "Tue, Mar 2 → Wed, Mar 3"]
  expect tab.count(css(".missed")) == 0
  click_and_wait(tab, "Defer to Tue, Mar 2")
  expect tab.texts(css(".day h3, .day .title"))
    == ["Today Mar 1", "Tomorrow Mar 2", "Receipts", "Wednesday Mar 3", "Return"]
}

test "a task that's pushed only for room is named if that makes it late" {
  tab = open_with([job("Receipts", 40, 0), job("Return", 40, 2, waits_on: [0], deadline: 2)])
  expect tab.texts(css(".missed p")) == ["“Return” is due by Tue, Mar 2, and would be 1 day late."]
  expect tab.is_disabled("Defer to Tue, Mar 2")
  tab.click("Let “Return” be late")
  click_and_wait(tab, "Defer to Tue, Mar 2")
  expect tab.is_visible("Past its deadline of Tue, Mar 2")
}

test "a task isn't offered the minutes of one that doesn't wait on it" {
  tab = open_with([job("Receipts", 40, 0), job("Return", 40, 2, deadline: 3)])
  expect tab.is_enabled("Defer to Wed, Mar 3") and tab.is_visible("Nothing else has to move.")
}

test "a pushed task gets the minutes of one that waits on it in turn" {
  tab = open_with([
    job("Sand", 10, 0),
    job("Prime", 30, 1, waits_on: [0]),
    job("Paint", 40, 2, waits_on: [1], deadline: 3),
  ])
  expect tab.texts(css(".pushes .title, .pushes .move"))
    == ["Prime", "Mon, Mar 1 → Tue, Mar 2", "Paint", "Tue, Mar 2 → Wed, Mar 3"]
  expect tab.count(css(".missed")) == 0 and tab.is_enabled("Defer to Tue, Mar 2")
}

test "of the tasks that wait on it there, the one with the nearest deadline stays" {
  tab = open_with([
    job("Measure", 30, 0),
    job("Sketch", 25, 2, waits_on: [0]),
    job("Order", 25, 2, waits_on: [0], deadline: 5),
  ])
  expect tab.texts(css(".pushes .title, .pushes .move")) == ["Sketch", "Tue, Mar 2 → Wed, Mar 3"]
  expect tab.is_enabled("Defer to Tue, Mar 2")
}

test "doing a task today counts the minutes of those that wait on it" {
  tab = open_with([job("Sand", 50, 0), job("Paint", 30, 1, waits_on: [0]), job("Shop", 20, 1)])
  tab.click("Do")
  expect tab.is_visible("It takes 50m, and today has 40m left for it.")
  tab.click("I can find 10m more today")
  expect tab.texts(css(".pushes .title, .pushes .move")) == ["Paint", "Mon, Mar 1 → Tue, Mar 2"]
  click_and_wait(tab, "Put it on today’s list")
  expect tab.texts(css(".day .load")) == ["1h 10m of 1h 10m", "30m of 1h"]
}

test "a task on today's list that's already done keeps its minutes, and an overdue one takes none" {
  tab = open_with([job("Mow", 60, 1), job("Weed", 60, 0)])
  tab.click("Day lists")
  tab.click("Review Mow")
  tab.click("Do")
  click_and_wait(tab, "It’s already done")
  tab.click("Do")
  expect tab.texts(css("#headline")) == ["Weed"] and tab.is_disabled("Put it on today’s list")
  click_and_wait(tab, "It’s already done")
  expect tab.texts(css(".day .load, .day .title")) == ["1h of 1h", "Mow"]
  expect tab.is_checked("Mow") and pages.saved_in(tab).task(1) is none
}

test "a planned task is offered the next day, and bringing it forward is no put-off" {
  tab = open_with([job("Mow", 30, 3)])
  tab.click("Review Mow")
  expect tab.texts(css(".stepper p > *")) == ["Next day with room", "Thursday, Mar 4"]
  tab.click("Later day")
  expect tab.texts(css(".stepper p > *")) == ["Your choice of day", "Friday, Mar 5"]
  tab.click("Earlier day")
  expect tab.texts(css(".stepper p > *")) == ["Next day with room", "Thursday, Mar 4"]
  for _ in 0..2 { tab.click("Earlier day") }
  click_and_wait(tab, "Move to Tue, Mar 2")
  expect pages.saved_in(tab).task(0) == job("Mow", 30, 2)
}

test "a task can't be done before what it waits on, which can be reviewed first" {
  tab = open_with([job("Sand", 30, 3), job("Paint", 30, 3, waits_on: [0])])
  tab.click("Review Paint")
  tab.click("Do")
  expect tab.is_visible("It can’t come before “Sand”, which it waits on.")
  expect tab.is_disabled("Put it on today’s list")
  tab.click("Review “Sand” first")
  expect tab.texts(css("#headline")) == ["Sand"]
}

test "a task that fits no day can't be deferred or done, or be made longer than a day" {
  tab = open_with([job("Attic", 70, 0)])
  expect tab.is_visible("No day in the coming year has 1h 10m to spare.")
  tab.click("Do")
  expect tab.is_visible("There isn’t room for that on Mon, Mar 1.")
  tab.click("Edit")
  tab.type("Minutes it takes", "1441")
  expect tab.is_visible("Give its length as 1 to 1440 minutes.") and tab.is_disabled("Save")
}

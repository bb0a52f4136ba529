// The plan can change between seeing a preview and confirming it: at midnight, or in another tab.
import test_tabs { css, open_tab, wait }
import ./pages {
  change_unheard, click_and_wait, enter_free_minutes, fill_in_list, job, march_first, open_taxes,
  open_with, paste_list, saved_in,
}
import ./rules/free_minutes
import ./rules/marking
import ./rules/tasks { Task }

with test_tabs

test "a ticked box is cleared when another tab makes that task later still" {
  tab = open_taxes()
  tab.click("Later day")
  tab.click("Later day")
  tab.click("Let “Filing” be late")
  expect tab.is_enabled("Defer to Thu, Mar 4")

  other = open_tab("/")
  enter_free_minutes(other, "Fri, Mar 5", "0")
  expect tab.texts(css(".missed p")) == ["“Filing” is due by Thu, Mar 4, and would be 2 days late."]
  expect not tab.is_checked("Let “Filing” be late") and tab.is_disabled("Defer to Thu, Mar 4")
}

test "a ticked box doesn't cover a later day, even if this tab hasn't heard of the change" {
  tab = open_taxes()
  tab.click("Later day")
  tab.click("Later day")
  tab.click("Let “Filing” be late")
  change_unheard(tab, it => free_minutes.set_free_on(edit it, march_first + 4, 0))
  click_and_wait(tab, "Defer to Thu, Mar 4")
  expect saved_in(tab).task(2)?.day == march_first + 2
  expect tab.texts(css(".missed p")) == ["“Filing” is due by Thu, Mar 4, and would be 2 days late."]

  tab.click("Let “Filing” be late")
  click_and_wait(tab, "Defer to Thu, Mar 4")
  expect saved_in(tab).task(2)?.day == march_first + 5
}

test "a box that was ticked before midnight doesn't cover the day after" {
  tab = open_with([job("Rent", 10, -1, deadline: 0)])
  pages.reload_just_before_midnight(tab)
  tab.click("Do")
  tab.click("Let “Rent” be late")
  wait(40s)
  expect tab.texts(css(".missed p")) == ["“Rent” is due by Sun, Feb 28, and would be 1 day late."]
  click_and_wait(tab, "Put it on today’s list")
  expect saved_in(tab).task(0)?.day == march_first - 2
  expect tab.texts(css(".missed p")) == ["“Rent” is due by Sun, Feb 28, and would be 2 days late."]

  tab.click("Let “Rent” be late")
  click_and_wait(tab, "Put it on today’s list")
  expect saved_in(tab).task(0)?.day == march_first + 1
}

test "a box that's ticked in the editor doesn't cover a later day" {
  tab = open_with([job("Draft", 10, 2), job("Send", 30, 2, waits_on: [0], deadline: 2)])
  tab.click("Review Draft")
  tab.click("Edit")
  tab.type("Minutes it takes", "31")
  tab.click(css("dialog .missed input"))
  change_unheard(tab, it => free_minutes.set_free_on(edit it, march_first + 2, 0))
  tab.click("Save")
  expect saved_in(tab).task(1)?.day == march_first + 1
  expect tab.texts(css("dialog .missed p"))
    == ["“Send” is due by Tue, Mar 2, and would be 2 days late."]
  expect tab.is_disabled("Save")
}

test "doing a task just after midnight pushes nothing unseen" {
  tab = open_with([job("Sand", 10, 0), job("Paint", 10, 1, waits_on: [0])])
  pages.reload_just_before_midnight(tab)
  tab.click("Do")
  wait(40s)
  expect tab.is_visible("Nothing else has to move.")
  click_and_wait(tab, "Put it on today’s list")
  expect saved_in(tab).task(1)?.day == march_first and tab.texts(css(".pushes .title")) == ["Paint"]
  expect tab.is_visible("The date or the plan has changed. Look again before you confirm.")
}

test "an edit doesn't bring back a task that another tab has dropped" {
  tab = open_taxes()
  tab.click("Edit")
  tab.type("Minutes it takes", "20")
  change_unheard(tab, it => it.decide(0, :drop))
  tab.click("Save")
  expect saved_in(tab).task(0) is none
}

test "a split doesn't reopen a task that another tab has ticked off" {
  tab = open_with([job("Sand", 20, 1)])
  tab.click("Review Sand")
  tab.click("Split")
  tab.type("Step 1", "Coarse")
  tab.type("Step 2", "Fine")
  change_unheard(tab, it => marking.tick(edit it, 0, true))
  tab.click("Split into 2 steps")
  expect saved_in(tab).plan.agenda.tasks.values()
    == [Task { ..job("Sand", 20, 1), status: :ticked }]
}

test "Undo keeps another tab's change, even one that this tab hadn't heard of" {
  tab = open_with([job("Sand", 10, 1), job("Weed", 10, 0)])
  change_unheard(tab, it => it.decide(1, :defer(march_first + 1)))
  enter_free_minutes(tab, "Fri, Mar 5", "0")
  tab.click("Undo")
  expect tab.value("Free minutes on Fri, Mar 5") == "60"
  expect saved_in(tab).task(1)?.day == march_first + 1
}

test "Undo and Redo don't erase a change that another tab has made since" {
  tab = open_with([job("Sand", 10, 1), job("Weed", 10, 0)])
  button = each("Undo", "Redo")
  tab.click("Day lists")
  tab.click("Sand")
  if button == "Redo" { tab.click("Undo") }
  change_unheard(tab, it => it.decide(1, :defer(march_first + 1)))
  tab.click(button)
  expect saved_in(tab).task(1)?.day == march_first + 1 and tab.is_disabled(button)
}

test "the review goes on while the browser's storage is full" {
  tab = open_with([job("Sand", 10, -1), job("Weed", 20, 0)])
  tab.set_storage_full(true)
  click_and_wait(tab, "Defer to Tue, Mar 2")
  click_and_wait(tab, "Defer to Tue, Mar 2")
  expect tab.texts(css(".day .load")) == ["0m of 1h", "30m of 1h"]
}

test "a promise that's broken overnight counts once, however often the page is opened" {
  tab = open_with([Task { ..job("Garage", 50, 0, deadline: 9), times_put_off: 2 }])
  tab.click("Do")
  click_and_wait(tab, "Put it on today’s list")
  tab.close()
  for overdue in ["1 day overdue", "2 days overdue"] {
    wait(24h)
    morning = open_tab("/")
    expect morning.texts(css(".due, .facts .badge"))
      == [overdue, "50m", "Put off 3 times", "Firm deadline Tue, Mar 9"]
    expect morning.is_visible("Split it into smaller steps")

    // Any change saves the new day.
    enter_free_minutes(morning, "Fri, Mar 5", "0")
    morning.close()
  }
}

test "clearing the example doesn't erase the real tasks that another tab has put in its place" {
  tab = open_tab("/")
  paste_list(tab, ["Try it out"])
  tab.click("Clear it and use my own tasks")

  other = open_tab("/")
  other.click("Clear it and use my own tasks")
  other.click("Clear it")
  fill_in_list(other, ["Sand", "Paint"])

  tab.click("Clear it")
  expect saved_in(tab).plan.agenda.tasks.map((_, task) => task.title) == ["Sand", "Paint"]
  expect tab.count(css("dialog")) == 0
}

test "a tick doesn't erase who another tab has handed the task to" {
  tab = open_with([job("Sand", 10, 1)])
  change_unheard(tab, it => it.decide(0, :delegate("Sam", march_first + 3)))
  tab.click("Sand")
  expect saved_in(tab).task(0)?.status == :delegated("Sam")
}

test "a reason doesn't replace one that another tab has given" {
  tab = open_with([Task { ..job("Garage", 50, 0), times_put_off: 3 }])
  tab.type("Or say why it still deserves your time", "Hm")
  change_unheard(tab, it => marking.reconsider(edit it, 0, "The car won’t fit"))
  tab.click("Keep it, and allow one more deferral")
  expect saved_in(tab).task(0)?.reason == "The car won’t fit"
}

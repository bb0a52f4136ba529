import test_tabs { css, open_tab, role }
import ../pages { dates, job, march_first, open_taxes, open_with, saved_in }

with test_tabs

test "a shorter estimate gets an earlier offer" {
  tab = open_taxes()
  tab.click("Edit")
  tab.type("Minutes it takes", "20")
  tab.click("Save")
  expect tab.is_visible("Defer to Tue, Mar 2") and tab.is_visible("3 days overdue")
}

test "a half filled form can't be saved, and Cancel forgets it" {
  tab = open_taxes()
  tab.click("Edit")
  tab.type(each("What needs doing?", "Minutes it takes"), each(" ", "\u{200b}"))
  expect tab.is_disabled("Save")
  tab.click("Cancel")
  tab.click("Edit")
  expect tab.value("What needs doing?") == "Receipts" and tab.value("Minutes it takes") == "30"
}

test "a task can be made to wait, but not on itself or its followers" {
  tab = open_taxes()
  tab.click("Edit")
  tab.type("Waits on", "i")
  expect tab.texts(role(:option)) == ["Dentist"]
  tab.click(role(:option, "Dentist"))
  tab.click("Save")
  expect tab.texts(css("#headline")) == ["Dentist"] and tab.is_visible("Holds up 3 tasks")
}

test "a task that has grown keeps its day, if only one that waits on it is in the way" {
  tab = open_with([job("Draft", 10, 2), job("Send", 30, 2, waits_on: [0], deadline: 2)])
  tab.click("Review Draft")
  tab.click("Edit")
  tab.type("Minutes it takes", "31")
  expect tab.texts(css("dialog .missed p"))
    == ["“Send” is due by Tue, Mar 2, and would be 1 day late."]
  expect tab.is_disabled("Save")
  tab.click(css("dialog .missed input"))
  tab.click("Save")
  expect dates(tab) == [2, 3]
}

test "an edit that would cost a deadline names the late task first" {
  tab = open_with([
    job("Draft", 10, 2),
    job("Send", 30, 2, waits_on: [0], deadline: 2),
    job("Shop", 20, 2),
  ])
  tab.click("Review Draft")
  tab.click("Edit")
  tab.type("Minutes it takes", "41")
  expect tab.has_text(css("dialog .alert"), "It will go on Wed, Mar 3,")
  expect tab.texts(css("dialog .missed p"))
    == ["“Send” is due by Tue, Mar 2, and would be 2 days late."]
  expect tab.is_disabled("Save")
  tab.click(css("dialog .missed input"))
  tab.click("Save")
  tab.click("Day lists")
  expect tab.texts(css(".day .load")) == ["0m of 1h", "20m of 1h", "41m of 1h", "30m of 1h"]
}

test "an edit changes only the field that was typed in" {
  penciled = Task {
    ..job("Send", 30, 2, waits_on: [0], deadline: 9),
    missed_day: march_first - 4,
    times_put_off: 3,
    reason: "It pays",
    is_reconsidered: true,
  }

  tab = open_with([job("Draft", 10, 2), penciled])
  tab.click("Edit")
  tab.type("What needs doing?", "Mail")
  tab.click("Save")
  expect saved_in(tab).task(1) == Task { ..penciled, title: "Mail" }
}

test "a deadline that's typed in is held to, until it's cleared" {
  tab = open_with([job("Rent", 10, 0)])
  for (typed, is_named) in [("2027-03-01", true), ("", false)] {
    tab.click("Edit")
    tab.type("Firm deadline, if any", typed)
    tab.click("Save")
    expect tab.is_visible("“Rent” is due by Mon, Mar 1, and would be 1 day late.") == is_named
  }
}

test "a form that was left open doesn't erase a deadline that another tab has set" {
  tab = open_with([job("Rent", 10, 0)])
  tab.click("Edit")
  other = open_tab("/")
  other.click("Edit")
  other.type("Firm deadline, if any", "2027-03-05")
  other.click("Save")
  tab.type("Minutes it takes", "15")
  tab.click("Save")
  expect saved_in(tab).task(0) == job("Rent", 15, 0, deadline: 5)
}

test "a wait outlasts a mistaken tick, even if another wait is added meanwhile" {
  tab = open_with([job("Sand", 10, 1), job("Paint", 10, 1, waits_on: [0]), job("Shop", 10, 1)])
  tab.click("Sand")
  tab.click("Tasks")
  tab.click("Edit Paint")
  tab.type("Waits on", "Shop")
  tab.click(role(:option, "Shop"))
  tab.click("Save")
  tab.click("Day lists")
  tab.click("Sand")
  tab.click("Review Sand")
  expect tab.texts(css(".pushes .title")) == ["Paint"]
}

test "adding or removing a wait leaves the others, whatever has become of their tasks" {
  status = each(tasks.Status.to_do, :ticked, :delegated("Sam"))
  is_adding = each(true, false)
  tab = open_with([
    Task { ..job("Sand", 10, 1), status },
    job("Shop", 10, 1),
    job("Paint", 10, 1, waits_on: if is_adding { [0] } else { [0, 1] }),
  ])
  tab.click("Tasks")
  tab.click("Edit Paint")
  if is_adding {
    tab.type("Waits on", "Shop")
    tab.click(role(:option, "Shop"))
  } else {
    tab.press_in("Waits on", "backspace")
  }

  tab.click("Save")
  wanted: List<Id> = if is_adding { [0, 1] } else { [0] }
  expect saved_in(tab).task(2) == job("Paint", 10, 1, waits_on: wanted)
}

const pick_or_clear = "Pick a task or clear this field before you save."

test "a wait that's typed but not picked stops the save, until it's picked or cleared" {
  jobs = [job("Paint", 30, 2), job("Sand", 30, 3)]
  tab = open_with(jobs)
  tab.click("Tasks")
  tab.click("Edit Paint")
  tab.type("Waits on", "Sand")
  tab.click("Save")
  expect tab.is_visible("Edit the task") and tab.is_visible(pick_or_clear)
  expect tab.is_focused("Waits on") and saved_in(tab).plan.agenda.tasks.values() == jobs

  is_picked = each(true, false)
  tab.type("Waits on", if is_picked { "San" } else { "" })
  if is_picked { tab.click(role(:option, "Sand")) }
  expect not tab.is_visible(pick_or_clear)
  tab.click("Save")
  expect tab.count(css("dialog")) == 0
  expect saved_in(tab).task(0)
    == if is_picked { job("Paint", 30, 3, waits_on: [1]) } else { jobs[0] }
}

test "text under Waits on that matches no task stops the save, of a new task or an old one" {
  tab = open_with([job("Paint", 30, 2)])
  tab.click("Tasks")
  tab.click(each("Edit Paint", "Add a task"))
  tab.type("What needs doing?", "Varnish")
  tab.type("Waits on", "Zzz")
  tab.click("Save")
  expect tab.is_visible(pick_or_clear)
  expect saved_in(tab).plan.agenda.tasks.values() == [job("Paint", 30, 2)]
}

// What can happen between typing under Waits on and saving.
type Detour = nothing | leave_field | close_list | pick | remove_chip | other_tab_edits

test "the editor saves just if no text is left under Waits on, however that's reached" {
  set_time_limit(120s)
  typed = each("Sa", "Zzz", " ")
  detour = each(Detour.all)
  tab = open_with([job("Paint", 10, 0, waits_on: [2]), job("Sand", 10, 2), job("Shop", 10, 0)])
  tab.click("Tasks")
  tab.click("Edit Paint")
  tab.type("What needs doing?", "Varnish")
  tab.type("Waits on", typed)
  match detour {
    :nothing => {}
    :leave_field => tab.press("tab")
    :close_list => tab.press("escape")
    :pick => if typed == "Sa" { tab.press("enter") }
    :remove_chip => tab.click(css(".waits-on span span", text: "×"))
    :other_tab_edits => pages.change_heard(tab, it => it.plan.put(0, job("Paint", 15, 0)))
  }

  is_left = not typed.is_blank() and (typed, detour) != ("Sa", :pick)
  expect tab.value("Waits on").is_blank() != is_left
  if each(true, false) { tab.click("Save") } else { tab.press_in("What needs doing?", "enter") }
  expect saved_in(tab).task(0)?.title == if is_left { "Paint" } else { "Varnish" }
  expect tab.is_visible(pick_or_clear) == is_left
}

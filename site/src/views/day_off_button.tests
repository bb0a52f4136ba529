import test_tabs { BrowserTab, css, wait }
import ../pages { click_and_wait, dates, enter_free_minutes, job, march_first, open_with, saved_in }
import ../rules/days { FreeMinutes }
import ../rules/fixtures { with_sam }
import ../rules/free_minutes
import ../rules/tasks { Task }
import ../rules/editing

with test_tabs

const tuesday_off = "Take the day off, Tue, Mar 2"
const out_of_date = "The date or the plan has changed. Look again before you confirm."

fn open_lists(jobs: [Task], tuesday_has: FreeMinutes = 60) -> BrowserTab {
  tab = open_with(jobs, free: [(2, tuesday_has)])
  tab.click("Day lists")
  tab
}

fn free_on_tuesday(tab: BrowserTab) -> Int { saved_in(tab).plan.agenda.free.on(march_first + 1) }

test "each task goes to the first later day with room, and one Undo takes it all back" {
  jobs = [job("Photos", 45, 2), job("Call", 10, 2), job("Shed", 40, 3)]
  tab = open_lists(jobs)
  tab.click(tuesday_off)
  expect saved_in(tab).plan.agenda.tasks.values()
    == [job("Photos", 45, 4), job("Call", 10, 3), job("Shed", 40, 3)]
  expect tab.is_visible(
    "Tue, Mar 2 is off. “Call” is now on Wed, Mar 3. “Photos” is now on Thu, Mar 4."
  )
  expect tab.texts(css(".day h3")) == ["Today Mar 1", "Wednesday Mar 3", "Thursday Mar 4"]
  expect tab.texts(css(".day .title")) == ["Call", "Shed", "Photos"]

  tab.click("Free time")
  expect tab.value("Free minutes on Tue, Mar 2") == "0"
  expect tab.value("Free minutes on Tue, Mar 9") == "60"
  expect tab.value("Free minutes on a usual Tuesday") == "60"

  tab.click("Undo")
  expect saved_in(tab).plan.agenda.tasks.values() == jobs and tab.is_disabled("Undo")
  expect tab.value("Free minutes on Tue, Mar 2") == "60"
}

test "a task pushes what waits on it, and nothing else" {
  tab = open_lists([job("Sand", 40, 2), job("Paint", 40, 3, waits_on: [0]), job("Shed", 40, 4)])
  tab.click(tuesday_off)
  expect dates(tab) == [3, 5, 4]
  expect tab.is_visible(
    "Tue, Mar 2 is off. “Sand” is now on Wed, Mar 3. “Paint” is now on Fri, Mar 5."
  )
}

// Two such tasks only share a day that has 80 minutes.
test "the task with a deadline picks first" {
  tab = open_lists([job("Iron", 40, 2), job("Form", 40, 2, deadline: 12)], tuesday_has: 80)
  tab.click(tuesday_off)
  expect dates(tab) == [4, 3]
}

test "a day off isn't a put-off, a penciled-in task is still reviewed, and a delegated one stays" {
  tab = open_lists([
    Task { ..job("Garage", 30, 2), times_put_off: 4 },
    Task { ..job("Gutter", 20, 2), missed_day: march_first - 1 },
    with_sam(job("Keys", 30, 2)),
  ])
  expect tab.texts(css(".day > button")) == ["Take the day off"]
    and tab.count(css(".today button")) == 0
  tab.click(tuesday_off)
  expect dates(tab) == [3, 3, 2] and saved_in(tab).task(0)?.times_put_off == 4
  expect tab.texts(css(".day .load")) == ["0m of 1h", "0m of 0m", "50m of 1h"]
  expect tab.count(css(".day > button")) == 1 and tab.is_visible("Take the day off, Wed, Mar 3")

  tab.click("Review")
  expect tab.texts(css("#headline")) == ["Gutter"] and tab.is_visible("1 overdue")
}

test "a task skips a day that's off, and giving a day its minutes again moves nothing" {
  tab = open_lists([job("Mow", 60, 2), job("Wash", 60, 3)])
  click_and_wait(tab, "Take the day off, Wed, Mar 3")
  expect dates(tab) == [2, 4]
  tab.click(tuesday_off)
  expect dates(tab) == [5, 4]
  enter_free_minutes(tab, "Tue, Mar 2", "60")
  expect dates(tab) == [5, 4] and free_on_tuesday(tab) == 60
}

test "nothing changes if a task finds no day, and the message names it" {
  tab = open_lists([job("Call", 10, 2), job("Piano", 80, 2)], tuesday_has: 90)
  tab.click(tuesday_off)
  expect tab.is_visible("No day in the coming year has room for “Piano”.")
  expect dates(tab) == [2, 2] and free_on_tuesday(tab) == 90 and tab.is_disabled("Undo")
}

test "typing 0 minutes for a day that has tasks doesn't take it off" {
  tab = open_lists([job("Mow", 60, 2)])
  enter_free_minutes(tab, "Tue, Mar 2", "0")
  expect dates(tab) == [2] and free_on_tuesday(tab) == 60
}

test "a day off's message names five moves, and counts six" {
  (count, outcome) = each(
    (0, "Nothing had to move."),
    (5, List.filled(5, "“Call” is now on Wed, Mar 3.").join(" ")),
    (6, "6 tasks moved to later days."),
  )
  tab = open_lists(List.filled(count, job("Call", 10, 2)) + [with_sam(job("Keys", 30, 2))])
  tab.click(tuesday_off)
  expect tab.is_visible("Tue, Mar 2 is off. {outcome}") and free_on_tuesday(tab) == 0
}

test "a task that was ticked off before the clock went back keeps its day" {
  tab = open_with([Task { ..job("Sand", 10, 2), status: :ticked }], saved_on: march_first + 1)
  tab.click("Day lists")
  tab.click(tuesday_off)
  expect tab.is_visible("“Sand” is ticked off on that day, so its minutes are spent.")
  expect dates(tab) == [2] and free_on_tuesday(tab) == 60
}

test "a day isn't taken off if another tab has changed the plan unseen" {
  tab = open_lists([job("Mow", 30, 2)])
  pages.change_unheard(tab, it => { editing.add(edit it, job("Wash", 10, 2)) })
  tab.click(tuesday_off)
  expect tab.is_visible(out_of_date) and dates(tab) == [2, 2] and free_on_tuesday(tab) == 60
}

test "a day isn't taken off if it has just become today" {
  tab = open_with([job("Mow", 30, 2)])
  pages.reload_just_before_midnight(tab)
  tab.click("Day lists")
  wait(40s)
  tab.click(tuesday_off)
  expect tab.is_visible(out_of_date) and dates(tab) == [2] and free_on_tuesday(tab) == 60
}

// Taking Tuesday off would put the form on Wednesday, and posting it on Thursday.
fn open_question() -> BrowserTab {
  tab = open_lists([
    job("Form", 40, 2, deadline: 2),
    job("Post", 30, 3, waits_on: [0], deadline: 3),
  ])
  tab.click(tuesday_off)
  tab
}

test "each task that would miss its deadline is named first, and needs its box ticked" {
  tab = open_question()
  expect dates(tab) == [2, 3] and free_on_tuesday(tab) == 60
  expect tab.texts(css("dialog .move")) == ["Tue, Mar 2 → Wed, Mar 3", "Wed, Mar 3 → Thu, Mar 4"]
  expect tab.texts(css("dialog .missed p")) == [
    "“Form” is due by Tue, Mar 2, and would be 1 day late.",
    "“Post” is due by Wed, Mar 3, and would be 1 day late.",
  ]

  tab.click("Let “Form” be late")
  expect tab.is_disabled("Take the day off")
  tab.click("Let “Post” be late")
  tab.click("Take the day off")
  expect dates(tab) == [3, 4] and free_on_tuesday(tab) == 0 and tab.count(css("dialog")) == 0
  expect tab.is_visible(
    "Tue, Mar 2 is off. “Form” is now on Wed, Mar 3. “Post” is now on Thu, Mar 4."
  )

  tab.click("Undo")
  expect dates(tab) == [2, 3] and free_on_tuesday(tab) == 60 and tab.count(css("dialog")) == 0
}

test "leaving a day off's question changes nothing, and clears its boxes" {
  tab = open_question()
  tab.click("Let “Form” be late")
  if each(true, false) { tab.click("Cancel") } else { tab.press("escape") }
  expect dates(tab) == [2, 3] and free_on_tuesday(tab) == 60 and tab.is_disabled("Undo")
  tab.click(tuesday_off)
  expect not tab.is_checked("Let “Form” be late")
}

test "a late task is only asked about if it moves" {
  late = job("Form", 40, 2, deadline: 1)
  is_mine = each(true, false)
  tab = open_lists([if is_mine { late } else { with_sam(late) }, job("Call", 5, 2, deadline: 3)])
  tab.click(tuesday_off)
  expect tab.texts(css(".missed label")) == if is_mine { ["Let “Form” be late"] } else { [] }
  expect dates(tab) == if is_mine { [2, 2] } else { [2, 3] }
}

test "a box doesn't cover the later day that another tab's change would mean" {
  tab = open_question()
  tab.click("Let “Form” be late")
  tab.click("Let “Post” be late")
  pages.change_unheard(tab, it => free_minutes.set_free_on(edit it, march_first + 3, 0))
  tab.click("Take the day off")
  expect tab.is_visible(out_of_date) and dates(tab) == [2, 3]
  expect tab.is_checked("Let “Form” be late") and not tab.is_checked("Let “Post” be late")
  expect tab.is_disabled("Take the day off")
}

test "a day off's question goes when its day becomes today" {
  tab = open_question()
  expect tab.count(css("dialog")) == 1
  wait(16h)
  expect tab.count(css("dialog")) == 0 and dates(tab) == [2, 3]
}

test "by keyboard, the focus goes to the list that's now in that place" {
  (other, heading) =
    each((job("Keys", 5, 9), "Wednesday Mar 3"), (with_sam(job("Keys", 5, 2)), "Tomorrow Mar 2"))
  tab = open_lists([job("Mow", 60, 2), other])
  tab.press_in(tuesday_off, "enter")
  expect dates(tab)[0] == 3 and tab.is_focused(css("h3", text: heading))
  tab.press("enter")
  expect dates(tab)[0] == 3
  tab.press("ctrl+z")
  expect dates(tab)[0] == 2
}

test "a day off's question can be answered by keyboard" {
  set_time_limit(120s)
  tab = open_lists([job("Form", 40, 2, deadline: 2)])
  tab.resize(1280, 800)
  expect not tab.overflows_horizontally(css("html"))
  tab.press_in(tuesday_off, "enter")
  tab.press("escape")
  expect tab.is_focused(tuesday_off)
  for key in ["enter", "space", "tab", "tab", "enter"] { tab.press(key) }
  expect dates(tab) == [3] and tab.is_focused(css("h3", text: "Wednesday Mar 3"))
}

test "a double click doesn't also take off the day that comes into its place" {
  set_time_limit(120s)
  tab = open_lists([job("Mow", 60, 2), job("Wash", 60, 3)])
  tab.resize(each(1280, 360), 1000)
  wait(1s)
  pressed = tab.bounding_box(tuesday_off)
  tab.double_click(tuesday_off)
  expect tab.bounding_box("Take the day off, Wed, Mar 3") == pressed and dates(tab) == [4, 3]
}

test "a day off's question and message fit a phone" {
  set_time_limit(120s)
  title = "Photograph" + "s".repeat(60)
  tab = open_lists([job(title, 40, 2, deadline: 2)])
  tab.resize(320, 740)
  tab.click(tuesday_off)
  expect not tab.overflows_horizontally(css("html"))
    and not tab.overflows_horizontally(css("dialog"))
  tab.click(css("dialog input"))
  tab.click("Take the day off")
  message = tab.bounding_box(css("[data-kind=success]"))
  expect message.x >= 0.0 and message.x + message.width <= 320.0
  expect not tab.overflows_horizontally(css("[data-kind=success]"))
}

test "neither a day off's button nor its message is printed" {
  set_time_limit(120s)
  tab = open_lists([job("Mow", 60, 2)])
  tab.click(tuesday_off)
  for is_printing in [false, true] {
    tab.set_printing(is_printing)
    expect tab.is_visible("Mow")
    expect tab.is_visible("Take the day off, Wed, Mar 3") == not is_printing
    expect tab.is_visible("Tue, Mar 2 is off. “Mow” is now on Wed, Mar 3.") == not is_printing
  }
}

test "a day can be taken off among 200 tasks, even if they all have to move" {
  set_time_limit(120s)
  tab = open_lists(
    List.filled_by(
      200,
      at => job("Chore {at}", 60, at + 2, waits_on: List.filled_by(min(at, 1), _ => at - 1)),
    )
  )
  tab.click(tuesday_off)
  expect tab.is_visible("Tue, Mar 2 is off. 200 tasks moved to later days.")
  expect dates(tab) == List.filled_by(200, at => at + 3)
}

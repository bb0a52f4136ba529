// What the page tests share.
import json
import test_tabs { BrowserTab, open_blank_tab, wait }
import ./rules/days { Day, FreeMinutes }
import ./rules/fixtures { reckoning_of }
import ./rules/reckoning { Reckoning }
import ./rules/refusals { Refusal }
import ./rules/tasks { Id, Minutes, Task }

// A page test begins on Monday, March 1, 2027.
pub const march_first: Day = 20_878

// A date of 0 is the last of February.
fn day_in_march(date: Int) -> Day { march_first + date - 1 }

// Its days are dates in March.
pub fn job(
  title: Str,
  minutes: Minutes,
  march: Int,
  waits_on: List<Id> = [],
  deadline: Int? = none,
) -> Task {
  Task { title, minutes, day: day_in_march(march), waits_on, deadline: deadline.map(day_in_march) }
}

// Every day has an hour free, except the dates in March that `free` gives minutes for.
pub fn open_with(
  jobs: [Task],
  saved_on: Day = march_first,
  free: List<(Int, FreeMinutes)> = [],
) -> BrowserTab {
  exceptions = free.map(((date, minutes)) => (day_in_march(date), minutes))
  open_saved(json.encode(reckoning_of(jobs, saved_on, exceptions)))
}

pub fn open_saved(text: Str) -> BrowserTab {
  tab = open_blank_tab()
  tab.store(:local, "reckoning", text)
  tab.visit("/")
  tab
}

pub fn saved_in(tab: BrowserTab) -> Reckoning {
  json.try_decode<Reckoning>(tab.stored(:local, "reckoning") else "") else panic("nothing is saved")
}

// Each task's date in March, as it's saved.
pub fn dates(tab: BrowserTab) -> List<Int> {
  saved_in(tab).plan.agenda.tasks.map((_, task) => task.day - march_first + 1)
}

// Each task's count of put-offs, as it's saved.
pub fn put_offs(tab: BrowserTab) -> List<Int> {
  saved_in(tab).plan.agenda.tasks.map((_, task) => task.times_put_off)
}

// `day` is as in "Tue, Mar 2" or "a usual Tuesday". This ends on the Free time screen.
pub fn enter_free_minutes(tab: BrowserTab, day: Str, minutes: Str) {
  tab.click("Free time")
  tab.type("Free minutes on {day}", minutes)
  tab.press("enter")
}

// This ends on the Tasks screen.
pub fn paste_list(tab: BrowserTab, lines: [Text]) {
  tab.click("Tasks")
  tab.click("Paste a list")
  fill_in_list(tab, lines)
}

// For when the dialog is open already, as it is after clearing the example.
pub fn fill_in_list(tab: BrowserTab, lines: [Text]) {
  tab.type("One task on each line", lines.join("\n"))
  tab.click("Add {lines.size.with_noun("task", "tasks")}")
}

// Another tab makes a change.
pub fn change_heard(tab: BrowserTab, make: fn(edit Reckoning) fails Refusal) {
  tab.store(:local, "reckoning", changed_text(tab, make))
}

// Another tab makes a change that this one doesn't hear of, as happens while a tab is frozen.
pub fn change_unheard(tab: BrowserTab, make: fn(edit Reckoning) fails Refusal) {
  tab.store(:local, "reckoning", changed_text(tab, make), is_heard: false)
}

fn changed_text(tab: BrowserTab, make: fn(edit Reckoning) fails Refusal) -> Text {
  var saved = saved_in(tab)
  make(edit saved)
  json.encode(saved)
}

// The page reads the date once a minute. After this it next does so at 00:00:30, so waiting for 40
// seconds passes midnight without its noticing.
pub fn reload_just_before_midnight(tab: BrowserTab) {
  wait(14h + 59m + 30s)
  tab.reload()
}

// Presses a button that decides a task, and waits until the next can be decided.
pub fn click_and_wait(tab: BrowserTab, button: Str) {
  tab.click(button)
  wait(1s)
}

// The receipts and the return can't share a day, and the filing is due on Thursday.
pub fn open_taxes() -> BrowserTab {
  open_with([
    job("Receipts", 30, -2),
    job("Return", 40, 2, waits_on: [0]),
    job("Filing", 10, 3, waits_on: [1], deadline: 4),
    job("Dentist", 10, 0),
  ])
}

// The garage is overdue, and has been put off three times.
pub fn open_stuck() -> BrowserTab {
  open_with([Task { ..job("Garage", 50, 0), times_put_off: 3 }])
}

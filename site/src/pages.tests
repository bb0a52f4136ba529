// What the page tests share.
import json
import test_tabs { BrowserTab, open_blank_tab, wait }
import ./rules/agenda { Agenda }
import ./rules/days { Day, FreeTime }
import ./rules/plan { Plan }
import ./rules/reckoning { Reckoning }
import ./rules/refusals { Refusal }
import ./rules/tasks { Id, Minutes, Task }

// A page test begins on Monday, March 1, 2027.
pub const march_first: Day = 20_878

// The days are dates in March, so 0 is the last of February.
pub fn job(
  title: Str,
  minutes: Minutes,
  march: Int,
  waits_on: List<Id> = [],
  deadline: Int? = none,
) -> Task {
  Task {
    title,
    minutes,
    day: march_first + march - 1,
    waits_on,
    deadline: deadline.map(date => Day(march_first + date - 1)),
  }
}

// Every day has an hour free, and each task's id is its place in the list.
fn saved_text(jobs: [Task], today: Day) -> Text {
  var week = Agenda { today, free: FreeTime { usual: [60; 7] } }
  for id, task in jobs { week.tasks[id] = task }
  checked = Plan.checked(week) else panic("these tasks break a rule")
  json.encode(Reckoning { plan: checked, next_id: jobs.size })
}

pub fn open_with(jobs: [Task], saved_on: Day = march_first) -> BrowserTab {
  tab = open_blank_tab()
  tab.store(:local, "reckoning", saved_text(jobs, saved_on))
  tab.visit("/")
  tab
}

pub fn saved_in(tab: BrowserTab) -> Reckoning {
  json.try_decode<Reckoning>(tab.stored(:local, "reckoning") else "") else panic("nothing is saved")
}

// Each task's date in March, as it's saved.
pub fn dates(tab: BrowserTab) -> List<Int> {
  saved_in(tab).plan.agenda.tasks.map((_, task) => task.day - march_first + 1)
}

// Another tab makes a change.
pub fn change_heard(tab: BrowserTab, make: fn(edit Reckoning) fails Refusal) {
  tab.store(:local, "reckoning", changed_text(tab, make))
}

// Another tab makes a change that this one doesn't hear of, as happens while a tab is frozen.
pub fn change_unheard(tab: BrowserTab, make: fn(edit Reckoning) fails Refusal) {
  tab.store(:local, "reckoning", changed_text(tab, make), is_heard: false)
}

fn changed_text(tab: BrowserTab, make: fn(edit Reckoning) fails Refusal) -> Text {
  var saved = saved_in(tab)
  make(edit saved)
  json.encode(saved)
}

// The page reads the date once a minute. After this it next does so at 00:00:30, so waiting for 40
// seconds passes midnight without its noticing.
pub fn reload_just_before_midnight(tab: BrowserTab) {
  wait(14h + 59m + 30s)
  tab.reload()
}

// Presses a button that decides a task, and waits until the next can be decided.
pub fn settle(tab: BrowserTab, button: Str) {
  tab.click(button)
  wait(1s)
}

// The receipts and the return can't share a day, and the filing is due on Thursday.
pub fn open_taxes() -> BrowserTab {
  open_with([
    job("Receipts", 30, -2),
    job("Return", 40, 2, waits_on: [0]),
    job("Filing", 10, 3, waits_on: [1], deadline: 4),
    job("Dentist", 10, 0),
  ])
}

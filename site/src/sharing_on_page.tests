// Who gets a day, in cases that go through the page, by a day off or a deferral.
import test_tabs { BrowserTab, css }
import ./pages { click_and_wait, dates, job, open_with }
import ./rules/days { FreeMinutes }
import ./rules/tasks { Task }

with test_tabs

fn press_tuesday_off(jobs: [Task], tuesday_has: FreeMinutes = 60) -> BrowserTab {
  tab = open_with(jobs, free: [(2, tuesday_has)])
  tab.click("Day lists")
  tab.click("Take the day off, Tue, Mar 2")
  tab
}

// It has to be the day that's offered, and to need no box.
fn defer_to_tuesday(jobs: [Task]) -> BrowserTab {
  tab = open_with(jobs)
  expect tab.is_visible("Earliest day with room") and tab.count(css(".missed")) == 0
  click_and_wait(tab, "Defer to Tue, Mar 2")
  tab
}

test "a task that waits on one that can't have the day doesn't keep an urgent one off it" {
  jobs = [
    job("Form", 40, 2, deadline: 3),
    job("Sand", 60, 2),
    job("Iron", 20, 2),
    job("Call", 10, 3),
    job("Paint", 30, 3, waits_on: [1]),
  ]
  expect dates(press_tuesday_off(jobs, tuesday_has: 150)) == [3, 4, 5, 3, 5]
}

test "a task that can't share a day with what it waits on doesn't keep an urgent one off it" {
  jobs = [job("Form", 40, 2, deadline: 3), job("Sand", 40, 2), job("Paint", 40, 3, waits_on: [1])]
  expect dates(press_tuesday_off(jobs, tuesday_has: 90)) == [3, 4, 5]
}

test "after a deferral, a task that has to leave a day doesn't keep an urgent one off it" {
  tab = defer_to_tuesday([
    job("Call", 10, 0),
    job("Form", 40, 0, waits_on: [0], deadline: 2),
    job("Sand", 60, 0, waits_on: [0]),
    job("Iron", 20, 0, waits_on: [0], deadline: 15),
    job("Paint", 30, 2, waits_on: [2], deadline: 20),
  ])
  expect dates(tab) == [2, 2, 4, 3, 5]
}

test "a task that has to leave a day costs no other its place there" {
  tab = defer_to_tuesday([
    job("Measure", 20, 0),
    job("Order", 30, 0, waits_on: [0], deadline: 5),
    job("Prime", 60, 1, waits_on: [0]),
    job("Clear", 35, 2, waits_on: [0]),
    job("Paint", 10, 2, waits_on: [2], deadline: 10),
  ])
  expect dates(tab) == [2, 3, 4, 2, 5]
}

test "a task that can stay keeps its minutes, even if another is then late" {
  tab = press_tuesday_off([
    job("Form", 40, 2, deadline: 3),
    job("Sand", 20, 2),
    job("Paint", 30, 3, waits_on: [1]),
  ])
  expect dates(tab) == [2, 2, 3]
  tab.click("Let “Form” be late")
  tab.click("Take the day off")
  expect dates(tab) == [4, 3, 3]
}

test "a task that could stay isn't pushed for one that it doesn't wait on" {
  tab = press_tuesday_off([
    job("Sand", 40, 2),
    job("Call", each(20, 10), 2),
    job("Paint", 20, 3, waits_on: [0], deadline: 3),
    job("Email", 10, 3, waits_on: [1]),
  ])
  expect dates(tab) == [3, 4, 3, 4]
}

test "after a deferral, a task that could stay isn't pushed for one that it doesn't wait on" {
  tab = defer_to_tuesday([
    job("Buy", 10, 0),
    job("Sand", 30, 0, waits_on: [0]),
    job("Call", 20, 0, waits_on: [0]),
    job("Paint", 20, 2, waits_on: [1], deadline: 2),
    job("Email", 10, 2, waits_on: [2]),
  ])
  expect dates(tab) == [2, 2, 3, 2, 3]
}

// This is the limit of rule 8, which the owner has accepted.
test "among three in each other's way, one that leaves can tip which of the others stay" {
  (paint_starts, wanted) = each((3, [3, 3, 4, 4, 4]), (4, [3, 4, 3, 4, 3]))
  tab = press_tuesday_off([
    job("Sand", 25, 2),
    job("Form", 35, 2, deadline: 5),
    job("Prime", 25, 3, waits_on: [0]),
    job("Paint", 20, paint_starts, waits_on: [0]),
    job("Rinse", 5, 3, waits_on: [0]),
  ])
  expect dates(tab) == wanted
}

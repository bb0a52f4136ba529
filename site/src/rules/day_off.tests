import ./fixtures { agreeing_to, chore, monday, plan_of, reckoning_of, with_sam }
import ./free_minutes
import ./tasks { Task }

const tuesday: Day = monday + 1

// Takes Tuesday off, and gives each task's day, counted from Monday.
fn days_after(chores: [Task]) -> List<Int> {
  preview(plan_of(chores).agenda, tuesday).after.tasks.map((_, task) => task.day - monday)
}

test "the nearest deadline picks first, even one that's only behind a task" {
  (plain, due) = (chore(20, tuesday), chore(20, tuesday, deadline: monday + 20))
  behind = chore(5, monday + 9, waits_on: [2], deadline: monday + 9)
  busy = [chore(40, monday + 2), chore(40, monday + 3)]
  expect days_after([plain, due, plain, behind] + busy) == [4, 3, 2, 9, 2, 3]
}

test "put-offs and length don't change who picks first" {
  expect days_after([
    chore(15, tuesday),
    Task { ..chore(45, tuesday), times_put_off: 5 },
    chore(15, monday + 2),
  ]) == [2, 3, 2]
}

test "tasks on the day that wait on each other stay in order" {
  expect days_after([chore(10, tuesday, waits_on: [1]), chore(50, tuesday), chore(30, monday + 2)])
    == [3, 3, 2]
}

test "a task doesn't take the minutes of one that waits only on another" {
  follower = chore(40, monday + 2, waits_on: [1])
  expect days_after([chore(40, tuesday, deadline: monday + 9), chore(20, tuesday), follower])
    == [3, 2, 2]
}

test "a delegated task stays with what waits on it, unless it waits on one that moves" {
  expect days_after([
    chore(60, tuesday),
    with_sam(chore(30, tuesday)),
    chore(60, monday + 2, waits_on: [1]),
    with_sam(chore(30, tuesday, waits_on: [0])),
    chore(5, monday + 4, waits_on: [3]),
  ]) == [3, 1, 2, 3, 4]
}

test "only a day after today can be taken off" {
  expect preview(plan_of([]).agenda, monday - each(0, 1)) fails Refusal.too_soon
}

test "a day that has a ticked task can't be taken off" {
  agenda = plan_of([chore(10, tuesday), Task { ..chore(10, tuesday), status: :ticked }]).agenda
  expect preview(agenda, tuesday) fails Refusal.ticked_off(1)
}

test "the search for a day stops after 365, as for any pushed task" {
  var agenda = fixtures.agenda_of([chore(80, tuesday)])
  agenda.free.set(tuesday, 80)
  agenda.free.set(tuesday + 365, 80)
  expect preview(agenda, tuesday) fails Refusal.nowhere_to_go(0)
  agenda.free.set(tuesday + 364, 80)
  expect preview(agenda, tuesday).after.tasks[0].day == tuesday + 364
}

test "a follower that finds no day is the one that's named" {
  var agenda = fixtures.agenda_of([chore(20, tuesday), chore(80, monday + 2, waits_on: [0])])
  agenda.free.set(monday + 2, 90)
  expect preview(agenda, tuesday) fails Refusal.nowhere_to_go(1)
}

test "a day off misses no deadline without consent" {
  before =
    reckoning_of([chore(40, tuesday), chore(40, monday + 2, waits_on: [0], deadline: monday + 2)])
  var reckoning = copy before
  expect free_minutes.take_day_off(edit reckoning, tuesday) fails Refusal.misses_deadline
  expect reckoning == before
  free_minutes.take_day_off(
    edit reckoning,
    tuesday,
    agreeing_to(free_minutes.outlook_of_day_off(reckoning, tuesday)),
  )
  expect reckoning.task(1)?.day == monday + 3
}

import ./consent { Consent }
import ./fixtures { chore, monday, plan_of }

test "the earliest day skips full days, and days before what the task waits on" {
  agenda = plan_of([chore(31, monday + 1), chore(30, monday + 2), chore(60, monday + 4)]).agenda
  expect agenda.earliest_day(9, chore(30, monday - 1), monday + 1) == monday + 2
  expect agenda.earliest_day(9, chore(30, monday - 1, waits_on: [0, 2]), monday + 1) == monday + 5
  expect agenda.earliest_day(9, chore(61, monday - 1), monday + 1) is none
}

test "a push runs down a chain, round a full day, and stops where there's slack" {
  plan = plan_of([
    chore(40, monday - 3),
    chore(30, monday, waits_on: [0]),
    chore(20, monday + 1, waits_on: [1]),
    chore(20, monday + 9, waits_on: [2]),
    chore(60, monday + 3),
  ])
  shown = preview(plan.agenda, 0, chore(40, monday + 2))
  expect shown.pushed == [1, 2] and shown.late == []
  expect shown.after.tasks.map((_, task) => task.day - monday) == [2, 4, 4, 9, 3]
}

test "an overdue task that's pushed is penciled in, and stays overdue" {
  var plan = plan_of([chore(10, monday - 5), chore(10, monday - 2, waits_on: [0])])
  plan.put(0, chore(10, monday + 1))
  pushed = plan.agenda.tasks[1]
  expect pushed.day == monday + 1 and pushed.due() == monday - 2 and pushed.is_overdue(monday)
}

test "a deadline can be met on the day, and is missed only once that's accepted" {
  var plan =
    plan_of([chore(10, monday - 1), chore(10, monday, waits_on: [0], deadline: monday + 2)])
  plan.put(0, chore(10, monday + 2))
  for mistaken in [Consent().toggled(0, monday + 3), Consent().toggled(1, monday + 4)] {
    expect plan.put(0, chore(10, monday + 3), mistaken) fails Refusal.misses_deadline
  }

  plan.put(0, chore(10, monday + 3), Consent().toggled(1, monday + 3))
  expect preview(plan.agenda, 0, chore(15, monday + 3)).late == []
  expect preview(plan.agenda, 0, chore(10, monday + 4)).late == [1]
}

test "a move that can't keep the rules is refused" {
  var plan =
    plan_of([chore(10, monday - 1), chore(90, monday - 1, waits_on: [0]), chore(55, monday + 1)])
  expect plan.put(0, chore(10, monday + 1)) fails Refusal.no_room(monday + 1, 5)
  expect plan.put(0, chore(10, monday)) fails Refusal.nowhere_to_go(1)
  expect plan.put(3, chore(10, monday, waits_on: [2])) fails Refusal.too_early(2)
  expect plan.put(0, chore(10, monday - 1, waits_on: [1])) fails Refusal.waits_on_itself
}

test "a task gets no minutes from one that's ticked off, or that waits on it only through one" {
  agenda = plan_of([
    chore(10, monday - 1),
    Task { ..chore(20, monday, waits_on: [0]), status: :ticked },
    chore(15, monday, waits_on: [1]),
    chore(10, monday - 1, waits_on: [0]),
    chore(25, monday, waits_on: [3]),
  ]).agenda
  expect agenda.room_for(0, monday) == 25
}

test "a pushed task is given a year to find room, from the day that it's ready" {
  days = each(364, 365)
  var plan = plan_of([chore(10, monday - 1), chore(90, monday - 1, waits_on: [0])])
  var free = copy plan.agenda.free
  free.set(monday + 5 + days, 90)
  plan.set_free(free)
  if days == 365 {
    expect plan.put(0, chore(10, monday + 5)) fails Refusal.nowhere_to_go(1)
  } else {
    plan.put(0, chore(10, monday + 5))
    expect plan.agenda.tasks[1].day == monday + 5 + days
  }
}

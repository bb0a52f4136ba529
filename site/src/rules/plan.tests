import ./fixtures { agenda_of, chore, monday, plan_of }

test "a day can be filled, but not overfilled" {
  expect Plan.checked(agenda_of([chore(40, monday), chore(20, monday)])) is not none
  expect Plan.checked(agenda_of([chore(40, monday), chore(21, monday)])) is none
}

test "overdue and delegated tasks take no room, and ticked ones do" {
  plan = plan_of([
    chore(500, monday - 1),
    Task { ..chore(500, monday), status: :delegated("Sam") },
    Task { ..chore(25, monday), status: :ticked },
  ])
  expect plan.agenda.room(monday) == 35
}

test "a task may share a day with what it waits on, but not come before it" {
  expect Plan.checked(agenda_of([chore(5, monday), chore(5, monday, waits_on: [0])])) is not none
  expect Plan.checked(agenda_of([chore(5, monday + 1), chore(5, monday, waits_on: [0])])) is none
}

test "free time can't drop below what's planned" {
  var plan = plan_of([chore(45, monday + 7)])
  expect plan.set_free(FreeTime { usual: [44; 7] }) fails Refusal.overfull(monday + 7, 45)
  plan.set_free(FreeTime { usual: [45; 7] })
  expect plan.agenda.room(monday + 7) == 0
  plan.remove(0)
  expect plan.agenda.room(monday + 7) == 45
}

test "a circle of waits isn't a plan, unless one of its tasks is ticked off" {
  (first, second) = (chore(5, monday, waits_on: [1]), chore(5, monday, waits_on: [0]))
  expect Plan.checked(agenda_of([first, second])) is none
  expect Plan.checked(agenda_of([first, Task { ..second, status: :ticked }])) is not none
}

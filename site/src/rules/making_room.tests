import ./fixtures { chore, monday, plan_of }

// Makes room for the first task on Tuesday, and gives each task's day, counted from Monday.
fn days_after(chores: [Task]) -> List<Int> {
  shown = preview(plan_of(chores).agenda, 0, Task { ..chores[0], day: monday + 1 })
  shown.after.tasks.map((_, task) => task.day - monday)
}

fn urgent(minutes: tasks.Minutes) -> Task { chore(minutes, monday - 1, deadline: monday + 1) }

fn put_off(times: Size, task: Task) -> Task { Task { ..task, times_put_off: times } }

test "a task can wait unless it, or an open one behind it, has a deadline or a promise" {
  agenda = plan_of([
    urgent(10),
    chore(5, monday),
    chore(5, monday, waits_on: [1]),
    Task { ..chore(5, monday, waits_on: [2], deadline: monday + 900), status: :delegated("Sam") },
    chore(5, monday - 1),
    Task { ..chore(5, monday, waits_on: [4]), is_promised: true },
    chore(5, monday),
    Task { ..chore(5, monday, waits_on: [6], deadline: monday), status: :ticked },
    Task { ..chore(5, monday, waits_on: [3]), missed_day: monday - 3 },
  ]).agenda
  expect firm_part(agenda, 0, agenda.tasks[0]).tasks.keys() == [0, 1, 2, 3, 4, 5, 7]
}

test "the most often put off stay, then the longest, and then any that still fit" {
  (call, iron, sweep) = (chore(10, monday + 1), chore(20, monday + 1), chore(30, monday + 1))
  expect days_after([urgent(20), call, iron, sweep]) == [1, 1, 2, 1]
  expect days_after([urgent(20), call, put_off(4, iron), put_off(3, sweep)]) == [1, 1, 1, 2]
  expect days_after([urgent(20), iron, iron, iron]) == [1, 1, 1, 2]
}

test "a task has its turn after one that it waits on, and can't stay without it" {
  follower = put_off(2, chore(10, monday + 1, waits_on: [2]))
  expect days_after([urgent(20), follower, chore(20, monday + 1), chore(30, monday + 1)])
    == [1, 2, 2, 1]
}

test "waiting on a task from an earlier day doesn't cost a task its turn" {
  follower = put_off(2, chore(20, monday + 1, waits_on: [2]))
  expect days_after([urgent(20), follower, chore(5, monday), chore(30, monday + 1)]) == [1, 1, 0, 2]
}

test "a task that gives way takes the minutes of what waits on it, and no other's" {
  leaver = put_off(2, chore(50, monday + 1))
  expect days_after([urgent(20), leaver, chore(15, monday + 2)]) == [1, 3, 2]
  expect days_after([urgent(20), leaver, chore(15, monday + 2, waits_on: [1])]) == [1, 2, 3]
}

test "of those that give way, the one from the earliest day picks first" {
  expect days_after([
    urgent(60),
    chore(60, monday, waits_on: [0], deadline: monday + 2),
    put_off(2, chore(50, monday + 2)),
    chore(20, monday + 1),
  ]) == [1, 2, 4, 3]
}

test "giving way changes only the day, and an overdue task stays overdue" {
  penciled = Task { ..chore(50, monday + 1), missed_day: monday - 4, times_put_off: 5 }
  agenda =
    plan_of([urgent(20), penciled, chore(90, monday - 2), chore(5, monday, waits_on: [0])]).agenda
  shown = preview(agenda, 0, Task { ..urgent(20), day: monday + 1 })
  expect shown.after.tasks[1] == Task { ..penciled, day: monday + 2 }
  expect shown.pushed == [3, 1] and shown.giving_way == [1]
}

test "room can't be made if a task that gives way finds no day in a year" {
  var plan = plan_of([urgent(20)]), free = copy plan.agenda.free
  free.set(monday + 1, 90)
  free.set(monday + 366, 90)
  plan.set_free(free)
  plan.put(1, chore(90, monday + 1))
  expect preview(plan.agenda, 0, chore(20, monday + 1)) fails Refusal.nowhere_to_go(1)
  free.set(monday + 365, 90)
  plan.set_free(free)
  expect preview(plan.agenda, 0, chore(20, monday + 1)).after.tasks[1].day == monday + 365
}

test "a task that will be too early doesn't cost another its place" {
  // Wednesday is left with 30m. Task 3 would have first claim, but task 2 has to go past it.
  days = days_after([
    urgent(60),
    chore(30, monday, waits_on: [0], deadline: monday + 2),
    each(chore(50, monday + 1), chore(50, monday + 1, waits_on: [1], deadline: monday + 9)),
    put_off(2, chore(10, monday + 2, waits_on: [2])),
    chore(30, monday + 2),
    each(chore(20, monday + 2), put_off(2, chore(10, monday + 1))),
  ])
  expect days[2] == 3 and days[4] == 2 and days[5] > 2
}

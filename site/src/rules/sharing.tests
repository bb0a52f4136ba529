// Who gets a day, in cases that were worked out by hand. sharing_drawn.tests has drawn plans, and
// ../sharing_on_page.tests has cases that go through the page.
import ./day_off
import ./fixtures { agenda_of, chore, monday, plan_of }
import ./knock_on
import ./making_room
import ./tasks { Minutes }

// A task that's on Tuesday, which has room for them all.
fn pushed(minutes: Minutes, deadline: Day? = none) -> Task {
  chore(minutes, monday + 1, deadline: deadline)
}

fn resident(minutes: Minutes, waits_on: List<Id>, deadline: Day? = none) -> Task {
  chore(minutes, monday + 2, waits_on: waits_on, deadline: deadline)
}

// Takes Tuesday off, and gives the tasks that end up on Wednesday.
fn on_wednesday(chores: [Task]) -> List<Id> {
  var agenda = agenda_of(chores)
  agenda.free.set(monday + 1, 300)
  after = day_off.preview(agenda, monday + 1).after
  after.tasks.keys().filter(id => after.tasks[id].day == monday + 2)
}

const soon: Day = monday + 2
const later: Day = monday + 9

test "a task keeps its own minutes, but what it waits on still has to wait its turn" {
  expect on_wednesday([pushed(25, deadline: soon), pushed(20), resident(30, [1])]) == [0, 1]
}

test "a task that would leave after the later picks doesn't keep off the first" {
  chores = [pushed(40, deadline: soon), pushed(25, deadline: later), pushed(20), resident(30, [2])]
  expect on_wednesday(chores) == [0, 2]
}

test "having a task wait on it there doesn't give a pushed task another's minutes" {
  chores = [pushed(40), pushed(20), resident(5, [0], deadline: soon), resident(30, [1])]
  expect on_wednesday(chores) == [1, 3]
}

test "two tasks stay if they can, though neither alone would keep an urgent one off" {
  chores = [
    pushed(35, deadline: soon),
    pushed(10),
    pushed(10),
    resident(20, [1]),
    resident(20, [2]),
  ]
  expect on_wednesday(chores) == [1, 2, 3, 4]
}

test "of three that are in each other's way, the one with the nearest deadline stays" {
  residents = [resident(15, [0]), resident(15, [1], deadline: later), resident(15, [2])]
  expect on_wednesday(List.filled(3, pushed(35)) + residents) == [1, 4]
}

test "a task gets its place back if the one that was in its way leaves too" {
  // Task 4 is left out first. Task 3 leaves even so, since task 0 picks before task 1.
  expect on_wednesday([
    pushed(20, deadline: soon),
    pushed(35, deadline: later),
    pushed(10),
    resident(20, [1], deadline: later),
    resident(20, [2]),
  ]) == [0, 2, 4]
}

test "in making room, a task that has to leave keeps no other off its day" {
  var agenda = agenda_of([
    chore(90, monday - 1, deadline: monday + 1),
    pushed(45),
    pushed(40),
    resident(40, [2]),
  ])
  agenda.free.set(monday + 1, 90)
  after = making_room.preview(agenda, 0, Task { ..agenda.tasks[0], day: monday + 1 }).after
  expect after.tasks.map((_, task) => task.day - monday) == [1, 2, 3, 4]
}

test "a task with a deadline behind it is pushed first" {
  plan = plan_of([
    chore(20, monday - 1),
    chore(30, monday, waits_on: [0]),
    chore(30, monday, waits_on: [0]),
    chore(10, monday + 1, waits_on: [2], deadline: monday + 1),
  ])
  shown = knock_on.preview(plan.agenda, 0, chore(20, monday + 1))
  expect shown.pushed == [2, 1] and shown.late == []
}

test "a pushed task doesn't take the minutes of one beside it, however near its own deadline" {
  plan = plan_of([
    chore(10, monday - 1),
    chore(30, monday, waits_on: [0], deadline: monday + 1),
    chore(40, monday + 1, waits_on: [0]),
  ])
  shown = knock_on.preview(plan.agenda, 0, chore(10, monday + 1))
  expect shown.pushed == [1] and shown.late == [1]
}

test "a task isn't pushed for room that another leaves in the end" {
  plan = plan_of([
    chore(60, monday - 1),
    chore(20, monday - 1, waits_on: [0]),
    chore(30, monday + 2, waits_on: [1], deadline: monday + 2),
    chore(60, monday, waits_on: [0]),
    chore(20, monday + 2, waits_on: [3]),
  ])
  shown = knock_on.preview(plan.agenda, 0, chore(60, monday + 1))
  expect shown.after.tasks.map((_, task) => task.day - monday) == [1, 2, 2, 3, 4]
  expect shown.late == []
}

test "a task that has given way doesn't take the place of one that's staying" {
  chores = [
    chore(60, monday - 1),
    chore(20, monday, waits_on: [0], deadline: monday + 8),
    chore(25, monday + 2, waits_on: [1]),
    chore(5, monday + 2, waits_on: [0]),
    chore(25, monday + 2, waits_on: [3]),
    // Nor does it when a small task, whose turn comes first, has to leave the day.
    chore(60, monday - 1, waits_on: [0]),
    chore(5, monday + 2, waits_on: [5], deadline: monday + 9),
  ]
  after = knock_on.preview(plan_of(chores[..each(5, 7)]).agenda, 0, chore(60, monday + 1)).after
  expect after.tasks[2].day > monday + 2 and after.tasks[4].day == monday + 2
}

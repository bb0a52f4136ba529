import ./drawn { crowded }
import ./fixtures { chore, monday, reckoning_of }
import ./model

fn steps_of(lengths: [Minutes]) -> List<Step> {
  lengths.map(minutes => Step { title: "Step", minutes })
}

test "a split task becomes a chain of fresh steps, between what it waited on and what waited on it" {
  var reckoning = reckoning_of([
    chore(5, monday - 9),
    Task { ..chore(90, monday - 2, waits_on: [0], deadline: monday + 9), times_put_off: 5 },
    chore(5, monday, waits_on: [1]),
  ])
  split(edit reckoning, 1, steps_of([20, 30, 40]))
  expect reckoning.queue() == [0, 3, 4, 1]
  expect reckoning.queue().map(id => reckoning.plan.agenda.tasks[id].minutes) == [5, 20, 30, 40]
  reckoning.decide(3, :defer(monday + 1))
  expect reckoning.task(2)?.day == monday + 2 and reckoning.task(1)?.deadline == monday + 9
  expect reckoning.task(1)?.times_put_off == 0
}

test "a split needs two smaller steps, and room for them" {
  var reckoning = reckoning_of([chore(60, monday + 1)])
  expect split(edit reckoning, 0, steps_of([20])) fails Refusal.not_smaller
  expect split(edit reckoning, 0, steps_of([1, 60])) fails Refusal.not_smaller
  expect split(edit reckoning, 0, steps_of([30, 31])) fails Refusal.no_room(monday + 1, 60)
  split(edit reckoning, 0, steps_of([30, 30]))
  expect reckoning.plan.agenda.room(monday + 1) == 0
}

test "a task that's already late can be split" {
  var reckoning = reckoning_of([chore(60, monday + 1, deadline: monday)])
  split(edit reckoning, 0, steps_of([30, 30]))
  expect reckoning.plan.agenda.tasks.count((_, step) => step.is_past_deadline()) == 2
}

test "a reason allows just one more deferral" {
  var reckoning = reckoning_of([Task { ..chore(10, monday - 1), times_put_off: 3 }])
  expect reconsider(edit reckoning, 0, "  ") fails Refusal.left_blank
  reconsider(edit reckoning, 0, "I promised Gran")
  reckoning.decide(0, :defer(monday + 1))
  expect reckoning.decide(0, :defer(monday + 2)) fails Refusal.stuck
}

test "a task that has grown is fitted to the next day with room" {
  agenda = reckoning_of([chore(30, monday), chore(20, monday)]).plan.agenda
  expect fitted(agenda, 0, chore(40, monday)).day == monday
  expect fitted(agenda, 0, chore(41, monday)).day == monday + 1
}

test "a tick can't be taken back once what the task waited on has moved past it" {
  var reckoning = reckoning_of([chore(10, monday), chore(10, monday, waits_on: [0])])
  tick(edit reckoning, 1, true)
  reckoning.decide(0, :defer(monday + 1))
  expect tick(edit reckoning, 1, false) fails Refusal.too_early(0)
}

test "a tick can't be taken back if that would push another task past its deadline" {
  var reckoning = reckoning_of([
    Task { ..chore(10, monday), status: :ticked },
    chore(10, monday - 2, waits_on: [0], deadline: monday - 1),
  ])
  expect tick(edit reckoning, 0, false) fails Refusal.would_move([1])
}

test "a reason outlasts choosing today, and is used up by the next put-off of any kind" {
  var reckoning = reckoning_of([Task { ..chore(10, monday - 1), times_put_off: 4 }])
  reconsider(edit reckoning, 0, "I promised Gran")
  reckoning.decide(0, :do_today)
  reckoning.decide(0, :delegate("Sam", monday + 1))
  reckoning.decide(0, :delegate("Sam", monday + 2))
  expect reckoning.decide(0, :defer(monday + 3)) fails Refusal.stuck
}

test "ticking, dropping, finishing and a first handing over never need a reason" {
  penciled = Task { ..chore(10, monday), missed_day: monday - 1, times_put_off: 9 }
  var reckoning = reckoning_of(List.filled(4, penciled))
  expect reckoning.decide(0, :do_today) fails Refusal.stuck
  tick(edit reckoning, 0, true)
  reckoning.decide(1, :drop)
  reckoning.decide(2, :finish)
  reckoning.decide(3, :delegate("Sam", monday + 5))
  expect reckoning.queue() == [] and reckoning.task(3)?.times_put_off == 9
}

test "a tick, or taking one back, is refused just if it would move a task or break a rule" (
  seed: u32,
) {
  plan = crowded(seed)
  for id, task in plan.agenda.tasks {
    var reckoning = Reckoning { plan }
    wanted = model.tick(plan.agenda, id, task.is_open())
    tick(edit reckoning, id, task.is_open()) catch _ { expect wanted is none }
    expect reckoning.plan.agenda == (wanted else plan.agenda)
  }
}

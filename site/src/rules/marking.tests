import ./drawn { crowded }
import ./fixtures { chore, monday, reckoning_of }
import ./model

test "a tick can't be taken back once what the task waited on has moved past it" {
  var reckoning = reckoning_of([chore(10, monday), chore(10, monday, waits_on: [0])])
  tick(edit reckoning, 1, true)
  reckoning.decide(0, :defer(monday + 1))
  expect tick(edit reckoning, 1, false) fails Refusal.too_early(0)
}

test "a tick can't be taken back if that would push another task past its deadline" {
  var reckoning = reckoning_of([
    Task { ..chore(10, monday), status: :ticked },
    chore(10, monday - 2, waits_on: [0], deadline: monday - 1),
  ])
  expect tick(edit reckoning, 0, false) fails Refusal.would_move([1])
}

test "a tick, or taking one back, is refused just if it would move a task or break a rule" (
  seed: u32,
) {
  plan = crowded(seed)
  for id, task in plan.agenda.tasks {
    var reckoning = Reckoning { plan }
    wanted = model.tick(plan.agenda, id, task.is_open())
    tick(edit reckoning, id, task.is_open()) catch _ { expect wanted is none }
    expect reckoning.plan.agenda == (wanted else plan.agenda)
  }
}

test "a reason allows just one more deferral" {
  var reckoning = reckoning_of([Task { ..chore(10, monday - 1), times_put_off: 3 }])
  expect reconsider(edit reckoning, 0, "  ") fails Refusal.left_blank
  reconsider(edit reckoning, 0, "I promised Gran")
  reckoning.decide(0, :defer(monday + 1))
  expect reckoning.decide(0, :defer(monday + 2)) fails Refusal.stuck
}

test "a reason outlasts choosing today, and is used up by the next put-off of any kind" {
  var reckoning = reckoning_of([Task { ..chore(10, monday - 1), times_put_off: 4 }])
  reconsider(edit reckoning, 0, "I promised Gran")
  reckoning.decide(0, :do_today)
  reckoning.decide(0, :delegate("Sam", monday + 1))
  reckoning.decide(0, :delegate("Sam", monday + 2))
  expect reckoning.decide(0, :defer(monday + 3)) fails Refusal.stuck
}

test "ticking, dropping, finishing and a first handing over never need a reason" {
  penciled = Task { ..chore(10, monday), missed_day: monday - 1, times_put_off: 9 }
  var reckoning = reckoning_of(List.filled(4, penciled))
  expect reckoning.decide(0, :do_today) fails Refusal.stuck
  tick(edit reckoning, 0, true)
  reckoning.decide(1, :drop)
  reckoning.decide(2, :finish)
  reckoning.decide(3, :delegate("Sam", monday + 5))
  expect reckoning.queue() == [] and reckoning.task(3)?.times_put_off == 9
}

import ./fixtures { chore, monday, reckoning_of }

test "the queue has deadlines first, then the oldest, and never a task before what it waits on" {
  reckoning = reckoning_of([
    chore(10, monday - 2, waits_on: [1]),
    chore(10, monday - 2),
    chore(10, monday - 9),
    chore(10, monday - 1),
    chore(10, monday, waits_on: [3], deadline: monday + 5),
  ])
  expect reckoning.queue() == [3, 2, 1, 0]
}

test "each decision takes a task out of the queue, and only doing or deferring takes room" {
  var reckoning = reckoning_of(List.filled(5, chore(25, monday - 1)))
  reckoning.decide(0, :do_today)
  reckoning.decide(1, :defer(monday + 1))
  reckoning.decide(2, :delegate(" Sam ", monday + 1))
  reckoning.decide(3, :drop)
  reckoning.decide(4, :finish)
  expect reckoning.queue() == [] and reckoning.log.map((_, entry) => entry.verdict) == Verdict.all
  expect reckoning.plan.agenda.room(monday) == 35 and reckoning.plan.agenda.room(monday + 1) == 35
  expect reckoning.task(2)?.status == :delegated("Sam")
  expect reckoning.decide(3, :drop) fails Refusal.gone
}

test "a deferral needs a later day, and a delegation needs a name" {
  var reckoning = reckoning_of([chore(25, monday - 1)])
  expect reckoning.decide(0, :defer(monday)) fails Refusal.too_soon
  expect reckoning.decide(0, :delegate("Sam", monday - 1)) fails Refusal.too_soon
  expect reckoning.decide(0, :delegate(" ", monday)) fails Refusal.left_blank
}

test "a task can be put off three times, and after that only brought forward" {
  var reckoning = reckoning_of([chore(25, monday - 1), chore(5, monday, waits_on: [0])])
  for days in 1..=3 { reckoning.decide(0, :defer(monday + days)) }
  expect reckoning.decide(0, :defer(monday + 4)) fails Refusal.stuck
  reckoning.decide(0, :defer(monday + 1))
  expect reckoning.task(0)?.times_put_off == 3 and reckoning.task(1)?.times_put_off == 0
}

test "a stuck task can't be deferred by way of delegating it" {
  var reckoning = reckoning_of([Task { ..chore(25, monday - 1), times_put_off: 3 }])
  reckoning.decide(0, :delegate("Sam", monday + 9))
  expect reckoning.decide(0, :defer(monday + 8)) fails Refusal.stuck
}

test "a new day clears what was ticked off, and counts a broken promise once" {
  var reckoning = reckoning_of([
    chore(10, monday - 1),
    Task { ..chore(10, monday), status: :ticked },
    chore(10, monday),
  ])
  reckoning.decide(0, :do_today)
  reckoning.turn_to(monday + 1)
  reckoning.turn_to(monday + 2)
  expect reckoning.queue() == [0, 2] and reckoning.task(1) is none and reckoning.log.is_empty()
  expect reckoning.task(0)?.times_put_off == 1 and reckoning.task(2)?.times_put_off == 0
}

test "the clock can go back, unless that would overfill a day" {
  var reckoning = reckoning_of([chore(500, monday - 1)])
  reckoning.turn_to(monday + 400)
  reckoning.turn_to(monday)
  reckoning.turn_to(monday - 1)
  expect reckoning.today() == monday
}

test "taking back a delegated task needs room, and a planned task is offered a later day" {
  agenda = reckoning_of([
    Task { ..chore(30, monday - 1), status: :delegated("Sam") },
    chore(40, monday + 1),
  ]).plan.agenda
  expect decisions.offer(agenda, 0, agenda.tasks[0]) == monday + 2
  expect decisions.offer(agenda, 1, agenda.tasks[1]) == monday + 2
}

test "saved text that breaks a rule isn't read" {
  saved = json.encode(reckoning_of([chore(59, monday)]))
  expect json.try_decode<Reckoning>(saved.replace("59", "60")) is not none
  expect json.try_decode<Reckoning>(saved.replace("59", "61")) is none
}

test "making room is a deferral or a promise like any other, and needs the same consent" {
  tax = Task { ..chore(40, monday - 1, deadline: monday), times_put_off: 2 }
  var reckoning = reckoning_of([tax, chore(60, monday), chore(60, monday + 1)])
  decision: Decision = :defer_making_room(monday + 1)
  expect reckoning.decide(0, decision) fails Refusal.misses_deadline
  reckoning.decide(0, decision, fixtures.agreeing_to(reckoning.outlook(0, decision)))
  expect reckoning.task(0)?.times_put_off == 3 and reckoning.task(2) == chore(60, monday + 2)
  expect reckoning.decide(0, :defer_making_room(monday + 2)) fails Refusal.stuck

  reckoning.decide(0, :do_making_room)
  expect reckoning.task(0) == Task { ..tax, day: monday, times_put_off: 3, is_promised: true }
  expect reckoning.task(1) == chore(60, monday + 1)
}

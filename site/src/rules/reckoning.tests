import ./fixtures { chore, monday, reckoning_of }

test "the queue has deadlines first, then the oldest, and never a task before what it waits on" {
  review = reckoning_of([
    chore(10, monday - 2, waits_on: [1]),
    chore(10, monday - 2),
    chore(10, monday - 9),
    chore(10, monday - 1),
    chore(10, monday, waits_on: [3], deadline: monday + 5),
  ])
  expect review.queue() == [3, 2, 1, 0]
}

test "each decision takes a task out of the queue, and only doing or deferring takes room" {
  var review = reckoning_of(List.filled(5, chore(25, monday - 1)))
  review.decide(0, :do_today)
  review.decide(1, :defer(monday + 1))
  review.decide(2, :delegate(" Sam ", monday + 1))
  review.decide(3, :drop)
  review.decide(4, :finish)
  expect review.queue() == [] and review.log.map((_, entry) => entry.verdict) == Verdict.all
  expect review.plan.agenda.room(monday) == 35 and review.plan.agenda.room(monday + 1) == 35
  expect review.task(2)?.status == :delegated("Sam")
  expect review.decide(3, :drop) fails Refusal.gone
}

test "a deferral needs a later day, and a delegation needs a name" {
  var review = reckoning_of([chore(25, monday - 1)])
  expect review.decide(0, :defer(monday)) fails Refusal.too_soon
  expect review.decide(0, :delegate("Sam", monday - 1)) fails Refusal.too_soon
  expect review.decide(0, :delegate(" ", monday)) fails Refusal.left_blank
}

test "a task can be put off three times, and after that only brought forward" {
  var review = reckoning_of([chore(25, monday - 1), chore(5, monday, waits_on: [0])])
  for days in 1..=3 { review.decide(0, :defer(monday + days)) }
  expect review.decide(0, :defer(monday + 4)) fails Refusal.stuck
  review.decide(0, :defer(monday + 1))
  expect review.task(0)?.times_put_off == 3 and review.task(1)?.times_put_off == 0
}

test "a stuck task can't be deferred by way of delegating it" {
  var review = reckoning_of([Task { ..chore(25, monday - 1), times_put_off: 3 }])
  review.decide(0, :delegate("Sam", monday + 9))
  expect review.decide(0, :defer(monday + 8)) fails Refusal.stuck
}

test "a new day clears what was ticked off, and counts a broken promise once" {
  var review = reckoning_of([
    chore(10, monday - 1),
    Task { ..chore(10, monday), status: :ticked },
    chore(10, monday),
  ])
  review.decide(0, :do_today)
  review.turn_to(monday + 1)
  review.turn_to(monday + 2)
  expect review.queue() == [0, 2] and review.task(1) is none and review.log.is_empty()
  expect review.task(0)?.times_put_off == 1 and review.task(2)?.times_put_off == 0
}

test "the clock can go back, unless that would overfill a day" {
  var review = reckoning_of([chore(500, monday - 1)])
  review.turn_to(monday + 400)
  review.turn_to(monday)
  review.turn_to(monday - 1)
  expect review.today() == monday
}

test "taking back a delegated task needs room, and a planned task is offered a later day" {
  week = reckoning_of([
    Task { ..chore(30, monday - 1), status: :delegated("Sam") },
    chore(40, monday + 1),
  ]).plan.agenda
  expect decisions.offer(week, 0, week.tasks[0]) == monday + 2
  expect decisions.offer(week, 1, week.tasks[1]) == monday + 2
}

test "saved text that breaks a rule isn't read" {
  saved = json.encode(reckoning_of([chore(59, monday)]))
  expect json.try_decode<Reckoning>(saved.replace("59", "60")) is not none
  expect json.try_decode<Reckoning>(saved.replace("59", "61")) is none
}

test "making room is a deferral or a promise like any other, and needs the same consent" {
  tax = Task { ..chore(40, monday - 1, deadline: monday), times_put_off: 2 }
  var review = reckoning_of([tax, chore(60, monday), chore(60, monday + 1)])
  decision: Decision = :defer_making_room(monday + 1)
  expect review.decide(0, decision) fails Refusal.misses_deadline
  review.decide(0, decision, fixtures.agreeing_to(review.outlook(0, decision)))
  expect review.task(0)?.times_put_off == 3 and review.task(2) == chore(60, monday + 2)
  expect review.decide(0, :defer_making_room(monday + 2)) fails Refusal.stuck

  review.decide(0, :do_making_room)
  expect review.task(0) == Task { ..tax, day: monday, times_put_off: 3, is_promised: true }
  expect review.task(1) == chore(60, monday + 1)
}

import ./editing
import ./fixtures { agreeing_to, chore, monday, reckoning_of }

test "the queue has deadlines first, then the oldest, and never a task before what it waits on" {
  review = reckoning_of([
    chore(10, monday - 2, waits_on: [1]),
    chore(10, monday - 2),
    chore(10, monday - 9),
    chore(10, monday - 1),
    chore(10, monday, waits_on: [3], deadline: monday + 5),
  ])
  expect review.queue() == [3, 2, 1, 0]
}

test "each decision takes a task out of the queue, and only doing or deferring takes room" {
  var review = reckoning_of(List.filled(5, chore(25, monday - 1)))
  review.decide(0, :do_today)
  review.decide(1, :defer(monday + 1))
  review.decide(2, :delegate(" Sam ", monday + 1))
  review.decide(3, :drop)
  review.decide(4, :finish)
  expect review.queue() == [] and review.log.map((_, entry) => entry.verdict) == Verdict.all
  expect review.plan.agenda.room(monday) == 35 and review.plan.agenda.room(monday + 1) == 35
  expect review.task(2)?.status == :delegated("Sam")
  expect review.decide(3, :drop) fails Refusal.gone
}

test "a deferral needs a later day, and a delegation needs a name" {
  var review = reckoning_of([chore(25, monday - 1)])
  expect review.decide(0, :defer(monday)) fails Refusal.too_soon
  expect review.decide(0, :delegate("Sam", monday - 1)) fails Refusal.too_soon
  expect review.decide(0, :delegate(" ", monday)) fails Refusal.left_blank
}

test "a task can be put off three times, and after that only brought forward" {
  var review = reckoning_of([chore(25, monday - 1), chore(5, monday, waits_on: [0])])
  for days in 1..=3 { review.decide(0, :defer(monday + days)) }
  expect review.decide(0, :defer(monday + 4)) fails Refusal.stuck
  review.decide(0, :defer(monday + 1))
  expect review.task(0)?.times_put_off == 3 and review.task(1)?.times_put_off == 0
}

test "a stuck task can't be deferred by way of delegating it" {
  var review = reckoning_of([Task { ..chore(25, monday - 1), times_put_off: 3 }])
  review.decide(0, :delegate("Sam", monday + 9))
  expect review.decide(0, :defer(monday + 8)) fails Refusal.stuck
}

test "a new day clears what was ticked off, and counts a broken promise once" {
  var review = reckoning_of([
    chore(10, monday - 1),
    Task { ..chore(10, monday), status: :ticked },
    chore(10, monday),
  ])
  review.decide(0, :do_today)
  review.turn_to(monday + 1)
  review.turn_to(monday + 2)
  expect review.queue() == [0, 2] and review.task(1) is none and review.log.is_empty()
  expect review.task(0)?.times_put_off == 1 and review.task(2)?.times_put_off == 0
}

test "the clock can go back, unless that would overfill a day" {
  var review = reckoning_of([chore(500, monday - 1)])
  review.turn_to(monday + 400)
  review.turn_to(monday)
  review.turn_to(monday - 1)
  expect review.today() == monday
}

test "taking back a delegated task needs room, and a planned task is offered a later day" {
  week = reckoning_of([
    Task { ..chore(30, monday - 1), status: :delegated("Sam") },
    chore(40, monday + 1),
  ]).plan.agenda
  expect decisions.offer(week, 0, week.tasks[0]) == monday + 2
  expect decisions.offer(week, 1, week.tasks[1]) == monday + 2
}

type Small = Int where 0 <= it <= 5

type Move =
  | add(size: Small, day: Small, waits_on: List<Small>, deadline: Small?)
  | defer(id: Small, days: Small)
  | delegate(id: Small, days: Small)
  | do_today(id: Small)
  | drop(id: Small)
  | split(id: Small)
  | next_day

// Every deadline is given up, so that the moves go as far as they can.
fn insist(edit review: Reckoning, id: Id, decision: Decision) {
  review.decide(id, decision, agreeing_to(review.outlook(id, decision)))
}

fn make(edit review: Reckoning, move: Move) {
  today = review.today()
  half = editing.Step { title: "Half", minutes: 8 }
  match move {
    :add(size, day, waits_on, deadline) => {
      awaited = waits_on.map(id => Int(id)).filter(id => id < review.next_id)
      task = chore(
        10 + size * 8,
        today + day - 3,
        waits_on: awaited,
        deadline: deadline.map(days => Day(today + days)),
      )
      agreed = agreeing_to(editing.outlook_of_saving(review, review.next_id, task))
      editing.save(edit review, none, task, agreed)
    }
    :defer(id, days) => insist(edit review, id, :defer(today + days))
    :delegate(id, days) => insist(edit review, id, :delegate("Sam", today + days))
    :do_today(id) => insist(edit review, id, :do_today)
    :drop(id) => review.decide(id, :drop)
    :split(id) => editing.split(edit review, id, [half, half])
    :next_day => review.turn_to(today + 1)
  }
}

test "whatever came before, taking each offer in turn ends the review" (moves: List<Move>) {
  var review = reckoning_of([chore(30, monday - 2), chore(40, monday - 1, waits_on: [0])])
  for move in moves {
    make(edit review, move) catch Refusal(_) { continue }
  }

  expect json.try_decode<Reckoning>(json.encode(review)) == review

  for _ in 0..review.queue().size {
    id = review.queue()[0]
    week = copy review.plan.agenda
    task = week.tasks[id]
    expect week.awaited(task).all(other => not week.tasks[other].is_overdue(week.today))
    offer = decisions.offer(week, id, task) else panic("every task here fits in an hour")
    if task.is_stuck() { editing.reconsider(edit review, id, "It matters") }
    insist(edit review, id, :defer(offer))
  }

  expect review.queue() == []
}

test "saved text that breaks a rule isn't read" {
  saved = json.encode(reckoning_of([chore(59, monday)]))
  expect json.try_decode<Reckoning>(saved.replace("59", "60")) is not none
  expect json.try_decode<Reckoning>(saved.replace("59", "61")) is none
}

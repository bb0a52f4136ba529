import ./fixtures { chore, monday, reckoning_of }

fn steps_of(lengths: [Minutes]) -> List<Step> {
  lengths.map(minutes => Step { title: "Step", minutes })
}

test "a split task becomes a chain of fresh steps, between what it waited on and what waited on it" {
  var reckoning = reckoning_of([
    chore(5, monday - 9),
    Task { ..chore(90, monday - 2, waits_on: [0], deadline: monday + 9), times_put_off: 5 },
    chore(5, monday, waits_on: [1]),
  ])
  split(edit reckoning, 1, steps_of([20, 30, 40]))
  expect reckoning.queue() == [0, 3, 4, 1]
  expect reckoning.queue().map(id => reckoning.plan.agenda.tasks[id].minutes) == [5, 20, 30, 40]
  reckoning.decide(3, :defer(monday + 1))
  expect reckoning.task(2)?.day == monday + 2 and reckoning.task(1)?.deadline == monday + 9
  expect reckoning.task(1)?.times_put_off == 0
}

test "a split needs two smaller steps, and room for them" {
  var reckoning = reckoning_of([chore(60, monday + 1)])
  expect split(edit reckoning, 0, steps_of([20])) fails Refusal.not_smaller
  expect split(edit reckoning, 0, steps_of([1, 60])) fails Refusal.not_smaller
  expect split(edit reckoning, 0, steps_of([30, 31])) fails Refusal.no_room(monday + 1, 60)
  split(edit reckoning, 0, steps_of([30, 30]))
  expect reckoning.plan.agenda.room(monday + 1) == 0
}

test "a task that's already late can be split" {
  var reckoning = reckoning_of([chore(60, monday + 1, deadline: monday)])
  split(edit reckoning, 0, steps_of([30, 30]))
  expect reckoning.plan.agenda.tasks.count((_, step) => step.is_past_deadline()) == 2
}

part of editing

// Putting in the next step pushes no earlier one, since it's on their day and has all their waits.
proof fn steps_stay(
  before: Agenda,
  after: Agenda,
  next: Id,
  whole: Task,
  steps: [Step],
  first: Id,
  count: Int,
) {
  require count >= 0,
    has_steps(before, whole, steps, first, count),
    not (first <= next < first + count)
  require only_pushed(before, after, next), after.is_in_order()
  require after.tasks.get(next) is some(part) and is_step(part, whole, steps[count], first, count)
  claim has_steps(after, whole, steps, first, count)

  prove every id in first..first + count {
    every awaited in before.tasks[id].waits_on { after.tasks[next].waits_on.has(awaited) }
  }
}

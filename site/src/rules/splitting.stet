// Splitting a task into smaller steps.
import unicode
import ./agenda { Agenda }
import ./ids
import ./plan { Plan }
import ./reckoning { Reckoning }
import ./refusals { Refusal }
import ./tasks { Id, Minutes, Task }

pub data Step { title: Text, minutes: Minutes }

// Replaces a task with smaller steps on the same day. The last keeps the task's id, and the others
// get the next ones.
pub fn split(edit reckoning: Reckoning, id: Id, steps: [Step]) {
  require ids.are_fresh(reckoning)

  spec before = (old reckoning).plan.agenda
  spec first = (old reckoning).next_id
  claim if fails { identical(reckoning, old reckoning) }
  claim reckoning.plan.agenda.has_calendar_of(before)

  // There are at least two steps, each shorter than the task, and the last takes its place.
  claim if succeeds {
    before.tasks.get(id) is some(whole)
      and steps.size >= 2
      and every step in steps { step.minutes < whole.minutes }
      and reckoning.task(id) is some(ending)
      and is_step(ending, whole, steps[steps.size - 1], first, steps.size - 1)
  }

  // The other steps are new tasks, and they're the only new ones.
  claim if succeeds and before.tasks.get(id) is some(whole) {
    has_steps(reckoning.plan.agenda, whole, steps, first, steps.size - 1)
      and every new_id in first..reckoning.next_id { not before.tasks.has(new_id) }
  }

  claim if succeeds { reckoning.next_id == first + steps.size - 1 }
  claim every other, _ in reckoning.plan.agenda.tasks {
    before.tasks.has(other) or first <= other < reckoning.next_id
  }

  // No other task changes, except that those that waited on the task wait on the new steps too.
  claim every other, was in before.tasks {
    if succeeds and other != id {
      reckoning.task(other) is some(now) and follows_steps(now, was, id, first, steps.size - 1)
    }
  }

  // Whichever steps are done or dropped first, the rest still have the task's deadline, and still
  // hold up all that waited on it.
  claim every part_id, part in reckoning.plan.agenda.tasks {
    if succeeds and (part_id == id or not before.tasks.has(part_id)) {
      part.deadline == before.tasks[id].deadline and every other, follower in before.tasks {
        if other != id and follower.waits_on.has(id) {
          reckoning.task(other) is some(now)
            and now.waits_on.has(part_id)
            and (follower.status == :ticked or part.day <= now.day)
        }
      }
    }
  }

  if not reckoning.plan.agenda.is_open(id) { fail Refusal.gone }
  task = copy reckoning.plan.agenda.tasks[id]
  if steps.size < 2 or steps.any(step => step.minutes >= task.minutes) { fail Refusal.not_smaller }
  if steps.any(step => step.title.is_blank()) { fail Refusal.left_blank }

  added = List.filled_by(steps.size - 1, at => reckoning.next_id + at)
  prove added == range_list(first, first + steps.size - 1)
  var after = reckoning.plan.agenda
  for _, edit other in after.tasks {
    if other.waits_on.has(id) { other.waits_on.extend(added) }
  }

  after.tasks[id] = step_of(task, steps[added.size], added)
  spec shrunk = after
  for at, new_id in added {
    invariant has_steps(after, task, steps, first, at)
    invariant every other: Id {
      first <= other < first + at or after.tasks.get(other) == shrunk.tasks.get(other)
    }

    after.tasks[new_id] = step_of(task, steps[at], added[..at])
  }

  if after.overfull_day() is some(day) {
    fail Refusal.no_room(day, reckoning.plan.agenda.room(day) + task.minutes_on(day))
  }

  reckoning.plan =
    Plan.checked(after) else panic("the steps are on the task's day, so they're in order")
  ids.give_out(edit reckoning, added.size)
}

// A step starts afresh on the task's day. It waits on all that the task did, and on the `earlier`
// steps, whose ids count up from `first`.
spec fn is_step(part: Task, whole: Task, step: Step, first: Id, earlier: Int) -> Bool {
  part.title == unicode.trim(step.title)
    and part.minutes == step.minutes
    and part.day == whole.day
    and part.deadline == whole.deadline
    and part.missed_day == whole.missed_day
    and part.status == :to_do
    and part.times_put_off == 0
    and part.waits_on == whole.waits_on + range_list(first, first + earlier)
}

spec fn has_steps(agenda: Agenda, whole: Task, steps: [Step], first: Id, count: Int) -> Bool {
  count < steps.size and every id in first..first + count {
    agenda.tasks.get(id) is some(part)
      and is_step(part, whole, steps[id - first], first, id - first)
  }
}

spec fn follows_steps(now: Task, was: Task, id: Id, first: Id, count: Int) -> Bool {
  claim every new_id in first..first + count {
    if result and was.waits_on.has(id) { now.waits_on.has(new_id) }
  } by {
    prove if result and was.waits_on.has(id) {
      now.waits_on[was.waits_on.size + new_id - first] == new_id
    }
  }

  gained = if was.waits_on.has(id) { count } else { 0 }
  now == Task { ..was, waits_on: now.waits_on }
    and now.waits_on == was.waits_on + range_list(first, first + gained)
}

fn step_of(task: Task, step: Step, earlier: [Id]) -> Task {
  Task {
    title: unicode.trim(step.title),
    minutes: step.minutes,
    day: task.day,
    waits_on: task.waits_on + earlier,
    deadline: task.deadline,
    missed_day: task.missed_day,
  }
}

// Why a split would be refused, if it would.
pub fn split_refusal(take trial: Reckoning, id: Id, steps: [Step]) -> Refusal? {
  split(edit trial, id, steps) catch why { return why }
  none
}

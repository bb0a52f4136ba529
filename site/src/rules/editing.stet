// The changes that aren't decisions, such as adding a task, splitting one or finding more time.
import unicode
import ./agenda { Agenda }
import ./consent { Consent }
import ./days { Day, FreeMinutes }
import ./knock_on { Outlook, only_pushed }
import ./plan { has_consent }
import ./reckoning { Reckoning }
import ./refusals { Refusal }
import ./tasks { Id, Minutes, Task }

part proofs/editing

pub data Step { title: Text, minutes: Minutes }

// Returns a new or corrected task on the first day, from its own on, where it keeps the rules.
pub fn fitted(agenda: Agenda, id: Id, task: Task) -> Task {
  claim if succeeds { agenda.earliest_day(id, task, task.day) == result.day }
  claim if succeeds {
    result == task or result == task.pushed_to(result.day, agenda.today)
  }

  day = agenda.earliest_day(id, task, task.day) else fail Refusal.nowhere_to_go(id)
  if day == task.day { task } else { task.pushed_to(day, agenda.today) }
}

pub fn add(edit reckoning: Reckoning, task: Task, agreed: Consent = Consent()) -> ignorable Id {
  // A new task never takes the place of another.
  require not reckoning.plan.agenda.tasks.has(reckoning.next_id)

  claim if fails { identical(reckoning, old reckoning) }
  claim if succeeds {
    result == old reckoning.next_id and reckoning.next_id == result + 1
  }

  claim if succeeds { reckoning.task(result) == task }
  claim only_pushed(old reckoning.plan.agenda, reckoning.plan.agenda, old reckoning.next_id)
  claim has_consent(old reckoning.plan.agenda, reckoning.plan.agenda, agreed)

  id = reckoning.next_id
  reckoning.plan.put(id, task, agreed)
  reckoning.next_id += 1
  id
}

pub fn tick(edit reckoning: Reckoning, id: Id, is_done: Bool) {
  claim if fails { identical(reckoning, old reckoning) }
  claim only_pushed(old reckoning.plan.agenda, reckoning.plan.agenda, id)
  claim has_consent(old reckoning.plan.agenda, reckoning.plan.agenda, Consent())
  claim if succeeds {
    (old reckoning).task(id) is some(was)
      and reckoning.task(id) == Task { ..was, status: if is_done { :ticked } else { :to_do } }
  }

  task = reckoning.task(id) else fail Refusal.gone
  reckoning.plan.put(id, Task { ..task, status: if is_done { :ticked } else { :to_do } })
}

pub fn reconsider(edit reckoning: Reckoning, id: Id, typed: Str) {
  claim if fails { identical(reckoning, old reckoning) }
  claim only_pushed(old reckoning.plan.agenda, reckoning.plan.agenda, id)

  // It takes a reason, and leaves the task's day and its count of put-offs as they were.
  claim if succeeds {
    (old reckoning).task(id) is some(was)
      and reckoning.task(id) is some(now)
      and now == Task { ..was, reason: now.reason, is_reconsidered: true }
      and now.reason == unicode.trim(typed)
      and now.reason != ""
  }

  task = reckoning.task(id) else fail Refusal.gone
  reason = unicode.trim(typed)
  if reason.is_empty() { fail Refusal.left_blank }
  reckoning.plan.put(id, Task { ..task, reason, is_reconsidered: true })
}

// Replaces a task with smaller steps on the same day. The first gets the next id. The last keeps
// the task's id and deadline, so whatever waited on the task now waits on all of its steps.
pub fn split(edit reckoning: Reckoning, id: Id, steps: [Step]) {
  spec before = (old reckoning).plan.agenda
  spec first = (old reckoning).next_id
  claim if fails { identical(reckoning, old reckoning) }

  // There are at least two steps, each shorter than the task, and the last has its deadline.
  claim if succeeds {
    before.tasks.get(id) is some(whole)
      and steps.size >= 2
      and every step in steps { step.minutes < whole.minutes }
      and reckoning.task(id) is some(ending)
      and is_step(ending, whole, steps[steps.size - 1], first, steps.size - 1)
      and ending.deadline == whole.deadline
  }

  // The other steps are new tasks, and they're the only new ones.
  claim if succeeds and before.tasks.get(id) is some(whole) {
    has_steps(reckoning.plan.agenda, whole, steps, first, steps.size - 1)
      and every new_id in first..reckoning.next_id { not before.tasks.has(new_id) }
  }

  claim if succeeds { reckoning.next_id == first + steps.size - 1 }
  claim every other, _ in reckoning.plan.agenda.tasks {
    before.tasks.has(other) or first <= other < reckoning.next_id
  }

  claim keeps_others(before, reckoning.plan.agenda, id)

  // Nothing that waited on the task is left dated before any of its steps.
  claim every other, follower in before.tasks {
    if succeeds and other != id and follower.status != :ticked and follower.waits_on.has(id) {
      every part_id, part in reckoning.plan.agenda.tasks {
        if part_id == id or not before.tasks.has(part_id) {
          reckoning.task(other) is some(now) and part.day <= now.day
        }
      }
    }
  }

  // Whichever steps are done or dropped first, the rest still have the task's deadline, and still
  // hold up all that waited on it.
  claim every part_id, part in reckoning.plan.agenda.tasks {
    if succeeds and (part_id == id or not before.tasks.has(part_id)) {
      part.deadline == before.tasks[id].deadline and every other, follower in before.tasks {
        if other != id and follower.waits_on.has(id) {
          reckoning.task(other) is some(now) and now.waits_on.has(part_id)
        }
      }
    }
  }

  task = reckoning.task(id) else fail Refusal.gone
  if steps.size < 2 or steps.any(step => step.minutes >= task.minutes) { fail Refusal.not_smaller }
  if steps.any(step => unicode.trim(step.title).is_empty()) { fail Refusal.left_blank }

  // The task shrinks to its last step first, which makes room for the others.
  var changed = reckoning
  var last = Task { ..step_of(task, steps[steps.size - 1]), deadline: task.deadline }
  changed.plan.put(id, last)
  for done, step in steps[..steps.size - 1] {
    invariant changed.next_id == first + done and keeps_others(before, changed.plan.agenda, id)
    invariant is_step(last, task, steps[steps.size - 1], first, done)
      and last.deadline == task.deadline
    invariant every other, _ in changed.plan.agenda.tasks {
      before.tasks.has(other) or first <= other < first + done
    }

    invariant changed.plan.agenda.tasks.has(id)
    invariant every new_id in first..first + done { not before.tasks.has(new_id) }
    invariant has_steps(changed.plan.agenda, task, steps, first, done)

    spec earlier = changed.plan.agenda
    added = add(edit changed, Task { ..step_of(task, step), waits_on: copy last.waits_on })
    proof steps_stay(earlier, changed.plan.agenda, added, task, steps, first, done)
    prove is_step(changed.plan.agenda.tasks[added], task, step, first, done)
    last.waits_on.push(added)
  }

  spec nearly = changed.plan.agenda
  changed.plan.put(id, last)
  proof steps_stay(nearly, changed.plan.agenda, id, task, steps, first, steps.size - 1)
  reckoning = changed
}

// A step starts afresh on the task's day. It waits on all that the task did, and on the `earlier`
// steps, whose ids count up from `first`.
spec fn is_step(part: Task, whole: Task, step: Step, first: Id, earlier: Int) -> Bool {
  part.minutes == step.minutes
    and part.day == whole.day
    and part.missed_day == whole.missed_day
    and part.status == :to_do
    and part.times_put_off == 0
    and part.waits_on == whole.waits_on + range_list(first, first + earlier)
}

spec fn has_steps(agenda: Agenda, whole: Task, steps: [Step], first: Id, count: Int) -> Bool {
  count < steps.size and every id in first..first + count {
    agenda.tasks.get(id) is some(part)
      and is_step(part, whole, steps[id - first], first, id - first)
  }
}

spec fn keeps_others(before: Agenda, after: Agenda, id: Id) -> Bool {
  every other, was in before.tasks {
    other == id
      or (after.tasks.get(other) is some(now)
        and now.is_same_work(was)
        and now.status == was.status
        and now.times_put_off == was.times_put_off
        and (now.day == was.day or now.day <= (was.deadline else now.day)))
  }
}

fn step_of(task: Task, step: Step) -> Task {
  Task {
    title: unicode.trim(step.title),
    minutes: step.minutes,
    day: task.day,
    waits_on: task.waits_on,
    missed_day: task.missed_day,
  }
}

// Why a split would be refused, if it would.
pub fn split_refusal(take trial: Reckoning, id: Id, steps: [Step]) -> Refusal? {
  split(edit trial, id, steps) catch why { return why }
  none
}

pub fn set_free_on(edit reckoning: Reckoning, day: Day, minutes: FreeMinutes) {
  var free = copy reckoning.plan.agenda.free
  free.set(day, minutes)
  reckoning.plan.set_free(free)
}

pub fn set_usually_free(edit reckoning: Reckoning, weekday: Int, minutes: FreeMinutes) {
  var free = copy reckoning.plan.agenda.free
  free.usual[weekday] = minutes
  reckoning.plan.set_free(free)
}

// What saving a new or corrected task would do, without saving it.
pub fn outlook_of_saving(reckoning: Reckoning, id: Id, task: Task) -> Outlook {
  before = reckoning.plan.agenda
  :possible(knock_on.preview(before, id, fitted(before, id, task)) catch why {
    return :refused(why)
  })
}

// Saves a corrected task, or a new one if there's no id.
pub fn save(edit reckoning: Reckoning, id: Id?, task: Task, agreed: Consent) {
  spec place = id else old reckoning.next_id
  claim if fails { identical(reckoning, old reckoning) }
  claim only_pushed(old reckoning.plan.agenda, reckoning.plan.agenda, place)
  claim has_consent(old reckoning.plan.agenda, reckoning.plan.agenda, agreed)

  // What happens is just what was previewed, and nothing else stops it.
  claim match outlook_of_saving(old reckoning, place, task) {
    :possible(shown) if agreed.covers(shown) =>
      succeeds and identical(reckoning.plan.agenda, shown.after)
    else => fails
  }

  // It's saved as it was entered. If it has to move, that doesn't count as putting it off.
  claim if succeeds {
    reckoning.task(place) is some(now)
      and now.is_same_work(task)
      and now.times_put_off == task.times_put_off
  }

  placed = fitted(reckoning.plan.agenda, id else reckoning.next_id, task)
  match id {
    some(known) => reckoning.plan.put(known, placed, agreed)
    none => _ = add(edit reckoning, placed, agreed)
  }
}

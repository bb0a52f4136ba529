// The changes that aren't decisions, such as adding a task, splitting one or finding more time.
import unicode
import ./agenda { Agenda }
import ./consent { Consent }
import ./days { Day, FreeMinutes }
import ./knock_on { Outlook, only_pushed }
import ./plan { has_consent }
import ./reckoning { Reckoning }
import ./refusals { Refusal }
import ./tasks { Id, Minutes, Task }

pub data Step { title: Text, minutes: Minutes }

// Returns a new or corrected task on the first day, from its own on, where it keeps the rules.
pub fn fitted(agenda: Agenda, id: Id, task: Task) -> Task {
  claim if succeeds { agenda.earliest_day(id, task, task.day) == result.day }
  claim if succeeds {
    result == task or result == task.pushed_to(result.day, agenda.today)
  }

  day = agenda.earliest_day(id, task, task.day) else fail Refusal.nowhere_to_go(id)
  if day == task.day { task } else { task.pushed_to(day, agenda.today) }
}

pub fn add(edit reckoning: Reckoning, task: Task, agreed: Consent = Consent()) -> ignorable Id {
  // A new task never takes the place of another.
  require not reckoning.plan.agenda.tasks.has(reckoning.next_id)

  claim if fails { identical(reckoning, old reckoning) }
  claim if succeeds {
    result == old reckoning.next_id and reckoning.next_id == result + 1
  }

  claim if succeeds { reckoning.task(result) == task }
  claim only_pushed(old reckoning.plan.agenda, reckoning.plan.agenda, old reckoning.next_id)
  claim has_consent(old reckoning.plan.agenda, reckoning.plan.agenda, agreed)

  id = reckoning.next_id
  reckoning.plan.put(id, task, agreed)
  reckoning.next_id += 1
  id
}

pub fn tick(edit reckoning: Reckoning, id: Id, is_done: Bool) {
  claim if fails { identical(reckoning, old reckoning) }
  claim only_pushed(old reckoning.plan.agenda, reckoning.plan.agenda, id)
  claim if succeeds {
    (old reckoning).task(id) is some(was)
      and reckoning.task(id) == Task { ..was, status: if is_done { :ticked } else { :to_do } }
  }

  task = reckoning.task(id) else fail Refusal.gone
  reckoning.plan.put(id, Task { ..task, status: if is_done { :ticked } else { :to_do } })
}

pub fn reconsider(edit reckoning: Reckoning, id: Id, typed: Str) {
  claim if fails { identical(reckoning, old reckoning) }
  claim only_pushed(old reckoning.plan.agenda, reckoning.plan.agenda, id)

  // It takes a reason, and leaves the task's day and its count of put-offs as they were.
  claim if succeeds {
    (old reckoning).task(id) is some(was)
      and reckoning.task(id) is some(now)
      and now == Task { ..was, reason: now.reason, is_reconsidered: true }
      and now.reason == unicode.trim(typed)
      and now.reason != ""
  }

  task = reckoning.task(id) else fail Refusal.gone
  reason = unicode.trim(typed)
  if reason.is_empty() { fail Refusal.left_blank }
  reckoning.plan.put(id, Task { ..task, reason, is_reconsidered: true })
}

// Replaces a task with smaller steps on the same day. The first gets the next id. The last keeps
// the task's id and deadline, so whatever waited on the task now waits on all of its steps.
pub fn split(edit reckoning: Reckoning, id: Id, steps: [Step]) {
  claim if fails { identical(reckoning, old reckoning) }

  task = reckoning.task(id) else fail Refusal.gone
  if steps.size < 2 or steps.any(step => step.minutes >= task.minutes) { fail Refusal.not_smaller }
  if steps.any(step => unicode.trim(step.title).is_empty()) { fail Refusal.left_blank }

  // The task shrinks to its last step first, which makes room for the others.
  var changed = reckoning
  var last = Task { ..step_of(task, steps[steps.size - 1]), deadline: task.deadline }
  changed.plan.put(id, last)
  for step in steps[..steps.size - 1] {
    added = add(edit changed, Task { ..step_of(task, step), waits_on: copy last.waits_on })
    last.waits_on.push(added)
  }

  changed.plan.put(id, last)
  reckoning = changed
}

fn step_of(task: Task, step: Step) -> Task {
  Task {
    title: unicode.trim(step.title),
    minutes: step.minutes,
    day: task.day,
    waits_on: task.waits_on,
    missed_day: task.missed_day,
  }
}

// Why a split would be refused, if it would.
pub fn split_refusal(take trial: Reckoning, id: Id, steps: [Step]) -> Refusal? {
  split(edit trial, id, steps) catch why { return why }
  none
}

pub fn set_free_on(edit reckoning: Reckoning, day: Day, minutes: FreeMinutes) {
  var free = copy reckoning.plan.agenda.free
  free.set(day, minutes)
  reckoning.plan.set_free(free)
}

pub fn set_usually_free(edit reckoning: Reckoning, weekday: Int, minutes: FreeMinutes) {
  var free = copy reckoning.plan.agenda.free
  free.usual[weekday] = minutes
  reckoning.plan.set_free(free)
}

// What saving a new or corrected task would do, without saving it.
pub fn outlook_of_saving(reckoning: Reckoning, id: Id, task: Task) -> Outlook {
  before = reckoning.plan.agenda
  :possible(knock_on.preview(before, id, fitted(before, id, task)) catch why {
    return :refused(why)
  })
}

// Saves a corrected task, or a new one if there's no id.
pub fn save(edit reckoning: Reckoning, id: Id?, task: Task, agreed: Consent) {
  spec place = id else old reckoning.next_id
  claim if fails { identical(reckoning, old reckoning) }
  claim only_pushed(old reckoning.plan.agenda, reckoning.plan.agenda, place)
  claim has_consent(old reckoning.plan.agenda, reckoning.plan.agenda, agreed)

  // What happens is just what was previewed, and nothing else stops it.
  claim match outlook_of_saving(old reckoning, place, task) {
    :possible(shown) if agreed.covers(shown) =>
      succeeds and identical(reckoning.plan.agenda, shown.after)
    else => fails
  }

  // It's saved as it was entered. If it has to move, that doesn't count as putting it off.
  claim if succeeds {
    reckoning.task(place) is some(now)
      and now.is_same_work(task)
      and now.times_put_off == task.times_put_off
  }

  placed = fitted(reckoning.plan.agenda, id else reckoning.next_id, task)
  match id {
    some(known) => reckoning.plan.put(known, placed, agreed)
    none => _ = add(edit reckoning, placed, agreed)
  }
}

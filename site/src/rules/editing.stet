// The changes that aren't decisions, such as adding a task, splitting one or finding more time.
import unicode
import ./agenda { Agenda }
import ./consent { Consent }
import ./day_off
import ./days { Day, FreeMinutes }
import ./ids
import ./knock_on { only_pushed }
import ./plan { Plan, has_consent }
import ./previews { Outlook }
import ./pushes { moves_no_other }
import ./reckoning { Reckoning }
import ./refusals { Refusal }
import ./tasks { Id, Minutes, Task }

pub data Step { title: Text, minutes: Minutes }

// Returns a new or corrected task on the first day, from its own on, where it keeps the rules.
pub fn fitted(agenda: Agenda, id: Id, task: Task) -> Task {
  claim if succeeds { agenda.earliest_day(id, task, task.day) == result.day }
  claim if succeeds {
    result == task or result == task.pushed_to(result.day, agenda.today)
  }

  day = agenda.earliest_day(id, task, task.day) else fail Refusal.nowhere_to_go(id)
  if day == task.day { task } else { task.pushed_to(day, agenda.today) }
}

pub fn add(edit reckoning: Reckoning, task: Task, agreed: Consent = Consent()) -> ignorable Id {
  require ids.are_fresh(reckoning)

  claim if fails { identical(reckoning, old reckoning) }
  claim if succeeds {
    result == old reckoning.next_id and reckoning.next_id == result + 1
  }

  claim if succeeds { reckoning.task(result) == task }
  claim reckoning.plan.agenda.has_calendar_of(old reckoning.plan.agenda)
  claim only_pushed(old reckoning.plan.agenda, reckoning.plan.agenda, old reckoning.next_id)
  claim has_consent(old reckoning.plan.agenda, reckoning.plan.agenda, agreed)

  id = reckoning.next_id
  reckoning.plan.put(id, task, agreed)
  ids.give_out(edit reckoning, 1)
  id
}

// A tick has no preview, so it mustn't move another task. Nor must a reason.
pub fn tick(edit reckoning: Reckoning, id: Id, is_done: Bool) {
  claim if fails { identical(reckoning, old reckoning) }
  claim reckoning.plan.agenda.has_calendar_of(old reckoning.plan.agenda)
  claim moves_no_other(old reckoning.plan.agenda, reckoning.plan.agenda, id)
  claim has_consent(old reckoning.plan.agenda, reckoning.plan.agenda, Consent())
  claim if succeeds {
    (old reckoning).task(id) is some(was)
      and reckoning.task(id) == Task { ..was, status: if is_done { :ticked } else { :to_do } }
  }

  task = reckoning.task(id) else fail Refusal.gone
  changed = Task { ..task, status: if is_done { :ticked } else { :to_do } }
  shown = knock_on.preview(reckoning.plan.agenda, id, changed) catch :nowhere_to_go(other) {
    fail Refusal.would_move([other])
  }

  if not shown.pushed.is_empty() { fail Refusal.would_move(shown.pushed) }
  reckoning.plan.put(id, changed)
}

pub fn reconsider(edit reckoning: Reckoning, id: Id, typed: Str) {
  claim if fails { identical(reckoning, old reckoning) }
  claim reckoning.plan.agenda.has_calendar_of(old reckoning.plan.agenda)
  claim moves_no_other(old reckoning.plan.agenda, reckoning.plan.agenda, id)

  // It takes a reason, and leaves the task's day and its count of put-offs as they were.
  claim if succeeds {
    (old reckoning).task(id) is some(was)
      and reckoning.task(id) is some(now)
      and now == Task { ..was, reason: now.reason, is_reconsidered: true }
      and now.reason == unicode.trim(typed)
      and not now.reason.is_blank()
  }

  task = reckoning.task(id) else fail Refusal.gone
  reason = unicode.trim(typed)
  if reason.is_blank() { fail Refusal.left_blank }
  reckoning.plan.put(id, Task { ..task, reason, is_reconsidered: true })
}

// Replaces a task with smaller steps on the same day. The last keeps the task's id, and the others
// get the next ones.
pub fn split(edit reckoning: Reckoning, id: Id, steps: [Step]) {
  require ids.are_fresh(reckoning)

  spec before = (old reckoning).plan.agenda
  spec first = (old reckoning).next_id
  claim if fails { identical(reckoning, old reckoning) }
  claim reckoning.plan.agenda.has_calendar_of(before)

  // There are at least two steps, each shorter than the task, and the last takes its place.
  claim if succeeds {
    before.tasks.get(id) is some(whole)
      and steps.size >= 2
      and every step in steps { step.minutes < whole.minutes }
      and reckoning.task(id) is some(ending)
      and is_step(ending, whole, steps[steps.size - 1], first, steps.size - 1)
  }

  // The other steps are new tasks, and they're the only new ones.
  claim if succeeds and before.tasks.get(id) is some(whole) {
    has_steps(reckoning.plan.agenda, whole, steps, first, steps.size - 1)
      and every new_id in first..reckoning.next_id { not before.tasks.has(new_id) }
  }

  claim if succeeds { reckoning.next_id == first + steps.size - 1 }
  claim every other, _ in reckoning.plan.agenda.tasks {
    before.tasks.has(other) or first <= other < reckoning.next_id
  }

  // No other task changes, except that those that waited on the task wait on the new steps too.
  claim every other, was in before.tasks {
    if succeeds and other != id {
      reckoning.task(other) is some(now) and follows_steps(now, was, id, first, steps.size - 1)
    }
  }

  // Whichever steps are done or dropped first, the rest still have the task's deadline, and still
  // hold up all that waited on it.
  claim every part_id, part in reckoning.plan.agenda.tasks {
    if succeeds and (part_id == id or not before.tasks.has(part_id)) {
      part.deadline == before.tasks[id].deadline and every other, follower in before.tasks {
        if other != id and follower.waits_on.has(id) {
          reckoning.task(other) is some(now)
            and now.waits_on.has(part_id)
            and (follower.status == :ticked or part.day <= now.day)
        }
      }
    }
  }

  if not reckoning.plan.agenda.is_open(id) { fail Refusal.gone }
  task = copy reckoning.plan.agenda.tasks[id]
  if steps.size < 2 or steps.any(step => step.minutes >= task.minutes) { fail Refusal.not_smaller }
  if steps.any(step => step.title.is_blank()) { fail Refusal.left_blank }

  added = List.filled_by(steps.size - 1, at => reckoning.next_id + at)
  prove added == range_list(first, first + steps.size - 1)
  var after = reckoning.plan.agenda
  for _, edit other in after.tasks {
    if other.waits_on.has(id) { other.waits_on.extend(added) }
  }

  after.tasks[id] = step_of(task, steps[added.size], added)
  spec shrunk = after
  for at, new_id in added {
    invariant has_steps(after, task, steps, first, at)
    invariant every other: Id {
      first <= other < first + at or after.tasks.get(other) == shrunk.tasks.get(other)
    }

    after.tasks[new_id] = step_of(task, steps[at], added[..at])
  }

  if after.overfull_day() is some(day) {
    fail Refusal.no_room(day, reckoning.plan.agenda.room(day) + task.minutes_on(day))
  }

  reckoning.plan =
    Plan.checked(after) else panic("the steps are on the task's day, so they're in order")
  ids.give_out(edit reckoning, added.size)
}

// A step starts afresh on the task's day. It waits on all that the task did, and on the `earlier`
// steps, whose ids count up from `first`.
spec fn is_step(part: Task, whole: Task, step: Step, first: Id, earlier: Int) -> Bool {
  part.title == unicode.trim(step.title)
    and part.minutes == step.minutes
    and part.day == whole.day
    and part.deadline == whole.deadline
    and part.missed_day == whole.missed_day
    and part.status == :to_do
    and part.times_put_off == 0
    and part.waits_on == whole.waits_on + range_list(first, first + earlier)
}

spec fn has_steps(agenda: Agenda, whole: Task, steps: [Step], first: Id, count: Int) -> Bool {
  count < steps.size and every id in first..first + count {
    agenda.tasks.get(id) is some(part)
      and is_step(part, whole, steps[id - first], first, id - first)
  }
}

spec fn follows_steps(now: Task, was: Task, id: Id, first: Id, count: Int) -> Bool {
  claim every new_id in first..first + count {
    if result and was.waits_on.has(id) { now.waits_on.has(new_id) }
  } by {
    prove if result and was.waits_on.has(id) {
      now.waits_on[was.waits_on.size + new_id - first] == new_id
    }
  }

  gained = if was.waits_on.has(id) { count } else { 0 }
  now == Task { ..was, waits_on: now.waits_on }
    and now.waits_on == was.waits_on + range_list(first, first + gained)
}

fn step_of(task: Task, step: Step, earlier: [Id]) -> Task {
  Task {
    title: unicode.trim(step.title),
    minutes: step.minutes,
    day: task.day,
    waits_on: task.waits_on + earlier,
    deadline: task.deadline,
    missed_day: task.missed_day,
  }
}

// Why a split would be refused, if it would.
pub fn split_refusal(take trial: Reckoning, id: Id, steps: [Step]) -> Refusal? {
  split(edit trial, id, steps) catch why { return why }
  none
}

pub fn set_free_on(edit reckoning: Reckoning, day: Day, minutes: FreeMinutes) {
  spec before = (old reckoning).plan.agenda
  claim identical(reckoning.plan.agenda.tasks, before.tasks)
  claim every other: Day {
    reckoning.plan.agenda.free.on(other)
      == if succeeds and other == day { minutes } else { before.free.on(other) }
  }

  var free = copy reckoning.plan.agenda.free
  free.set(day, minutes)
  reckoning.plan.set_free(free)
}

pub fn set_usually_free(edit reckoning: Reckoning, weekday: Int, minutes: FreeMinutes) {
  spec before = (old reckoning).plan.agenda
  claim identical(reckoning.plan.agenda.tasks, before.tasks)
  claim every day: Day {
    is_set = succeeds and days.weekday(day) == weekday and not before.free.exceptions.has(day)
    reckoning.plan.agenda.free.on(day) == if is_set { minutes } else { before.free.on(day) }
  }

  var free = copy reckoning.plan.agenda.free
  free.usual[weekday] = minutes
  reckoning.plan.set_free(free)
}

// What taking a day off would do, without taking it.
pub fn outlook_of_day_off(reckoning: Reckoning, day: Day) -> Outlook {
  claim never panics
  claim if result is :refused(why) { day_off.is_cause(reckoning.plan.agenda, day, why) }

  :possible(day_off.preview(reckoning.plan.agenda, day) catch why { return :refused(why) })
}

pub fn take_day_off(edit reckoning: Reckoning, day: Day, agreed: Consent = Consent()) {
  spec before = (old reckoning).plan.agenda
  claim never panics
  claim identical(reckoning, Reckoning { ..old reckoning, plan: reckoning.plan })
  claim if fails { identical(reckoning, old reckoning) }
  claim has_consent(before, reckoning.plan.agenda, agreed)

  // What happens is just what was previewed, and nothing else stops it.
  claim match outlook_of_day_off(old reckoning, day) {
    :possible(shown) if agreed.covers(shown) =>
      succeeds and identical(reckoning.plan.agenda, shown.after)
    else => fails
  }

  // Nothing is left for the person to do on that day, and no other day's free time changes.
  claim if succeeds {
    day_off.is_off(before, reckoning.plan.agenda, day)
      and every _, now in reckoning.plan.agenda.tasks {
        now.day != day or now.status is :delegated(_)
      }
  }

  // No task is lost, altered, counted as put off, or let out of the review.
  claim every id, was in before.tasks {
    reckoning.task(id) is some(now)
      and now.is_same_work(was)
      and now.status == was.status
      and now.times_put_off == was.times_put_off
      and now.is_reconsidered == was.is_reconsidered
      and now.is_overdue(before.today) == was.is_overdue(before.today)
  }

  reckoning.plan.take_day_off(day, agreed)
}

// What saving a new or corrected task would do, without saving it.
pub fn outlook_of_saving(reckoning: Reckoning, id: Id, task: Task) -> Outlook {
  claim never panics

  before = reckoning.plan.agenda
  :possible(knock_on.preview(before, id, fitted(before, id, task)) catch why {
    return :refused(why)
  })
}

// Saves a corrected task, or a new one if there's no id.
pub fn save(edit reckoning: Reckoning, id: Id?, task: Task, agreed: Consent) {
  spec place = id else old reckoning.next_id
  claim if fails { identical(reckoning, old reckoning) }
  claim reckoning.plan.agenda.has_calendar_of(old reckoning.plan.agenda)
  claim only_pushed(old reckoning.plan.agenda, reckoning.plan.agenda, place)
  claim has_consent(old reckoning.plan.agenda, reckoning.plan.agenda, agreed)

  // What happens is just what was previewed, and nothing else stops it.
  claim match outlook_of_saving(old reckoning, place, task) {
    :possible(shown) if agreed.covers(shown) =>
      succeeds and identical(reckoning.plan.agenda, shown.after)
    else => fails
  }

  // It's saved as it was entered. If it has to move, that doesn't count as putting it off.
  claim if succeeds {
    reckoning.task(place) is some(now)
      and now.is_same_work(task)
      and now.times_put_off == task.times_put_off
  }

  placed = fitted(reckoning.plan.agenda, id else reckoning.next_id, task)
  match id {
    some(known) => reckoning.plan.put(known, placed, agreed)
    none => _ = add(edit reckoning, placed, agreed)
  }
}

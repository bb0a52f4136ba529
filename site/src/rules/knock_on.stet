// Works out what moving one task would do to the others, and changes nothing.
import ./agenda { Agenda, minutes_given }
import ./days { Day }
import ./refusals { Refusal }
import ./tasks { Id, Task }
import ./chains { has_no_circle, leads_to }

part proofs/knock_on

// `pushed` has the other tasks that would move. `late` has those that would miss a firm deadline
// because of the change, which may include the task itself.
pub data Preview { after: Agenda, pushed: List<Id>, late: List<Id> }

pub type Outlook = possible(Preview) | refused(Refusal)

pub fn preview(before: Agenda, id: Id, task: Task) -> Preview {
  proved require before.fits(), before.is_in_order(), has_no_circle(before)
  claim if succeeds { result.after.has_calendar_of(before) }
  claim if succeeds {
    result.after.fits() and result.after.is_in_order() and has_no_circle(result.after)
  }

  claim if succeeds {
    result.after.tasks.get(id) == task and only_pushed(before, result.after, id)
  }

  claim if succeeds {
    every other, was in before.tasks {
      result.pushed.has(other) == (other != id and result.after.tasks[other].day != was.day)
    }
  }

  claim if succeeds {
    every other, now in result.after.tasks {
      result.late.has(other) == is_made_late(before, other, now)
    }
  }

  claim if succeeds { pushes_are_least(before, result.after, id) }
  claim if fails Refusal(why) { is_cause(before, id, task, why) }
  claim terminates

  after = settle(before, id, task)
  ids = after.tasks.keys().sorted_by(other => after.tasks[other].day)
  Preview {
    pushed: ids.filter(
      other => other != id and before.tasks.get(other)?.day != after.tasks[other].day
    ),
    late: ids.filter(other => is_made_late(before, other, after.tasks[other])),
    after,
  }
}

// No other task is lost or added, and each is either as it was, or is later because it had to be.
pub spec fn only_pushed(before: Agenda, after: Agenda, id: Id) -> Bool {
  adds_none = every other, _ in after.tasks { other == id or before.tasks.has(other) }
  adds_none and every other, was in before.tasks {
    other == id
      or (after.tasks.get(other) is some(now)
        and (now == was
          or (now.day > was.day
            and now == was.pushed_to(now.day, before.today)
            and after.is_too_early(was))))
  }
}

// No task is pushed further than it has to be. Once all the pushes are made, its own day and each
// that it skips is before something that it waits on, or hasn't room for it.
pub spec fn pushes_are_least(before: Agenda, after: Agenda, id: Id) -> Bool {
  every other, was in before.tasks {
    every day: Day {
      if other != id and after.tasks.get(other) is some(now) and was.day <= day < now.day {
        is_blocked(after, was, day) or is_too_full(after, was, day)
      }
    }
  }
}

spec fn is_too_full(agenda: Agenda, task: Task, day: Day) -> Bool {
  given = agenda.tasks.values().sum(other => minutes_given(other, day))
  day >= agenda.today and task.status == :to_do and given + task.minutes > agenda.free.on(day)
}

spec fn is_blocked(agenda: Agenda, task: Task, day: Day) -> Bool {
  any id in task.waits_on { is_open_after(agenda, id, day) }
}

spec fn is_open_after(agenda: Agenda, id: Id, day: Day) -> Bool {
  agenda.tasks.get(id) is some(task) and task.status != :ticked and task.day > day
}

// A day's minutes are held by the tasks that end up on it, and by those that were pushed off it,
// which may not have had their turn yet.
spec fn minutes_held(before: Agenda, after: Agenda, id: Id, day: Day) -> Int {
  after.tasks.entry_list().sum(entry => held_by(before, id, entry.key, entry.value, day))
}

spec fn held_by(before: Agenda, id: Id, other: Id, now: Task, day: Day) -> Int {
  had = if other != id and before.tasks.get(other) is some(was) {
    minutes_given(was, day)
  } else {
    0
  }

  max(had, minutes_given(now, day))
}

// A move is only refused for one of these four reasons, and the one that's given is true.
pub spec fn is_cause(before: Agenda, id: Id, task: Task, why: Refusal) -> Bool {
  match why {
    :waits_on_itself => any awaited in task.waits_on { leads_to(before, id, awaited) }
    :too_early(awaited) => task.status != :ticked
      and task.waits_on.has(awaited)
      and is_open_after(before, awaited, task.day)
    :no_room(day, room) => day == task.day
      and day >= before.today
      and room == before.room_for(id, day)
      and minutes_given(task, day) > room
    :nowhere_to_go(other) => any midway: Agenda { is_stranded(before, id, task, midway, other) }
    else => false
  }
}

// Pushes that kept the rules led to `midway`, where `other` has to move and no day in a year will
// do.
spec fn is_stranded(before: Agenda, id: Id, task: Task, midway: Agenda, other: Id) -> Bool {
  midway.has_calendar_of(before)
    and midway.tasks.get(id) == task
    and only_pushed(before, midway, id)
    and pushes_are_least(before, midway, id)
    and midway.tasks.get(other) is some(waiting)
    and midway.is_too_early(waiting)
    and midway.earliest_day(other, waiting, waiting.day) is none
}

// A task that was already late needs naming again only if it moves.
fn is_made_late(before: Agenda, id: Id, now: Task) -> Bool {
  was_as_late = before.tasks.get(id) is some(was) and was.is_past_deadline() and was.day == now.day
  now.is_past_deadline() and not was_as_late
}

// Puts the task on its day, and then moves each task that's too early to the first day with room.
// A push never takes room from another task.
fn settle(before: Agenda, id: Id, task: Task) -> Agenda {
  proved require before.fits(), before.is_in_order(), has_no_circle(before)
  claim if succeeds { result.has_calendar_of(before) }
  claim if succeeds {
    result.fits() and result.is_in_order() and has_no_circle(result)
  }

  claim if succeeds {
    result.tasks.get(id) == task and only_pushed(before, result, id)
  }

  claim if succeeds { pushes_are_least(before, result, id) }
  claim if fails Refusal(why) { is_cause(before, id, task, why) }
  claim terminates

  var after = placed(before, id, task)
  while most_pressing(after) is some(next) {
    invariant after.has_calendar_of(before) and after.fits() and has_no_circle(after)
    invariant after.tasks.get(id) == task and only_pushed(before, after, id)
    invariant pushes_are_least(before, after, id) and moves_are_final(before, after, id)
    decreases unmoved(before, after)

    spec midway = after
    prove next != id and after.tasks.get(next) == before.tasks.get(next) by {
      prove leads_to(after, next, next)
    }

    waiting = after.tasks[next]
    prove if midway.earliest_day(next, waiting, waiting.day) is none {
      is_stranded(before, id, task, midway, next)
    }

    day = after.earliest_day(next, waiting, waiting.day) else fail Refusal.nowhere_to_go(next)
    push(edit after, next, day)
    proof push_keeps_only_pushed(before, id, midway, after, next, day)
    proof push_keeps_least(before, id, midway, after, next, day)
    proof push_is_final(before, id, midway, after, next, day)
  }

  after
}

fn push(edit agenda: Agenda, next: Id, day: Day) {
  proved require agenda.fits(),
    agenda.tasks.get(next) is some(task) and task.day < day and agenda.has_room(next, task, day)
  claim agenda.fits() and is_push(old agenda, agenda, next, day)
  claim every before: Agenda {
    every id: Id {
      if next != id and before.tasks.get(next) == (old agenda).tasks.get(next) {
        holds_as_much(before, id, old agenda, agenda)
          and unmoved(before, agenda) < unmoved(before, old agenda)
      }
    }
  }

  agenda.tasks[next] = agenda.tasks[next].pushed_to(day, agenda.today)
}

// The agenda with the task on its day, before anything is pushed.
fn placed(agenda: Agenda, id: Id, task: Task) -> Agenda {
  proved require agenda.fits(), agenda.is_in_order(), has_no_circle(agenda)
  claim if fails Refusal(why) { is_cause(agenda, id, task, why) }
  claim if succeeds { moves_are_final(agenda, result, id) }
  claim if succeeds {
    result.has_calendar_of(agenda) and result.fits() and has_no_circle(result)
  }

  claim if succeeds {
    result.tasks.get(id) == task and every other: Id {
      other == id or result.tasks.get(other) == agenda.tasks.get(other)
    }
  }

  chain = [id] + chains.followers(agenda, id)
  if chain.any(other => task.waits_on.has(other)) { fail Refusal.waits_on_itself }

  if agenda.is_too_early(task) and agenda.last_awaited(task) is some(awaited) {
    fail Refusal.too_early(awaited)
  }

  if not agenda.has_room(id, task, task.day) {
    fail Refusal.no_room(task.day, agenda.room_for(id, task.day))
  }

  var after = agenda
  after.tasks[id] = task
  proof chains.new_waits_make_no_circle(agenda, after, id, chain)
  prove every early: Id {
    if is_early(after, early) { chains.waits(after, early, id) }
  }

  after
}

// Of the tasks that have to be pushed, the one with the nearest deadline gets first pick of the
// room. None goes before one that it waits on, so none has to move twice.
fn most_pressing(agenda: Agenda) -> Id? {
  claim if result is some(id) {
    agenda.tasks.get(id) is some(task) and agenda.is_too_early(task)
  } else {
    agenda.is_in_order()
  }

  claim if result is some(id) and has_no_circle(agenda) { is_foremost(agenda, id) }

  early = agenda.tasks.keys().filter(id => agenda.is_too_early(agenda.tasks[id]))

  urgency = chains.urgencies(agenda, early)
  first = early.min_by(id => (urgency[id].needed_by, -urgency[id].held_up, agenda.tasks[id].day))
  prove every id: Id { early.has(id) == is_early(agenda, id) }
  prove if first is some(id) {
    every other in early { not chains.outranks(urgency[other], urgency[id]) }
  }

  first
}

// What stays true from one push to the next in `settle`.
part of knock_on

spec fn is_push(midway: Agenda, after: Agenda, next: Id, day: Day) -> Bool {
  after.has_calendar_of(midway)
    and midway.tasks.get(next) is some(waiting)
    and waiting.day < day
    and after.tasks.get(next) == waiting.pushed_to(day, midway.today)
    and every other: Id {
      other == next or after.tasks.get(other) == midway.tasks.get(other)
    }
}

spec fn holds_as_much(before: Agenda, id: Id, midway: Agenda, after: Agenda) -> Bool {
  every day: Day {
    minutes_held(before, after, id, day) >= minutes_held(before, midway, id, day)
  }
}

spec fn unmoved(before: Agenda, after: Agenda) -> Int {
  after.tasks.entry_list().count(entry => before.tasks.get(entry.key)?.day == entry.value.day)
}

spec fn is_early(agenda: Agenda, id: Id) -> Bool {
  agenda.tasks.get(id) is some(task)
    and task.status != :ticked
    and is_blocked(agenda, task, task.day)
}

// No task that has yet to move leads to one that has moved.
spec fn moves_are_final(before: Agenda, after: Agenda, id: Id) -> Bool {
  every early: Id {
    every later: Id {
      if is_early(after, early) and leads_to(after, early, later) {
        later != id and after.tasks.get(later) == before.tasks.get(later)
      }
    }
  }
}

spec fn is_foremost(agenda: Agenda, id: Id) -> Bool {
  is_early(agenda, id) and every other: Id {
    if other != id and is_early(agenda, other) { not leads_to(agenda, other, id) }
  }
}

proof fn push_keeps_only_pushed(
  before: Agenda,
  id: Id,
  midway: Agenda,
  after: Agenda,
  next: Id,
  day: Day,
) {
  require is_push(midway, after, next, day), is_early(midway, next), midway.has_calendar_of(before)
  require only_pushed(before, midway, id), midway.tasks.get(next) == before.tasks.get(next)
  claim only_pushed(before, after, id)
}

proof fn push_keeps_least(
  before: Agenda,
  id: Id,
  midway: Agenda,
  after: Agenda,
  next: Id,
  day: Day,
) {
  require is_push(midway, after, next, day),
    midway.has_calendar_of(before),
    holds_as_much(before, id, midway, after)
  require midway.tasks.get(next) is some(waiting)
    and waiting.status != :ticked
    and midway.earliest_day(next, waiting, waiting.day) == day
  require pushes_are_least(before, midway, id), midway.tasks.get(next) == before.tasks.get(next)
  claim pushes_are_least(before, after, id)

  prove every _, was in before.tasks {
    every skipped: Day {
      if is_blocked(midway, was, skipped) { is_blocked(after, was, skipped) }
    }
  }

  prove every skipped: Day {
    minutes_held(before, midway, id, skipped)
      >= midway.tasks.values().sum(task => minutes_given(task, skipped))
  }
}

proof fn push_is_final(before: Agenda, id: Id, midway: Agenda, after: Agenda, next: Id, day: Day) {
  require is_push(midway, after, next, day), is_foremost(midway, next), has_no_circle(midway)
  require moves_are_final(before, midway, id), not is_blocked(midway, midway.tasks[next], day)
  claim moves_are_final(before, after, id) and has_no_circle(after)

  chains.old_waits_make_no_new_chain(midway, after)
  prove every early: Id {
    if is_early(after, early) {
      chains.waits(midway, early, next) or (early != next and is_early(midway, early))
    }
  }

  prove every early: Id {
    every later: Id {
      if chains.waits(midway, early, next) and leads_to(midway, early, later) {
        later != next and leads_to(midway, next, later)
      }
    }
  }
}

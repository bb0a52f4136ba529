// What stays true from one day to the next in `put_all_back`.
part of sharing

// The days before `reached` have been shared out, and none of them suited a task that's still
// lifted.
pub spec fn is_midway(
  before: Agenda,
  settled: Agenda,
  lifted: Map<Id, Task>,
  reached: Int,
) -> Bool {
  has_settled(before, settled)
    and every other: Id { lifted.has(other) == is_lifted(before, settled, other) }
    and every other, was in lifted { before.tasks.get(other) == was }
    and every _, now in settled.tasks { now.status == :ticked or not awaits_any(now, lifted) }
    and every _, was in lifted {
      every day: Day {
        if was.day <= day < reached { is_passed_over(settled, lifted, was, day) }
      }
    }
}

spec fn is_passed_over(settled: Agenda, lifted: Map<Id, Task>, task: Task, day: Day) -> Bool {
  awaits_any(task, lifted) or is_blocked(settled, task, day) or is_too_full(settled, task, day)
}

// Some lifted tasks have gone back on `day`, each after all that it waits on.
spec fn is_filling(
  start: Agenda,
  were_lifted: Map<Id, Task>,
  settled: Agenda,
  lifted: Map<Id, Task>,
  day: Day,
) -> Bool {
  settled.has_calendar_of(start)
    and settled.fits()
    and frees_nothing(start, settled)
    and every id: Id {
      if were_lifted.get(id) is some(was) and not lifted.has(id) {
        was.day <= day
          and settled.tasks.get(id) == on_day(was, day, start.today)
          and not awaits_any(was, lifted)
          and not is_blocked(start, was, day)
      } else {
        lifted.get(id) == were_lifted.get(id) and settled.tasks.get(id) == start.tasks.get(id)
      }
    }
}

spec fn frees_nothing(start: Agenda, settled: Agenda) -> Bool {
  every day: Day { given_on(settled, day) >= given_on(start, day) }
}

// Any open tasks can be lifted out together, if all that waits on them is lifted too.
pub proof fn lifting_many_begins(unpushed: Agenda, settled: Agenda, lifted: Map<Id, Task>) {
  require unpushed.is_in_order(), settled.has_calendar_of(unpushed), settled.fits()
  require every id, was in lifted { unpushed.tasks.get(id) == was and was.status != :ticked }
  require every id: Id {
    if lifted.has(id) {
      not settled.tasks.has(id)
    } else {
      settled.tasks.get(id) == unpushed.tasks.get(id)
    }
  }

  require every _, kept in settled.tasks { kept.status == :ticked or not awaits_any(kept, lifted) }
  claim is_midway(unpushed, settled, lifted, Int.min_value())
}

proof fn filling_moves_on(
  before: Agenda,
  start: Agenda,
  were_lifted: Map<Id, Task>,
  settled: Agenda,
  lifted: Map<Id, Task>,
  day: Day,
) {
  require is_midway(before, start, were_lifted, day)
  require is_filling(start, were_lifted, settled, lifted, day)
  require every _, was in lifted { was.day > day or is_passed_over(settled, lifted, was, day) }
  claim is_midway(before, settled, lifted, day + 1)

  prove every _, was in before.tasks {
    every skipped: Day {
      if is_blocked(start, was, skipped) { is_blocked(settled, was, skipped) }
    }
  }

  prove every _, was in before.tasks {
    every skipped: Day {
      if is_too_full(start, was, skipped) { is_too_full(settled, was, skipped) }
    }
  }

  prove every _, was in were_lifted {
    every skipped: Day {
      if was.day <= skipped < day { is_passed_over(settled, lifted, was, skipped) }
    }
  }

  prove settled.is_in_order()
  prove pushes_are_least(before, settled, none)
}

proof fn a_year_strands(
  before: Agenda,
  settled: Agenda,
  lifted: Map<Id, Task>,
  reached: Int,
  next: Id,
) {
  require is_midway(before, settled, lifted, reached)
  require lifted.has(next), not awaits_any(lifted[next], lifted)

  spec was = lifted[next]
  spec ready = settled.ready_from(was, was.day)

  require reached >= ready

  claim if Day.of(reached) is none or reached >= ready + 365 { is_stranded(before, settled, next) }

  prove every day: Day {
    if ready <= day { not is_blocked(settled, was, day) }
  }
}

proof fn none_is_left(before: Agenda, settled: Agenda, lifted: Map<Id, Task>, reached: Int) {
  require has_no_circle(before), is_midway(before, settled, lifted, reached)
  require every _, was in lifted { awaits_any(was, lifted) }
  claim every other: Id { settled.tasks.has(other) == before.tasks.has(other) }

  prove every other, was in lifted {
    any awaited in was.waits_on {
      lifted.keys().has(awaited) and chains.waits(before, other, awaited)
    }
  }

  chains.one_waits_on_no_other(before, lifted.keys())
}

proof fn pushes_make_no_circle(before: Agenda, after: Agenda) {
  require has_no_circle(before), has_settled(before, after)
  claim has_no_circle(after)

  chains.old_waits_make_no_new_chain(before, after)
}

spec fn has_tasks_of(agenda: Agenda, other: Agenda) -> Bool {
  every id: Id { agenda.tasks.get(id) == other.tasks.get(id) }
    and every day: Day { given_on(agenda, day) == given_on(other, day) }
}

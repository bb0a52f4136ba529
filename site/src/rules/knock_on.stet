// Works out what moving one task would do to the others, and changes nothing.
import ./agenda { Agenda }
import ./refusals { Refusal }
import ./tasks { Id, Task }
import ./chains { has_no_circle, leads_to }

// `pushed` has the other tasks that would move. `late` has those that would miss a firm deadline
// because of the change, which may include the task itself.
pub data Preview { after: Agenda, pushed: List<Id>, late: List<Id> }

pub type Outlook = possible(Preview) | refused(Refusal)

pub fn preview(before: Agenda, id: Id, task: Task) -> Preview {
  proved require before.fits(), before.is_in_order(), has_no_circle(before)
  claim if succeeds { result.after.has_calendar_of(before) }
  claim if succeeds {
    result.after.fits() and result.after.is_in_order() and has_no_circle(result.after)
  }

  claim if succeeds {
    result.after.tasks.get(id) == task and only_pushed(before, result.after, id)
  }

  claim if succeeds {
    every other, was in before.tasks {
      result.pushed.has(other) == (other != id and result.after.tasks[other].day != was.day)
    }
  }

  claim if succeeds {
    every other, now in result.after.tasks {
      result.late.has(other) == is_made_late(before, other, now)
    }
  }

  after = settle(before, id, task)
  ids = after.tasks.keys().sorted_by(other => after.tasks[other].day)
  Preview {
    pushed: ids.filter(
      other => other != id and before.tasks.get(other)?.day != after.tasks[other].day
    ),
    late: ids.filter(other => is_made_late(before, other, after.tasks[other])),
    after,
  }
}

// No other task is lost or added, and each is either as it was, or is later because it had to be.
pub spec fn only_pushed(before: Agenda, after: Agenda, id: Id) -> Bool {
  adds_none = every other, _ in after.tasks { other == id or before.tasks.has(other) }
  adds_none and every other, was in before.tasks {
    other == id
      or (after.tasks.get(other) is some(now)
        and (now == was
          or (now.day > was.day
            and now == was.pushed_to(now.day, before.today)
            and after.is_too_early(was))))
  }
}

// A task that was already late needs naming again only if it moves.
fn is_made_late(before: Agenda, id: Id, now: Task) -> Bool {
  was_as_late = before.tasks.get(id) is some(was) and was.is_past_deadline() and was.day == now.day
  now.is_past_deadline() and not was_as_late
}

// Puts the task on its day, and then moves each task that's too early to the first day with room.
// A push never takes room from another task.
fn settle(before: Agenda, id: Id, task: Task) -> Agenda {
  proved require before.fits(), before.is_in_order(), has_no_circle(before)
  claim if succeeds { result.has_calendar_of(before) }
  claim if succeeds {
    result.fits() and result.is_in_order() and has_no_circle(result)
  }

  claim if succeeds {
    result.tasks.get(id) == task and only_pushed(before, result, id)
  }

  var after = placed(before, id, task)
  spec start = after
  while most_pressing(after) is some(next) {
    invariant chains.adds_no_wait(start, after)

    if next == id { fail Refusal.waits_on_itself }
    waiting = after.tasks[next]
    day = after.earliest_day(next, waiting, waiting.day) else fail Refusal.nowhere_to_go(next)
    after.tasks[next] = waiting.pushed_to(day, after.today)
  }

  proof chains.old_waits_make_no_new_chain(start, after)
  after
}

// The agenda with the task on its day, before anything is pushed.
fn placed(agenda: Agenda, id: Id, task: Task) -> Agenda {
  proved require agenda.fits(), has_no_circle(agenda)
  claim if succeeds {
    result.has_calendar_of(agenda) and result.fits() and has_no_circle(result)
  }

  claim if succeeds {
    result.tasks.get(id) == task and every other: Id {
      other == id or result.tasks.get(other) == agenda.tasks.get(other)
    }
  }

  chain = [id] + chains.followers(agenda, id)
  if chain.any(other => task.waits_on.has(other)) { fail Refusal.waits_on_itself }

  if agenda.is_too_early(task) and agenda.last_awaited(task) is some(awaited) {
    fail Refusal.too_early(awaited)
  }

  if not agenda.has_room(id, task, task.day) {
    fail Refusal.no_room(task.day, agenda.room_for(id, task.day))
  }

  var after = agenda
  after.tasks[id] = task
  proof chains.new_waits_make_no_circle(agenda, after, id, chain)
  after
}

// Of the tasks that have to be pushed, the one with the nearest deadline gets first pick of the
// room. None goes before one that it waits on, so none has to move twice.
fn most_pressing(agenda: Agenda) -> Id? {
  claim if result is some(id) {
    agenda.tasks.get(id) is some(task) and agenda.is_too_early(task)
  } else {
    agenda.is_in_order()
  }

  early = agenda.tasks.keys().filter(id => agenda.is_too_early(agenda.tasks[id]))

  urgency = chains.urgencies(agenda, early)
  early.min_by(id => (urgency[id].needed_by, -urgency[id].held_up, agenda.tasks[id].day))
}

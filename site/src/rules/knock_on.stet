// Works out what moving one task would do to the others, and changes nothing. The tasks that wait
// on it, directly or through others, are its *followers*, and only they can be pushed. Where each
// of them goes is decided in sharing.stet, which also explains "lifted" and "settled".
import ./agenda { Agenda, minutes_given }
import ./chains { has_no_circle, leads_to }
import ./days { Day }
import ./previews { Preview, is_made_late }
import ./pushes { given_on, is_blocked, is_open_after, is_too_full, keeps_all, pushes_are_least }
import ./refusals { Refusal }
import ./sharing
import ./tasks { Id, Task }

part proofs/knock_on

pub fn preview(before: Agenda, id: Id, task: Task) -> Preview {
  proved require before.fits(), before.is_in_order(), has_no_circle(before)
  claim if succeeds { result.after.has_calendar_of(before) }
  claim if succeeds {
    result.after.fits() and result.after.is_in_order() and has_no_circle(result.after)
  }

  claim if succeeds {
    result.after.tasks.get(id) == task and only_pushed(before, result.after, id)
  }

  claim if succeeds {
    every other, was in before.tasks {
      result.pushed.has(other) == (other != id and result.after.tasks[other].day != was.day)
    }
  }

  claim if succeeds {
    every other, now in result.after.tasks {
      result.late.has(other) == is_made_late(before, other, now)
    }
  }

  claim if succeeds { pushes_are_least(before, result.after, id) }
  claim if keeps_its_place(before, id, task) {
    if succeeds { pushes.moves_no_other(before, result.after, id) } else { not before.is_open(id) }
  }

  claim if fails Refusal(why) { is_cause(before, id, task, why) }
  claim terminates

  previews.compared(before, id, settle(before, id, task))
}

// No other task is lost or added. Each is as it was, or else it waits on the moved task, and is
// later because it would be too early or no longer fits its day.
pub spec fn only_pushed(before: Agenda, after: Agenda, id: Id) -> Bool {
  adds_none = every other, _ in after.tasks { other == id or before.tasks.has(other) }
  adds_none and every other, was in before.tasks {
    other == id
      or (after.tasks.get(other) is some(now)
        and (now == was
          or (now.day > was.day
            and now == was.pushed_to(now.day, before.today)
            and was.status != :ticked
            and leads_to(before, id, other)
            and (is_blocked(after, was, was.day) or is_too_full(after, was, was.day)))))
  }
}

// The task is at most ticked off, and asks for nothing that it didn't have.
pub spec fn keeps_its_place(before: Agenda, id: Id, task: Task) -> Bool {
  before.tasks.get(id) is some(was)
    and (task.status == was.status or (was.status == :to_do and task.status == :ticked))
    and (task.day, task.minutes, task.deadline) == (was.day, was.minutes, was.deadline)
    and task.waits_on == was.waits_on
}

// A move is only refused for one of these four reasons, and the one that's given is true.
pub spec fn is_cause(before: Agenda, id: Id, task: Task, why: Refusal) -> Bool {
  match why {
    :waits_on_itself => any awaited in task.waits_on { leads_to(before, id, awaited) }
    :too_early(awaited) => task.status != :ticked
      and task.waits_on.has(awaited)
      and is_open_after(before, awaited, task.day)
    :no_room(day, room) => day == task.day
      and day >= before.today
      and room == before.room_for(id, day)
      and minutes_given(task, day) > room
    :nowhere_to_go(other) => before.with_task(id, task) returns _ and any midway: Agenda {
      sharing.is_stranded(before.with_task(id, task), midway, other)
        and midway.tasks.get(id) == task
        and touches_only_followers(before, id, midway)
    }
    else => false
  }
}

spec fn touches_only_followers(before: Agenda, id: Id, midway: Agenda) -> Bool {
  every other, was in before.tasks {
    if other != id and midway.tasks.get(other) != was {
      was.status != :ticked and leads_to(before, id, other)
    }
  }
}

// Puts the task on its day. If that breaks a rule, its followers are lifted out of the plan, and
// put back.
fn settle(before: Agenda, id: Id, task: Task) -> Agenda {
  proved require before.fits(), before.is_in_order(), has_no_circle(before)
  claim if succeeds { result.has_calendar_of(before) }
  claim if succeeds {
    result.fits() and result.is_in_order() and has_no_circle(result)
  }

  claim if succeeds {
    result.tasks.get(id) == task and only_pushed(before, result, id)
  }

  claim if succeeds { pushes_are_least(before, result, id) }
  claim if keeps_its_place(before, id, task) {
    if succeeds { pushes.moves_no_other(before, result, id) } else { not before.is_open(id) }
  }

  claim if fails Refusal(why) { is_cause(before, id, task, why) }
  claim terminates
  claim never panics

  unpushed = placed(before, id, task)
  if not needs_pushes(unpushed) { return unpushed }

  lifted = sharing.by_urgency(before, chains.followers(before, id))
  settled = without_followers(before, id, task)
  proof lifting_begins(before, id, task, settled, lifted)
  prove every midway: Agenda {
    if keeps_all(settled, midway) {
      midway.tasks.get(id) == task and touches_only_followers(before, id, midway)
    }
  }

  spec start = settled
  after = sharing.put_all_back(unpushed, settled, lifted)
  proof pushing_ends(before, id, task, unpushed, start, after)
  after
}

// The agenda with the task on its day, before anything is pushed.
fn placed(agenda: Agenda, id: Id, task: Task) -> Agenda {
  proved require agenda.fits(), agenda.is_in_order(), has_no_circle(agenda)
  claim if keeps_its_place(agenda, id, task) {
    if succeeds { result.fits() and result.is_in_order() } else { not agenda.is_open(id) }
  }

  claim if fails Refusal(why) { is_cause(agenda, id, task, why) }
  claim if succeeds { result.has_calendar_of(agenda) and has_no_circle(result) }
  claim if succeeds {
    not agenda.is_too_early(task) and agenda.has_room(id, task, task.day)
  }

  claim if succeeds {
    every awaited in task.waits_on { not leads_to(agenda, id, awaited) }
  }

  claim if succeeds {
    agenda.with_task(id, task) returns _ and identical(result, agenda.with_task(id, task))
  }

  claim if succeeds {
    result.tasks.get(id) == task and every other: Id {
      other == id or result.tasks.get(other) == agenda.tasks.get(other)
    }
  }

  chain = chains.chain_from(agenda, id)
  if chain.any(other => task.waits_on.has(other)) { fail Refusal.waits_on_itself }

  if agenda.is_too_early(task) and agenda.last_awaited(task) is some(awaited) {
    fail Refusal.too_early(awaited)
  }

  if not agenda.has_room(id, task, task.day) {
    fail Refusal.no_room(task.day, agenda.room_for(id, task.day))
  }

  after = agenda.with_task(id, task)
  proof chains.new_waits_make_no_circle(agenda, after, id, chain)
  after
}

fn needs_pushes(agenda: Agenda) -> Bool {
  claim result == not (agenda.fits() and agenda.is_in_order())

  agenda.overfull_day() is not none or agenda.tasks.any((_, task) => agenda.is_too_early(task))
}

fn without_followers(before: Agenda, id: Id, task: Task) -> Agenda {
  proved require before.fits(), before.has_room(id, task, task.day)
  claim is_cleared_for(before, id, task, result)

  chain = chains.chain_from(before, id)
  var rest = before
  rest.tasks.retain((other, _) => not chain.has(other))
  prove every day: Day { given_on(rest, day) <= given_on(before, day) }
  prove given_on(rest, task.day) == before.free.on(task.day) - before.room_for(id, task.day)
  rest.tasks[id] = task
  rest
}

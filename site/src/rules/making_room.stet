// Works out what moving one task would do if those that can wait gave way, and changes nothing.
// The move is made without them, and they're then put back around it (see sharing.stet).
import ./agenda { Agenda }
import ./chains { has_no_circle, leads_to }
import ./days { Day }
import ./knock_on
import ./previews { Preview }
import ./pushes
import ./refusals { Refusal }
import ./sharing
import ./tasks { Id, Task }

part proofs/making_room

// Neither the task nor any open one that waits on it has a deadline, or was chosen for today.
pub spec fn can_wait(agenda: Agenda, id: Id) -> Bool {
  agenda.tasks.get(id) is some(task)
    and task.status != :ticked
    and every other, later in agenda.tasks {
      if leads_to(agenda, id, other) { later.deadline is none and not later.is_promised }
    }
}

pub fn preview(before: Agenda, id: Id, task: Task) -> Preview {
  proved require before.fits(), before.is_in_order(), has_no_circle(before)
  claim if succeeds { result.after.has_calendar_of(before) }
  claim if succeeds {
    result.after.fits() and result.after.is_in_order() and has_no_circle(result.after)
  }

  claim if succeeds {
    result.after.tasks.get(id) == task and only_gave_way(before, result.after, id)
  }

  claim if succeeds { pushes.pushes_are_least(before, result.after, id) }

  // Those that can't wait go just where they would if the others weren't in the plan.
  claim if succeeds {
    knock_on.preview(firm_part(before, id, task), id, task) returns alone
      and pushes.keeps_all(alone.after, result.after)
  }

  // Nothing moves unlisted, or is made late unnamed.
  claim if succeeds {
    every other, was in before.tasks {
      result.pushed.has(other) == (other != id and result.after.tasks[other].day != was.day)
    }
  }

  claim if succeeds {
    every other, now in result.after.tasks {
      result.late.has(other) == previews.is_made_late(before, other, now)
    }
  }

  claim if succeeds {
    every other: Id {
      result.giving_way.has(other) == (result.pushed.has(other) and not leads_to(before, id, other))
    }
  }

  claim if fails Refusal(why) { is_cause(before, id, task, why) }
  claim terminates

  chain = chains.chain_from(before, id)
  if chain.any(other => task.waits_on.has(other)) { fail Refusal.waits_on_itself }

  firm = firm_part(before, id, task)
  proof chains.old_waits_make_no_new_chain(before, firm)
  settled = knock_on.preview(firm, id, task).after
  lifted = in_turn(before, before.tasks.keys().filter(other => not firm.tasks.has(other)))
  proof firm_part_stands_alone(before, id, task, firm)
  proof lifting_resumes(before, id, task, firm, settled, lifted)

  unpushed = before.with_task(id, task)
  proof chains.new_waits_make_no_circle(before, unpushed, id, chain)
  after = sharing.put_all_back(unpushed, settled, lifted)
  proof giving_way_ends(before, id, task, firm, settled, after)

  var shown = previews.compared(before, id, after)
  shown.giving_way = shown.pushed.filter(other => not chain.has(other))
  shown
}

// No other task is lost or added. Each is as it was, or else it can wait or waits on the moved
// task, and is later because it would be too early or no longer fits its day.
pub spec fn only_gave_way(before: Agenda, after: Agenda, id: Id) -> Bool {
  adds_none = every other, _ in after.tasks { other == id or before.tasks.has(other) }
  adds_none and every other, was in before.tasks {
    other == id
      or (after.tasks.get(other) is some(now)
        and (now == was
          or (now.day > was.day
            and now == was.pushed_to(now.day, before.today)
            and was.status != :ticked
            and (can_wait(before, other) or leads_to(before, id, other))
            and (pushes.is_blocked(after, was, was.day)
              or pushes.is_too_full(after, was, was.day)))))
  }
}

// Either the move would be refused even without the tasks that can wait, or some task finds no
// room in a year.
pub spec fn is_cause(before: Agenda, id: Id, task: Task, why: Refusal) -> Bool {
  knock_on.is_cause(firm_part(before, id, task), id, task, why) or match why {
    :waits_on_itself => knock_on.is_cause(before, id, task, why)
    :nowhere_to_go(other) => before.with_task(id, task) returns _ and any midway: Agenda {
      sharing.is_stranded(before.with_task(id, task), midway, other)
        and midway.tasks.get(id) == task
    }
    else => false
  }
}

// The agenda without the tasks that can wait. It always keeps the one that room is being made for,
// and all that it waits on.
pub fn firm_part(agenda: Agenda, id: Id, task: Task) -> Agenda {
  claim is_firm_part(agenda, id, task, result)
  claim every day: Day { pushes.given_on(result, day) <= pushes.given_on(agenda, day) }

  pressing = agenda.tasks.keys()
    .filter(other => agenda.tasks[other].deadline is not none or agenda.tasks[other].is_promised)

  ends = Set.of(pressing + task.waits_on + [id])
  prove every end: Id {
    ends.has(end)
      == ((agenda.tasks.get(end) is some(last) and (last.deadline is not none or last.is_promised))
        or task.waits_on.has(end)
        or end == id)
  }

  needed = chains.leading_to(agenda, ends)
  var firm = agenda
  firm.tasks.retain((other, kept) => not kept.is_open() or needed.has(other))
  firm
}

spec fn is_firm_part(agenda: Agenda, id: Id, task: Task, firm: Agenda) -> Bool {
  firm.has_calendar_of(agenda) and every other: Id {
    is_awaited = leads_to(agenda, other, id)
      or any awaited in task.waits_on { leads_to(agenda, other, awaited) }
    if can_wait(agenda, other) and not is_awaited {
      not firm.tasks.has(other)
    } else {
      firm.tasks.get(other) == agenda.tasks.get(other)
    }
  }
}

// The earliest day comes first. Within a day it's the most often put off and then the longest,
// though none comes before one that it waits on. A delegated task needs no room, so it goes ahead.
fn in_turn(agenda: Agenda, ids: [Id]) -> Map<Id, Task> {
  proved require has_no_circle(agenda), every id in ids { agenda.is_open(id) }
  claim every id: Id { result.has(id) == ids.has(id) }
  claim every id, task in result { agenda.tasks.get(id) == task }
  claim terminates
  claim never panics

  var left = ids.sorted_by(id => {
    task = agenda.tasks[id]
    (task.day, task.status == :to_do, -task.times_put_off, -task.minutes, id)
  })

  var turns = Map<Id, Task>()
  while left.find_where(id => not agenda.tasks[id].waits_on.any(other => left.has(other)))
      is some(at) {
    invariant every other: Id { ids.has(other) == (turns.has(other) or left.has(other)) }

    id = left.remove(at)
    turns[id] = agenda.tasks[id]
  }

  proof chains.one_waits_on_no_other(agenda, left)
  turns
}

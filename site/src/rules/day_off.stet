// Works out what taking a day off would do to the tasks, and changes nothing.
import ./agenda { Agenda }
import ./chains { has_no_circle, leads_to }
import ./days { Day }
import ./previews { Preview }
import ./pushes
import ./refusals { Refusal }
import ./sharing
import ./tasks { Id }

part proofs/day_off

// The person's own tasks on that day are lifted out with their followers, and put back like any
// that are pushed (see sharing.stet).
pub fn preview(before: Agenda, day: Day) -> Preview {
  proved require before.fits(), before.is_in_order(), has_no_circle(before)
  claim if succeeds { day > before.today and is_off(before, result.after, day) }
  claim if succeeds {
    result.after.fits() and result.after.is_in_order() and has_no_circle(result.after)
  }

  claim if succeeds { only_cleared(before, result.after, day) }
  claim if succeeds { delegated_stay(before, result.after) }
  claim if succeeds { pushes.pushes_are_least(before, result.after, none) }

  // Nothing moves unlisted, or is made late unnamed.
  claim if succeeds {
    every id, was in before.tasks {
      result.pushed.has(id) == (result.after.tasks[id].day != was.day)
    }
  }

  claim if succeeds {
    every id, now in result.after.tasks {
      result.late.has(id) == previews.is_made_late(before, id, now)
    }
  }

  claim if fails Refusal(why) { is_cause(before, day, why) }
  claim terminates

  if day <= before.today { fail Refusal.too_soon }

  // A ticked task stays where it is, and keeps its minutes.
  for id, task in before.tasks {
    if task.day == day and not task.is_open() { fail Refusal.ticked_off(id) }
  }

  unpushed = without_time(before, day)
  moving = depending_on(before, day)
  var settled = unpushed
  settled.tasks.retain((id, _) => not moving.has(id))
  prove every other: Day {
    pushes.given_on(settled, other) <= pushes.given_on(before, other)
  }

  prove every _, task in settled.tasks { agenda.minutes_given(task, day) == 0 }
  prove pushes.given_on(settled, day) == 0

  lifted = sharing.by_urgency(before, moving)
  proof chains.old_waits_make_no_new_chain(before, unpushed)
  proof sharing.lifting_many_begins(unpushed, settled, lifted)
  after = sharing.put_all_back(unpushed, settled, lifted)
  prove only_cleared(before, after, day)
  proof delegated_ones_only_follow(before, after, day)
  previews.compared(before, none, after)
}

fn depending_on(agenda: Agenda, day: Day) -> List<Id> {
  proved require has_no_circle(agenda)
  claim every id: Id {
    result.has(id) == (agenda.tasks.has(id) and depends_on(agenda, day, id))
  }

  // They're all open, and none is left behind by one that it waits on.
  claim every id in result { agenda.is_open(id) }
  claim every id, task in agenda.tasks {
    if task.day == day and task.status == :to_do { result.has(id) }
  }

  claim every id, task in agenda.tasks {
    every awaited in task.waits_on {
      if task.status != :ticked and result.has(awaited) { result.has(id) }
    }
  }

  own = agenda.tasks.keys()
    .filter(id => agenda.tasks[id].day == day and agenda.tasks[id].status == :to_do)

  proof chains.chains_hold_their_waiters(agenda)
  chains.chains_from(agenda, own)
}

fn without_time(take agenda: Agenda, day: Day) -> Agenda {
  agenda.free.set(day, 0)
  agenda
}

// The day has no free minutes. Every other day has what it had, and so does the usual week.
pub spec fn is_off(before: Agenda, after: Agenda, day: Day) -> Bool {
  after.today == before.today and after.free.usual == before.free.usual and every other: Day {
    after.free.on(other) == if other == day { 0 } else { before.free.on(other) }
  }
}

// The task is the person's own work on that day, or waits on some, directly or through others.
spec fn depends_on(agenda: Agenda, day: Day, id: Id) -> Bool {
  any first, own in agenda.tasks {
    own.day == day and own.status == :to_do and leads_to(agenda, first, id)
  }
}

// No task is lost or added. Each is as it was, or else it depends on the day, and has been pushed.
pub spec fn only_cleared(before: Agenda, after: Agenda, day: Day) -> Bool {
  adds_none = every id, _ in after.tasks { before.tasks.has(id) }
  adds_none and every id, was in before.tasks {
    after.tasks.get(id) is some(now)
      and (now == was
        or (now.day > was.day
          and now == was.pushed_to(now.day, before.today)
          and was.status != :ticked
          and depends_on(before, day, id)))
  }
}

// A delegated task only moves if one that it waits on does.
pub spec fn delegated_stay(before: Agenda, after: Agenda) -> Bool {
  every id, was in before.tasks {
    if was.status is :delegated(_) and after.tasks.get(id) != was {
      any awaited in was.waits_on { after.tasks.get(awaited) != before.tasks.get(awaited) }
    }
  }
}

// A day off is only refused for one of these three reasons, and the one that's given is true.
pub spec fn is_cause(before: Agenda, day: Day, why: Refusal) -> Bool {
  match why {
    :too_soon => day <= before.today
    :ticked_off(id) =>
      before.tasks.get(id) is some(task) and task.day == day and task.status == :ticked
    :nowhere_to_go(id) => depends_on(before, day, id)
      and any midway: Agenda { sharing.is_stranded(without_time(before, day), midway, id) }
    else => false
  }
}

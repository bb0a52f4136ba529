// All that the page knows: the plan, and what was decided in today's review.
import json { Json }
import unicode
import ./agenda { Agenda }
import ./chains
import ./consent { Consent }
import ./days { Day }
import ./decisions { Decision, Verdict }
import ./knock_on
import ./making_room
import ./plan { Plan }
import ./previews { Outlook, Preview }
import ./pushes
import ./refusals { Refusal }
import ./tasks { Id, Minutes, Task }

pub data Entry { title: Text, minutes: Minutes, verdict: Verdict }

// `next_id` is the id that the next new task will get. Change it only by way of ids.stet.
pub data Reckoning {
  plan: Plan,
  next_id: Id = 0,
  log: Map<Id, Entry> = Map(),
  is_example: Bool = false,
}

Entry is Json
Reckoning is Json

pub fn Reckoning.today(self) -> Day { @plan.agenda.today }

pub fn Reckoning.task(self, id: Id) -> Task? { copy @plan.agenda.tasks.get(id) }

// What a decision would do, without making it.
pub fn Reckoning.outlook(self, id: Id, decision: Decision) -> Outlook {
  claim never panics
  claim if result is :refused(why) {
    match @task(id) {
      some(task) => is_cause(@plan.agenda, id, task, decision, why)
      none => why == :gone
    }
  }

  task = @task(id) else return :refused(:gone)
  outcome = decisions.decided(task, decision, @today()) catch why { return :refused(why) }
  if outcome is some(changed) {
    shown = (if decision.makes_room() {
      making_room.preview(@plan.agenda, id, changed)
    } else {
      knock_on.preview(@plan.agenda, id, changed)
    }) catch why {
      return :refused(why)
    }

    return :possible(shown)
  }

  var after = @plan.agenda
  after.tasks.swap_remove(id)
  :possible(Preview { after, pushed: [], late: [] })
}

// A decision is only refused if it can't be made of that task, or if the move would break a rule.
spec fn is_cause(agenda: Agenda, id: Id, task: Task, decision: Decision, why: Refusal) -> Bool {
  match (decision, why) {
    (:defer(day) | :defer_making_room(day), :too_soon) => day <= agenda.today
    (_, :stuck) => lacks_reason(task, decision, agenda.today)
    (:delegate(_, back), :too_soon) => back < agenda.today
    (:delegate(person, _), :left_blank) => unicode.trim(person).is_blank()
    else => decisions.decided(task, decision, agenda.today) returns some(moved)
      and if decision.makes_room() {
        making_room.is_cause(agenda, id, moved, why)
      } else {
        knock_on.is_cause(agenda, id, moved, why)
      }
  }
}

spec fn puts_off(task: Task, decision: Decision, today: Day) -> Bool {
  is_delegated = task.status is :delegated(_)
  match decision {
    :defer(day) | :defer_making_room(day) =>
      day > task.day or task.is_overdue(today) or is_delegated
    :delegate(_, back) => is_delegated and (back > task.day or task.is_overdue(today))
    :do_today | :do_making_room | :drop | :finish => false
  }
}

spec fn lacks_reason(task: Task, decision: Decision, today: Day) -> Bool {
  not task.is_reconsidered
    and ((task.times_put_off >= 3 and puts_off(task, decision, today))
      or (task.times_put_off >= 4
        and decision is :do_today | :do_making_room
        and (task.is_overdue(today) or task.status is :delegated(_))))
}

// The plan may have changed since `agreed` was given, so it's checked against the plan as it is
// now.
pub fn Reckoning.decide(edit self, id: Id, decision: Decision, agreed: Consent = Consent()) {
  claim never panics
  claim if fails { identical(self, old self) }

  // What happens is just what was previewed, and nothing else stops a decision.
  claim match (old self).outlook(id, decision) {
    :possible(shown) => if agreed.covers(shown) {
      succeeds and identical(@plan.agenda, shown.after)
    } else {
      fails
    }
    :refused(_) => fails
  }

  // The task goes where the person said, and is no longer overdue.
  claim if succeeds {
    match @task(id) {
      some(now) => is_as_decided(now, decision, @today()) and not now.is_overdue(@today())
      none => decision is :drop | :finish
    }
  }

  // Work that was planned for today and is done stays on the list, so its minutes stay spent. Any
  // other task that's done leaves the plan.
  claim if decision == :finish and (old self).task(id) is some(was) and was.status != :ticked {
    is_planned = was.status == :to_do and was.day == @today() and was.missed_day is none
    if is_planned { @task(id) == Task { ..was, status: :ticked } } else { @task(id) is none }
  }

  // The page shows no preview of that, so it can't touch another task.
  claim if decision == :finish {
    pushes.moves_no_other((old self).plan.agenda, @plan.agenda, id)
  }

  // It's still the same task, so room and order aren't won by shortening it or forgetting a wait.
  claim if (old self).task(id) is some(was) and @task(id) is some(now) { now.is_same_work(was) }

  // Nor are they won by changing the calendar, or by doing more to another task than pushing it.
  claim @plan.agenda.has_calendar_of((old self).plan.agenda) and @next_id == old @next_id
  claim if decision is :do_making_room | :defer_making_room(_) {
    making_room.only_gave_way((old self).plan.agenda, @plan.agenda, id)
  } else {
    knock_on.only_pushed((old self).plan.agenda, @plan.agenda, id)
  }

  // Saving one deadline never touches an unrelated one, or work that's done or was chosen for
  // today.
  claim every other, was in (old self).plan.agenda.tasks {
    if was.deadline is not none or was.is_promised or was.status == :ticked {
      @task(other) == was or chains.leads_to((old self).plan.agenda, id, other)
    }
  }

  // Without a fresh reason, no task is put off a fourth time, or chosen for today once it has been.
  claim if (old self).task(id) is some(was) and lacks_reason(was, decision, @today()) { fails }

  // Nor does any decision, about any task, make it the person's planned work some other way.
  claim every other, was in (old self).plan.agenda.tasks {
    if was.is_overdue(@today()) and was.times_put_off >= 4 and not was.is_reconsidered {
      if @task(other) is some(now) and now.status == :to_do { now.is_overdue(@today()) }
    }
  }

  // If it's delegated, no decision takes it back, whether it's overdue or not.
  claim every other, was in (old self).plan.agenda.tasks {
    if was.status is :delegated(_) and was.times_put_off >= 4 and not was.is_reconsidered {
      if @task(other) is some(now) { now.status is :delegated(_) }
    }
  }

  // Each put-off is counted, and uses up the reason.
  claim if succeeds and (old self).task(id) is some(was) and puts_off(was, decision, @today()) {
    @task(id) is some(now)
      and now.times_put_off == min(was.times_put_off + 1, Size.largest())
      and not now.is_reconsidered
  }

  // No other decision changes its count, or its mark of having been reconsidered.
  claim if (old self).task(id) is some(was) and @task(id) is some(now) {
    (now.times_put_off == was.times_put_off and now.is_reconsidered == was.is_reconsidered)
      or puts_off(was, decision, @today())
  }

  // Nobody finds out afterward that a decision lost another task, or cost them a deadline.
  claim every other, was in (old self).plan.agenda.tasks {
    if @task(other) is some(now) {
      now.deadline == was.deadline
        and (now.day == was.day
          or now.day <= (was.deadline else now.day)
          or agreed.has(other, now.day))
    } else {
      other == id and decision is :drop | :finish
    }
  }

  task = @task(id) else fail Refusal.gone
  match decisions.decided(task, decision, @today()) {
    some(changed) if decision.makes_room() => @plan.make_room(id, changed, agreed)
    some(changed) => @plan.put(id, changed, agreed)
    none => @plan.remove(id)
  }

  if task.is_overdue(@today()) or @log.has(id) {
    @log[id] = Entry {
      title: task.title,
      minutes: task.minutes,
      verdict: decisions.verdict_of(decision),
    }
  }
}

spec fn is_as_decided(task: Task, decision: Decision, today: Day) -> Bool {
  match decision {
    :do_today | :do_making_room => task.day == today and task.status == :to_do and task.is_promised
    :defer(day) | :defer_making_room(day) =>
      task.day == day and day > today and task.status == :to_do and not task.is_promised
    :delegate(person, back) =>
      task.day == back and task.status == :delegated(unicode.trim(person)) and not task.is_promised
    :finish => task.day == today and task.status == :ticked
    :drop => false
  }
}

// The overdue tasks, with the nearest deadlines first and then the oldest. The last part of the key
// keeps a task after those that it waits on, which have more followers.
pub fn Reckoning.queue(self) -> List<Id> {
  spec tasks = @plan.agenda.tasks
  claim never panics
  claim every id: Id {
    result.has(id) == (tasks.has(id) and tasks[id].is_overdue(@today()))
  }

  claim result.all_distinct(id => id) and chains.is_workable(@plan.agenda, result)

  agenda = @plan.agenda
  overdue = agenda.tasks.keys().filter(id => agenda.tasks[id].is_overdue(agenda.today))
  urgency = chains.urgencies(agenda, overdue)
  overdue.sorted_by(id => (urgency[id].needed_by, agenda.tasks[id].day, -urgency[id].held_up))
}

// Starts a new day, on which whatever wasn't ticked off is overdue. If the clock has gone back to a
// day that its tasks would overfill, the plan stays on the later one.
pub fn Reckoning.turn_to(edit self, today: Day) {
  spec before = (old self).plan.agenda
  claim never panics

  // A later day always starts. If the day doesn't change then nothing does.
  claim @today() == today or (today < before.today and identical(self, old self))
  claim if @today() == before.today { identical(self, old self) } else { @log.is_empty() }
  claim identical(@plan.agenda.free, before.free) and @next_id == old @next_id

  // Only an overfull day keeps the plan from going back.
  claim @today() == today or not Agenda { ..before, today }.fits()

  // No task appears, and the only ones that go were ticked off on a day that has passed.
  claim every id, _ in @plan.agenda.tasks { before.tasks.has(id) }
  claim every id, was in before.tasks {
    @plan.agenda.tasks.has(id) or (was.status == :ticked and was.day < today)
  }

  // A broken promise counts as putting it off, just once. Nothing else about a task changes.
  claim every id, now in @plan.agenda.tasks {
    before.tasks.get(id) is some(was)
      and if @today() != before.today and was.is_promised and was.day < today {
        is_counted(was, now)
      } else {
        now == was
      }
  }

  var agenda = @plan.agenda
  if today == agenda.today { return }
  agenda.today = today
  agenda.tasks.retain((_, task) => task.is_open() or task.day >= today)
  for _, edit task in agenda.tasks {
    if task.is_promised and task.day < today { task = task.put_off() }
  }

  proof chains.old_waits_make_no_new_chain(before, agenda)
  @plan = Plan.checked(agenda) else return
  @log.clear()
}

spec fn is_counted(was: Task, now: Task) -> Bool {
  count = now.times_put_off
  count == min(was.times_put_off + 1, Size.largest())
    and now == Task { ..was, times_put_off: count, is_promised: false, is_reconsidered: false }
}

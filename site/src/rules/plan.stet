// A plan is an agenda that keeps the rules. Only this file can make one or change one.
import ./agenda { Agenda }
import ./chains { has_no_circle }
import ./consent { Consent }
import ./day_off
import ./days { Day, FreeTime }
import ./knock_on
import ./making_room
import ./previews
import ./pushes
import ./refusals { Refusal }
import ./tasks { Id, Task }

pub type Plan { pub readonly agenda: Agenda }
  claim @agenda.fits()
  claim @agenda.is_in_order()
  claim has_no_circle(@agenda)

// A plan is saved as its agenda, and checked again when it's read.
pub Plan is StandIn {
  fn stand_in(self) -> Agenda { copy @agenda }
  fn from_stand_in(take agenda: Agenda) -> Plan? { Plan.checked(agenda) }
}

pub fn Plan.new(today: Day) -> Plan { Plan { agenda: Agenda { today } } }

pub fn Plan.checked(take agenda: Agenda) -> Plan? {
  claim (result is not none) == (agenda.fits() and agenda.is_in_order() and has_no_circle(agenda))
  claim if result is some(plan) { identical(plan.agenda, agenda) }

  if agenda.overfull_day() is not none { return none }
  if agenda.tasks.any((_, task) => agenda.is_too_early(task)) { return none }
  if chains.has_circle(agenda) { return none }
  Plan { agenda }
}

// Adds a task or replaces one, and pushes what waits on it, just as `knock_on.preview` shows.
pub fn Plan.put(edit self, id: Id, task: Task, agreed: Consent = Consent()) {
  claim if fails { identical(self, old self) } else { @agenda.tasks.get(id) == task }
  claim if succeeds {
    identical(@agenda, knock_on.preview(old @agenda, id, task).after)
  }

  claim @agenda.has_calendar_of(old @agenda) and knock_on.only_pushed(old @agenda, @agenda, id)
  claim every other, before in (old @agenda).tasks {
    other == id or (@agenda.tasks.get(other) is some(now) and now.deadline == before.deadline)
  }

  claim has_consent(old @agenda, @agenda, agreed)
  claim if knock_on.keeps_its_place(old @agenda, id, task) {
    if succeeds {
      pushes.moves_no_other(old @agenda, @agenda, id)
    } else {
      not (old @agenda).is_open(id)
    }
  }

  preview = knock_on.preview(@agenda, id, task)
  if not agreed.covers(preview) { fail Refusal.misses_deadline }
  @agenda = preview.after
}

// Moves a task, and has those that can wait give way, just as `making_room.preview` shows.
pub fn Plan.make_room(edit self, id: Id, task: Task, agreed: Consent) {
  claim if fails { identical(self, old self) } else { @agenda.tasks.get(id) == task }
  claim if succeeds {
    identical(@agenda, making_room.preview(old @agenda, id, task).after)
  }

  claim @agenda.has_calendar_of(old @agenda) and making_room.only_gave_way(old @agenda, @agenda, id)
  claim has_consent(old @agenda, @agenda, agreed)

  preview = making_room.preview(@agenda, id, task)
  if not agreed.covers(preview) { fail Refusal.misses_deadline }
  proof boxes_give_consent(@agenda, preview, agreed)
  @agenda = preview.after
}

// Gives a day no free time, and pushes the work that was on it, just as `day_off.preview` shows.
pub fn Plan.take_day_off(edit self, day: Day, agreed: Consent) {
  claim if fails {
    identical(self, old self)
  } else {
    identical(@agenda, day_off.preview(old @agenda, day).after)
  }

  claim day_off.only_cleared(old @agenda, @agenda, day)
  claim has_consent(old @agenda, @agenda, agreed)

  preview = day_off.preview(@agenda, day)
  if not agreed.covers(preview) { fail Refusal.misses_deadline }
  proof boxes_give_consent(@agenda, preview, agreed)
  @agenda = preview.after
}

// The third rule: no task is put past its firm deadline without consent for that very day. That
// goes for a new task too, and for one that a new deadline makes late.
pub spec fn has_consent(before: Agenda, after: Agenda, agreed: Consent) -> Bool {
  every id, now in after.tasks {
    if now.deadline is some(deadline) and now.day > deadline {
      agreed.has(id, now.day)
        or (before.tasks.get(id) is some(was)
          and was.day == now.day
          and was.day > (was.deadline else was.day))
    }
  }
}

// The prover can find this unaided, but only by a long search.
proof fn boxes_give_consent(before: Agenda, shown: previews.Preview, agreed: Consent) {
  require agreed.covers(shown)
  require every id, now in shown.after.tasks {
    shown.late.has(id) == previews.is_made_late(before, id, now)
  }

  claim has_consent(before, shown.after, agreed)
}

pub fn Plan.remove(edit self, id: Id) {
  claim not @agenda.tasks.has(id) and @agenda.has_calendar_of(old @agenda)
  claim every other: Id {
    other == id or @agenda.tasks.get(other) == (old @agenda).tasks.get(other)
  }

  @agenda.tasks.swap_remove(id)
  proof chains.old_waits_make_no_new_chain(old @agenda, @agenda)
}

// Free time can't be taken from under the tasks that were given it. They have to move first.
pub fn Plan.set_free(edit self, free: FreeTime) {
  claim succeeds == Agenda { ..old @agenda, free }.fits()
  claim identical(@agenda, if fails { old @agenda } else { Agenda { ..old @agenda, free } })

  changed = Agenda { ..@agenda, free }
  if changed.overfull_day() is some(day) { fail Refusal.overfull(day, changed.load(day)) }
  proof chains.old_waits_make_no_new_chain(@agenda, changed)
  @agenda = changed
}

// What can be decided about a task, and what each decision makes of it.
import json { Json }
import unicode
import ./agenda { Agenda }
import ./days { Day }
import ./refusals { Refusal }
import ./tasks { Id, Task }

pub type Decision =
  | do_today
  | do_making_room
  | defer(day: Day)
  | defer_making_room(day: Day)
  | delegate(person: Text, back: Day)
  | drop
  | finish

pub fn Decision.makes_room(self) -> Bool { self is :do_making_room | :defer_making_room(_) }

pub table Verdict | label: Str {
  today           | "To do today"
  deferred        | "Deferred"
  delegated       | "Delegated"
  dropped         | "Dropped"
  finished        | "Already done"
}

Verdict is Json

pub table verdict_of(decision: Decision) -> Verdict {
  :do_today or :do_making_room       => :today
  :defer(_) or :defer_making_room(_) => :deferred
  :delegate(_, _)                    => :delegated
  :drop                              => :dropped
  :finish                            => :finished
}

// Returns the task as the decision would leave it, or none if it would leave the plan.
pub fn decided(task: Task, decision: Decision, today: Day) -> Task? {
  mine = Task { ..task, status: :to_do, missed_day: none, is_promised: false }
  match decision {
    :do_today | :do_making_room => {
      is_coming_back = task.is_overdue(today) or task.status is :delegated(_)
      if is_coming_back and task.has_had_last_chance() { fail Refusal.stuck }
      Task { ..mine, day: today, is_promised: true }
    }
    :defer(day) | :defer_making_room(day) => {
      if day <= today { fail Refusal.too_soon }
      moved = Task { ..mine, day }
      if is_postponed(task, day, today) { put_off_again(moved) } else { moved }
    }
    :delegate(person, back) => {
      name = unicode.trim(person)
      if name.is_blank() { fail Refusal.left_blank }
      if back < today { fail Refusal.too_soon }
      handed = Task { ..mine, day: back, status: :delegated(name) }
      if is_extended(task, back, today) { put_off_again(handed) } else { handed }
    }
    :finish if task.is_mine_today(today) => Task { ..task, status: :ticked }
    :drop | :finish => none
  }
}

fn put_off_again(task: Task) -> Task {
  if task.is_stuck() { fail Refusal.stuck }
  task.put_off()
}

// Bringing a planned task forward isn't putting it off. Taking back a delegated one for another day
// is, or delegating would be a way round the limit.
pub fn is_postponed(task: Task, day: Day, today: Day) -> Bool {
  task.is_overdue(today) or day > task.day or task.status is :delegated(_)
}

// Handing a task over is free, but giving more time to one that's already delegated puts it off.
pub fn is_extended(task: Task, back: Day, today: Day) -> Bool {
  task.status is :delegated(_) and (task.is_overdue(today) or back > task.day)
}

// The day that deferring offers: the earliest with room after today, or after a planned task's day.
pub fn offer(agenda: Agenda, id: Id, task: Task) -> Day? {
  spec first = if task.is_overdue(agenda.today) { agenda.today + 1 } else { task.day + 1 }
  claim if result is some(day) { day >= first and can_land(agenda, id, task, day) }
  claim every day: Day {
    if first <= day < (result else first + 365) { not can_land(agenda, id, task, day) }
  }

  require task.is_open()

  after = if task.is_overdue(agenda.today) { agenda.today } else { task.day }
  agenda.earliest_day(id, Task { ..task, status: :to_do }, try Day.of(after + 1))
}

// Whether the person could do the task on this day themselves.
pub fn can_land(agenda: Agenda, id: Id, task: Task, day: Day) -> Bool {
  task.minutes <= agenda.room_for(id, day) and agenda.ready_from(task, day) == day
}

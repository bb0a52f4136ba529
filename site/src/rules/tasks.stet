// One task, apart from the plan that it's in.
import json { Json }
import ./days { Day, minutes_in_day }

pub const put_off_limit = 3
pub const usual_minutes = 30

pub type Id = Int
pub type Minutes = Int where 1 <= it <= minutes_in_day, "Give from 1 to 1440 minutes."

// A task that's ticked off keeps its minutes, since they were spent. One that's delegated takes
// none, and its day is when it's expected back.
pub type Status = to_do | ticked | delegated(person: Text)

pub data Task {
  title: Text,
  minutes: Minutes,
  day: Day,
  waits_on: List<Id> = [],
  deadline: Day? = none,
  status: Status = :to_do,
  // An overdue task that gets pushed is only penciled in. It keeps the day that it missed here, and
  // is still overdue until someone decides about it.
  missed_day: Day? = none,
  times_put_off: Size = 0,
  // The person chose to do it on its day, so letting that day pass counts as putting it off.
  is_promised: Bool = false,
  // Giving a reason to keep a stuck task counts until its next put-off. The words stay after that.
  reason: Text = "",
  is_reconsidered: Bool = false,
}

Status is Json
Task is Json

// What the person entered about a task, which no move may change.
pub spec fn Task.is_same_work(self, other: Task) -> Bool {
  @title == other.title
    and @minutes == other.minutes
    and @waits_on == other.waits_on
    and @deadline == other.deadline
    and @reason == other.reason
}

pub fn Task.is_open(self) -> Bool { @status is not :ticked }

// How much of that day's free time the task takes.
pub fn Task.minutes_on(self, day: Day) -> Int {
  if @day == day and @status is not :delegated(_) { @minutes } else { 0 }
}

pub fn Task.is_overdue(self, today: Day) -> Bool {
  // No task that's still to be done can slip into the past unnoticed.
  claim if @status != :ticked and @day < today { result }

  // Nor is anyone asked about one that's ticked off, or that's planned and hasn't missed a day.
  claim if @status == :ticked or (@day >= today and @missed_day is none) { not result }

  @is_open() and (@day < today or @missed_day is not none)
}

// Whether it's the person's own work for today, and isn't just penciled in.
pub fn Task.is_mine_today(self, today: Day) -> Bool {
  @day == today and @missed_day is none and @status is not :delegated(_)
}

// The day that the task was given before any penciling in.
pub fn Task.due(self) -> Day { @missed_day else @day }

// Whether the task is dated after its deadline, which is what needs consent. This leaves out
// today's date, since no change is to blame for a deadline that went by while its task lay overdue.
pub fn Task.is_past_deadline(self) -> Bool { @deadline is some(deadline) and deadline < @day }

// Whether the page should call the task late. That's also so if it's dated in time, but is overdue
// and its deadline has gone by.
pub fn Task.misses_deadline(self, today: Day) -> Bool {
  @deadline is some(deadline) and deadline < max(@day, today)
}

pub fn Task.pushed_to(self, day: Day, today: Day) -> Task {
  claim result.day == day and result.is_same_work(self) and result.status == @status

  // Being pushed doesn't count as putting it off, now or when the day has passed.
  claim result.times_put_off == @times_put_off and result.is_reconsidered == @is_reconsidered
  claim not result.is_promised

  // A push neither takes a task out of the review nor brings one into it.
  claim if day >= @day { result.is_overdue(today) == @is_overdue(today) }

  missed_day = if @is_overdue(today) { some(@due()) } else { none }
  Task { ..self, day, missed_day, is_promised: false }
}

// A stuck task has to be split or reconsidered before it can be put off again.
pub fn Task.is_stuck(self) -> Bool { @times_put_off >= put_off_limit and not @is_reconsidered }

// A task that has only just become stuck can still be chosen for today.
pub fn Task.has_had_last_chance(self) -> Bool { @is_stuck() and @times_put_off > put_off_limit }

pub fn Task.put_off(take self) -> Task {
  Task {
    ..self,
    times_put_off: @times_put_off.plus_capped(1),
    is_promised: false,
    is_reconsidered: false,
  }
}

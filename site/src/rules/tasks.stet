// One task, apart from the plan that it's in.
import json { Json }
import ./days { Day, minutes_in_day }

pub type Id = Int
pub type Minutes = Int where 1 <= it <= minutes_in_day, "Give from 1 to 1440 minutes."

// A task that's ticked off keeps its minutes, since they were spent. One that's delegated takes
// none, and its day is when it's expected back.
pub type Status = to_do | ticked | delegated(person: Text)

pub data Task {
  title: Text,
  minutes: Minutes,
  day: Day,
  waits_on: List<Id> = [],
  deadline: Day? = none,
  status: Status = :to_do,
}

Status is Json
Task is Json

pub fn Task.is_open(self) -> Bool { @status is not :ticked }

// How much of that day's free time the task takes.
pub fn Task.minutes_on(self, day: Day) -> Int {
  if @day == day and @status is not :delegated(_) { @minutes } else { 0 }
}

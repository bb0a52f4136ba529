// Days, and how many minutes each of them has free.
import json { Json }
import time

pub const minutes_in_day = 1440

// A day is counted from January 1, 1970, so the day after it is `day + 1`.
pub type Day = time.DayNumber
pub type FreeMinutes = Int where 0 <= it <= minutes_in_day, "Give from 0 to 1440 minutes."

// `usual` has the minutes of each weekday, from Monday on. An exception replaces them for one day.
pub data FreeTime {
  usual: [FreeMinutes; 7] = [90, 90, 90, 90, 90, 180, 180],
  exceptions: Map<Day, FreeMinutes> = Map(),
}

FreeTime is Json

// Counts from 0 for Monday. Day 0 was a Thursday.
pub fn weekday(day: Day) -> Int { (day + 3).floor_mod(7) }

pub fn FreeTime.on(self, day: Day) -> FreeMinutes { @exceptions.get(day) else @usual[weekday(day)] }

// A day that's set back to its usual minutes follows the usual week again.
pub fn FreeTime.set(edit self, day: Day, minutes: FreeMinutes) {
  claim @on(day) == minutes
  claim every other: Day { other == day or @on(other) == (old self).on(other) }

  if minutes == @usual[weekday(day)] {
    @exceptions.swap_remove(day)
  } else {
    @exceptions[day] = minutes
  }
}

test "weekdays agree with the calendar" (day: Day) {
  expect weekday(day) + 1 == time.Date.from_day_number(day).weekday()
}

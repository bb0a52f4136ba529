// The tasks and plans that tests are made from. The page's tests use them through ../pages.tests.
import ./agenda { Agenda }
import ./consent { Consent }
import ./days { Day, FreeMinutes, FreeTime }
import ./plan { Plan }
import ./previews { Outlook }
import ./reckoning { Reckoning }
import ./tasks { Id, Minutes, Task }

// This is Monday, January 11, 2027.
pub const monday: Day = 20_829

pub fn chore(minutes: Minutes, day: Day, waits_on: List<Id> = [], deadline: Day? = none) -> Task {
  Task { title: "Chore", minutes, day, waits_on, deadline }
}

pub fn with_sam(task: Task) -> Task { Task { ..task, status: :delegated("Sam") } }

// Every day has an hour free, except those in `free`. Each task's id is its place in the list.
pub fn agenda_of(
  chores: [Task],
  today: Day = monday,
  free: List<(Day, FreeMinutes)> = [],
) -> Agenda {
  var made = Agenda { today, free: FreeTime { usual: [60; 7] } }
  for (day, minutes) in free { made.free.set(day, minutes) }
  for id, task in chores { made.tasks[id] = task }
  made
}

pub fn plan_of(chores: [Task], today: Day = monday, free: List<(Day, FreeMinutes)> = []) -> Plan {
  Plan.checked(agenda_of(chores, today, free)) else panic("these tasks break a rule")
}

pub fn reckoning_of(
  chores: [Task],
  today: Day = monday,
  free: List<(Day, FreeMinutes)> = [],
) -> Reckoning {
  Reckoning { plan: plan_of(chores, today, free), next_id: chores.size }
}

// Ticks every box that the outlook would show.
pub fn agreeing_to(outlook: Outlook) -> Consent {
  var agreed = Consent()
  if outlook is :possible(shown) {
    for id in shown.late { agreed = agreed.toggled(id, shown.after.tasks[id].day) }
  }

  agreed
}

// What the tests of the rules share.
import ./agenda { Agenda }
import ./consent { Consent }
import ./days { Day, FreeTime }
import ./plan { Plan }
import ./previews { Outlook }
import ./reckoning { Reckoning }
import ./tasks { Id, Minutes, Task }

// This is Monday, January 11, 2027.
pub const monday: Day = 20_829

pub fn chore(minutes: Minutes, day: Day, waits_on: List<Id> = [], deadline: Day? = none) -> Task {
  Task { title: "Chore", minutes, day, waits_on, deadline }
}

// It's Monday, every day has an hour free, and each task's id is its place in the list.
pub fn agenda_of(chores: [Task]) -> Agenda {
  var made = Agenda { today: monday, free: FreeTime { usual: [60; 7] } }
  for id, task in chores { made.tasks[id] = task }
  made
}

pub fn plan_of(chores: [Task]) -> Plan {
  Plan.checked(agenda_of(chores)) else panic("these tasks break a rule")
}

pub fn reckoning_of(chores: [Task]) -> Reckoning {
  Reckoning { plan: plan_of(chores), next_id: chores.size }
}

// Ticks every box that the outlook would show.
pub fn agreeing_to(outlook: Outlook) -> Consent {
  var agreed = Consent()
  if outlook is :possible(shown) {
    for id in shown.late { agreed = agreed.toggled(id, shown.after.tasks[id].day) }
  }

  agreed
}

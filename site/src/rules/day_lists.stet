// What the review ends with: a list for each day.
import ./agenda { Agenda }
import ./days { Day }
import ./tasks { Id, Task }
import ./chains

// A day's tasks in an order that they can be done in, since a task has more followers than any
// that waits on it.
pub fn list_for(agenda: Agenda, day: Day) -> List<Id> {
  claim every id: Id { result.has(id) == (agenda.tasks.get(id)?.day == day) }

  ids = agenda.tasks.keys().filter(id => agenda.tasks[id].day == day)

  // The order ignores ticks, so that a list keeps still as it's worked through.
  unticked = Agenda {
    today: day,
    tasks: Map.of(ids, id => (id, Task { ..agenda.tasks[id], status: :to_do })),
  }

  urgency = chains.urgencies(unticked, ids)
  ids.sorted_by(id => (-urgency[id].held_up, id))
}

// Today, and each later day that has a task.
pub fn listed_days(agenda: Agenda) -> List<Day> {
  claim every _, task in agenda.tasks { task.day < agenda.today or result.has(task.day) }

  var listed: List<Day> = [agenda.today]
  for _, task in agenda.tasks {
    if task.day > agenda.today and not listed.has(task.day) { listed.push(task.day) }
  }

  listed.sorted()
}

// What the review ends with: a list for each day.
import ./agenda { Agenda }
import ./chains { has_no_circle }
import ./days { Day }
import ./tasks { Id, Task }

// A day's tasks in an order that they can be done in, since a task has more followers than any
// that waits on it.
pub fn list_for(agenda: Agenda, day: Day) -> List<Id> {
  claim never panics
  claim every id: Id { result.has(id) == (agenda.tasks.get(id)?.day == day) }
  claim result.all_distinct(id => id)

  // No open task is listed before one that it waits on.
  claim if has_no_circle(agenda) { chains.is_workable(agenda, result) }

  ids = agenda.tasks.keys().filter(id => agenda.tasks[id].day == day)

  // The order ignores ticks, so that a list keeps still as it's worked through. It can't if that
  // would close a circle, which an edit can make by way of a ticked task.
  unticked = Agenda {
    today: day,
    tasks: Map.of(ids, id => (id, Task { ..agenda.tasks[id], status: :to_do })),
  }

  if chains.has_circle(unticked) {
    awaited_first(agenda, ids)
  } else {
    awaited_first(unticked, ids)
  }
}

fn awaited_first(agenda: Agenda, ids: [Id]) -> List<Id> {
  claim is_permutation(result, ids)
  claim if has_no_circle(agenda) { chains.is_workable(agenda, result) }

  urgency = chains.urgencies(agenda, ids)
  ids.sorted_by(id => (-urgency[id].held_up, id))
}

// Today, and each later day that has a task.
pub fn listed_days(agenda: Agenda) -> List<Day> {
  claim never panics
  claim every _, task in agenda.tasks { task.day < agenda.today or result.has(task.day) }
  claim every at in 1..result.size { result[at - 1] < result[at] }

  var listed: List<Day> = [agenda.today]
  for _, task in agenda.tasks {
    invariant listed.all_distinct(day => day)

    if task.day > agenda.today and not listed.has(task.day) { listed.push(task.day) }
  }

  listed.sorted()
}

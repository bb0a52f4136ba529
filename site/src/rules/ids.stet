// No id is given out twice, and this file has the whole of that rule.
//
// An id can outlive its task: in another task's waits, in an open editor, or among those that the
// review has skipped. A new task with that id would be taken for the old one. So ids count up from
// `next_id`, which stays above every id that the plan names, and never goes back.
//
// - Adding a task, or splitting one, requires `are_fresh` and then calls `give_out`.
// - Undo, Redo and clearing the example replace the whole reckoning, by way of `carried_on`.
// - Ids come in from outside in two places: `read_saved`, and the editor's `waits_to_save`.
import json
import ./agenda { Agenda }
import ./reckoning { Reckoning }
import ./tasks { Id, Task }

// No task has an id that's still to be given out, or waits on one. So a new task never takes the
// place of another, or inherits a wait.
pub fn are_fresh(reckoning: Reckoning) -> Bool {
  next = reckoning.next_id
  reckoning.plan.agenda.tasks.all(
    (id, task) => id < next and task.waits_on.all(other => other < next)
  )
}

// Counts the next ids as given out.
pub fn give_out(edit reckoning: Reckoning, count: Size) { reckoning.next_id += count }

// The reckoning that's to replace `current`, with every id that either gave out still given out.
pub fn carried_on(take replacement: Reckoning, current: Reckoning) -> Reckoning {
  claim result.next_id >= current.next_id and result.next_id >= (old replacement).next_id
  claim identical(result, Reckoning { ..old replacement, next_id: result.next_id })

  Reckoning { ..replacement, next_id: max(replacement.next_id, current.next_id) }
}

// Reads what was saved, and counts every id that it names as given out. An older version of the
// page could save a wait on one that wasn't, which is then like a wait on any task that has gone.
pub fn read_saved(text: Str) -> Reckoning? {
  claim if result is some(found) {
    are_fresh(found)
      and json.try_decode<Reckoning>(text) is some(saved)
      and found.next_id >= saved.next_id
      and identical(found, Reckoning { ..saved, next_id: found.next_id })
  }

  saved = try json.try_decode<Reckoning>(text)
  named = saved.plan.agenda.tasks.keys()
    + saved.plan.agenda.tasks.values().flat_map(task => task.waits_on)
  last = named.max() else return saved
  Reckoning { ..saved, next_id: max(saved.next_id, try last.checked_add(1)) }
}

// Of the waits in a task's editor, those that it had already or whose task is in the plan. One that
// was picked there may have left the plan since. It's no longer shown, and if the stored plan has
// been put back from outside, its id could even be given out again.
pub fn waits_to_save(chosen: [Id], task: Task, agenda: Agenda) -> List<Id> {
  chosen.filter(id => task.waits_on.has(id) or agenda.tasks.has(id))
}

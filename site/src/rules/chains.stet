// Which tasks wait on which, and so which should go first. None of this depends on their days.
import ./agenda { Agenda }
import ./tasks { Id }

// `needed_by` is the first firm deadline of a task or its followers, or a very large number if they
// have none. `held_up` counts those followers. By both, a task is as urgent as any that waits on
// it.
pub data Urgency { needed_by: Int, held_up: Int }

// The open tasks that wait on this one, directly or through others, with the nearest first.
pub fn followers(agenda: Agenda, id: Id) -> List<Id> { reach(waiting_on_each(agenda), id)[1..] }

pub fn urgencies(agenda: Agenda, ids: [Id]) -> Map<Id, Urgency> {
  waiting = waiting_on_each(agenda)
  Map.of(ids, id => {
    chain = reach(waiting, id)
    deadlines: List<Int> = chain.filter_map(other => agenda.tasks.get(other)?.deadline)
    (id, Urgency { needed_by: deadlines.min() else Int.max_value(), held_up: chain.size - 1 })
  })
}

fn waiting_on_each(agenda: Agenda) -> Map<Id, List<Id>> {
  var waiting = Map<Id, List<Id>>()
  for id, task in agenda.tasks {
    if not task.is_open() { continue }
    for awaited in task.waits_on { waiting.get_or_insert(awaited, []).push(id) }
  }

  waiting
}

// Returns the task itself, and then its followers.
fn reach(waiting: Map<Id, List<Id>>, id: Id) -> List<Id> {
  var found: List<Id> = [id], searched = 0
  while searched < found.size {
    if waiting.get(found[searched]) is some(others) {
      for other in others {
        if not found.has(other) { found.push(other) }
      }
    }

    searched += 1
  }

  found
}

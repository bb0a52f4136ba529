// Which tasks wait on which, and so which should go first. None of this depends on their days.
import ./agenda { Agenda }
import ./tasks { Id }

part proofs/chains

// `needed_by` is the first firm deadline of a task or its followers, or a very large number if they
// have none. `held_up` counts those followers.
pub data Urgency { needed_by: Int, held_up: Int }

pub spec fn waits(agenda: Agenda, id: Id, awaited: Id) -> Bool {
  agenda.tasks.get(id) is some(task) and task.status != :ticked and task.waits_on.has(awaited)
}

// Whether `later` is `first` itself, or waits on it directly or through others. That's so if no
// group can have `first`, and all that waits on its members, and yet leave `later` out.
pub spec fn leads_to(agenda: Agenda, first: Id, later: Id) -> Bool {
  every group: Group {
    if group.ids.has(first) and is_closed(agenda, group.ids) { group.ids.has(later) }
  }
}

spec data Group { ids: List<Id> }

spec fn is_closed(agenda: Agenda, ids: [Id]) -> Bool {
  every awaited in ids {
    every id, _ in agenda.tasks {
      if waits(agenda, id, awaited) { ids.has(id) }
    }
  }
}

// No open task waits on itself, even by way of others.
pub spec fn has_no_circle(agenda: Agenda) -> Bool {
  every id: Id {
    every awaited: Id {
      if waits(agenda, id, awaited) { not leads_to(agenda, id, awaited) }
    }
  }
}

// None of these tasks comes before one that it waits on.
pub spec fn is_workable(agenda: Agenda, ids: [Id]) -> Bool {
  every later in 0..ids.size {
    every earlier in 0..later { not waits(agenda, ids[earlier], ids[later]) }
  }
}

pub fn has_circle(agenda: Agenda) -> Bool {
  claim result == not has_no_circle(agenda)

  index = Index(agenda)
  agenda.tasks.any(
    (id, task) => task.is_open() and index.reach(id).any(other => task.waits_on.has(other))
  )
}

// The open tasks that wait on this one, directly or through others, with the nearest first.
pub fn followers(agenda: Agenda, id: Id) -> List<Id> {
  claim every other: Id {
    result.has(other) == (other != id and leads_to(agenda, id, other))
  }

  Index(agenda).reach(id)[1..]
}

// The task itself, and then its followers.
pub fn chain_from(agenda: Agenda, id: Id) -> List<Id> {
  claim every other: Id { result.has(other) == leads_to(agenda, id, other) }

  Index(agenda).reach(id)
}

// The tasks that are among `firsts`, or that wait on one of those, directly or through others.
pub fn chains_from(agenda: Agenda, firsts: [Id]) -> List<Id> {
  claim every id: Id {
    result.has(id) == (agenda.tasks.has(id) and any first in firsts { leads_to(agenda, first, id) })
  }

  index = Index(agenda)
  reached = Set.of(firsts.flat_map(id => index.reach(id)))
  agenda.tasks.keys().filter(id => reached.has(id))
}

// The tasks that are among `ends`, or that one of those waits on, directly or through others.
pub fn leading_to(agenda: Agenda, ends: Set<Id>) -> List<Id> {
  claim every id, _ in agenda.tasks {
    result.has(id) == any end: Id { ends.has(end) and leads_to(agenda, id, end) }
  }

  index = Index(agenda)
  agenda.tasks.keys().filter(id => index.reach(id).any(later => ends.has(later)))
}

pub fn urgencies(agenda: Agenda, ids: [Id]) -> Map<Id, Urgency> {
  claim every id in ids {
    result.get(id) is some(urgency) and is_urgency_of(agenda, id, urgency)
  }

  // A task is more urgent than any that waits on it.
  claim every first in ids {
    every later in ids {
      if has_no_circle(agenda) and first != later and leads_to(agenda, first, later) {
        outranks(result[first], result[later])
      }
    }
  } by {
    awaited_is_more_urgent(agenda, first, later, result[first], result[later])
  }

  index = Index(agenda)
  var found = Map<Id, Urgency>()
  for id in ids { found[id] = urgency_of(agenda, id, index.reach(id)) }

  found
}

pub spec fn outranks(one: Urgency, other: Urgency) -> Bool {
  one.needed_by <= other.needed_by and one.held_up > other.held_up
}

spec fn is_urgency_of(agenda: Agenda, id: Id, urgency: Urgency) -> Bool {
  urgency.held_up == agenda.tasks.keys().count(other => other != id and leads_to(agenda, id, other))
    and every other, task in agenda.tasks {
      if leads_to(agenda, id, other) and task.deadline is some(day) { urgency.needed_by <= day }
    }
    and (urgency.needed_by == Int.max_value() or any other, task in agenda.tasks {
      leads_to(agenda, id, other) and task.deadline is some(day) and urgency.needed_by == day
    })
}

fn urgency_of(agenda: Agenda, id: Id, chain: [Id]) -> Urgency {
  proved require chain.first() == id and chain.all_distinct(other => other)
  proved require every other: Id { chain.has(other) == leads_to(agenda, id, other) }
  claim is_urgency_of(agenda, id, result)

  spec held = agenda.tasks.keys().filter(other => other != id and leads_to(agenda, id, other))
  prove is_closed(agenda, Group { ids: [id] + agenda.tasks.keys() }.ids)
  proof pigeonhole(held, other => other, chain[1..])
  proof pigeonhole(chain[1..], other => other, held)

  deadlines: List<Int> = chain.filter_map(other => agenda.tasks.get(other)?.deadline)
  Urgency { needed_by: deadlines.min() else Int.max_value(), held_up: chain.size - 1 }
}

// The open tasks that wait directly on each task.
type Index { waiting: Map<Id, List<Id>>, agenda: ProofOnly<Agenda> }
  claim every awaited: Id {
    every id: Id { lists(@waiting, id, awaited) == waits(@agenda, id, awaited) }
  }

spec fn lists(waiting: Map<Id, List<Id>>, id: Id, awaited: Id) -> Bool {
  waiting.get(awaited) is some(ids) and ids.has(id)
}

fn Index.new(agenda: Agenda) -> Index {
  claim identical(result.agenda, agenda)

  var waiting = Map<Id, List<Id>>()
  for id, task in agenda.tasks {
    invariant every first: Id {
      every later: Id {
        lists(waiting, later, first) == (waits(agenda, later, first) and not _rest.has(later))
      }
    }

    if task.is_open() { note_waits(edit waiting, id, task.waits_on) }
  }

  Index { waiting, agenda: proof_only(agenda) }
}

fn note_waits(edit waiting: Map<Id, List<Id>>, id: Id, waits_on: [Id]) {
  claim is_noted(old waiting, waiting, id, waits_on)

  for at, awaited in waits_on {
    invariant is_noted(old waiting, waiting, id, waits_on[..at])

    waiting.get_or_insert(awaited, []).push(id)
  }
}

spec fn is_noted(
  before: Map<Id, List<Id>>,
  after: Map<Id, List<Id>>,
  id: Id,
  waits_on: [Id],
) -> Bool {
  every first: Id {
    every later: Id {
      lists(after, later, first)
        == (lists(before, later, first) or (later == id and waits_on.has(first)))
    }
  }
}

// Returns the task itself, and then its followers.
fn Index.reach(self, id: Id) -> List<Id> {
  claim result.first() == id and result.all_distinct(other => other)
  claim every other: Id { result.has(other) == leads_to(@agenda, id, other) }
  claim terminates

  spec task_count = @agenda.tasks.size
  var found: List<Id> = [id], searched = 0
  while searched < found.size {
    invariant found.first() == id and found.all_distinct(other => other)
    invariant every other in found { leads_to(@agenda, id, other) }
    invariant every at in 0..searched {
      every other: Id {
        if waits(@agenda, other, found[at]) { found.has(other) }
      }
    }

    invariant every other in found { other == id or @agenda.tasks.has(other) }
    decreases task_count + 1 - searched

    proof pigeonhole(found, other => other, [id] + @agenda.tasks.keys())
    spec known = found
    if @waiting.get(found[searched]) is some(others) {
      prove every other in others { waits(@agenda, other, known[searched]) }
      prove every other in others { leads_to(@agenda, id, other) }
      for at, other in others {
        invariant found.size >= known.size and found[..known.size] == known
        invariant found.all_distinct(each => each)
        invariant every each: Id {
          found.has(each) == (known.has(each) or others[..at].has(each))
        }

        if not found.has(other) { found.push(other) }
      }
    }

    searched += 1
  }

  prove is_closed(@agenda, Group { ids: found }.ids)
  found
}

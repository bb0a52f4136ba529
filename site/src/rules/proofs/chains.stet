// Lemmas about chains of waits.
part of chains

pub spec fn adds_no_wait(before: Agenda, after: Agenda) -> Bool {
  every id: Id {
    every awaited: Id {
      if waits(after, id, awaited) { waits(before, id, awaited) }
    }
  }
}

pub proof fn old_waits_make_no_new_chain(before: Agenda, after: Agenda) {
  require adds_no_wait(before, after)
  claim every first: Id {
    every later: Id {
      if leads_to(after, first, later) { leads_to(before, first, later) }
    }
  }

  claim if has_no_circle(before) { has_no_circle(after) }
}

// A task may be given any waits, as long as none is on itself or one of its followers.
pub proof fn new_waits_make_no_circle(before: Agenda, after: Agenda, id: Id, chain: [Id]) {
  require has_no_circle(before)
  require every other: Id {
    every awaited: Id {
      other == id or waits(after, other, awaited) == waits(before, other, awaited)
    }
  }

  require every other: Id { chain.has(other) == leads_to(before, id, other) }
  require every other in chain { not waits(after, id, other) }
  claim has_no_circle(after)

  prove is_closed(after, Group { ids: chain }.ids)
  prove every waiter: Id {
    every awaited: Id {
      every group: Group {
        if waiter != id
            and waits(after, waiter, awaited)
            and group.ids.has(waiter)
            and is_closed(before, group.ids)
            and not group.ids.has(awaited) {
          not leads_to(after, waiter, awaited)
        }
      }
    }
  } by {
    // The group that showed there was no circle is cut down to the chain, or takes it in.
    if chain.has(waiter) {
      prove is_closed(after, Group { ids: group.ids.filter(other => chain.has(other)) }.ids)
    } else {
      prove is_closed(after, Group { ids: group.ids + chain }.ids)
    }
  }
}

proof fn awaited_is_more_urgent(
  agenda: Agenda,
  first: Id,
  later: Id,
  one: Urgency,
  other: Urgency,
) {
  require has_no_circle(agenda), first != later, leads_to(agenda, first, later)
  require is_urgency_of(agenda, first, one), is_urgency_of(agenda, later, other)
  claim outranks(one, other)

  chains_run_one_way(agenda, first, later)
}

pub proof fn chains_run_one_way(agenda: Agenda, first: Id, later: Id) {
  require has_no_circle(agenda), first != later, leads_to(agenda, first, later)
  claim agenda.is_open(later) and not leads_to(agenda, later, first)

  // The chain without `later` can't be closed, so `later` waits on something in it.
  spec rest = Group {
    ids: [first] + agenda.tasks.keys().filter(id => id != later and leads_to(agenda, first, id)),
  }

  prove not is_closed(agenda, rest.ids)
  prove any awaited in rest.ids {
    waits(agenda, later, awaited) and leads_to(agenda, first, awaited)
  }
}

// A chain takes in each open task that waits on one of its own, and no other.
pub proof fn chains_hold_their_waiters(agenda: Agenda) {
  require has_no_circle(agenda)
  claim every first: Id {
    every later: Id {
      if first != later and leads_to(agenda, first, later) { agenda.is_open(later) }
    }
  } by {
    if first != later and leads_to(agenda, first, later) {
      chains_run_one_way(agenda, first, later)
    }
  }

  claim every first: Id {
    every id, task in agenda.tasks {
      every awaited in task.waits_on {
        if task.status != :ticked and leads_to(agenda, first, awaited) {
          waits(agenda, id, awaited) and leads_to(agenda, first, id)
        }
      }
    }
  }
}

// The one with the most followers waits on none of the others.
pub proof fn one_waits_on_no_other(agenda: Agenda, ids: [Id]) {
  require has_no_circle(agenda)
  claim ids.is_empty() or any id in ids {
    every other in ids { not waits(agenda, id, other) }
  }

  if ids.max_by(id => follower_count(agenda, id)) is some(first) {
    prove every other in ids {
      if waits(agenda, first, other) {
        follower_count(agenda, other) > follower_count(agenda, first)
      }
    }
  }
}

spec fn follower_count(agenda: Agenda, id: Id) -> Int {
  agenda.tasks.keys().count(other => other != id and leads_to(agenda, id, other))
}

// Why the tasks that can wait can be lifted out, and put back afterward.
part of making_room

// `firm` leaves out only open tasks, and none that the task or the rest of it waits on.
spec fn stands_alone(before: Agenda, id: Id, task: Task, firm: Agenda) -> Bool {
  firm.has_calendar_of(before)
    and not sharing.is_lifted(before, firm, id)
    and not sharing.awaits_lifted(before, firm, task)
    and every other, was in before.tasks { firm.tasks.has(other) or was.status != :ticked }
    and every other, kept in firm.tasks {
      before.tasks.get(other) == kept
        and (kept.status == :ticked or not sharing.awaits_lifted(before, firm, kept))
    }
}

// Whatever a firm task waits on is firm too.
proof fn firm_part_stands_alone(before: Agenda, id: Id, task: Task, firm: Agenda) {
  require is_firm_part(before, id, task, firm)
  claim stands_alone(before, id, task, firm)

  prove every other: Id {
    every awaited: Id {
      if chains.waits(before, other, awaited) {
        every later: Id {
          if leads_to(before, other, later) { leads_to(before, awaited, later) }
        }
      }
    }
  }
}

// Once the move has been made in such a part, the tasks that it left out are ready to be put back.
proof fn lifting_resumes(
  before: Agenda,
  id: Id,
  task: Task,
  firm: Agenda,
  settled: Agenda,
  lifted: Map<Id, Task>,
) {
  require stands_alone(before, id, task, firm)
  require every other: Id { lifted.has(other) == sharing.is_lifted(before, firm, other) }
  require every other, was in lifted { before.tasks.get(other) == was }
  require settled.has_calendar_of(firm), settled.fits(), settled.is_in_order()
  require settled.tasks.get(id) == task,
    knock_on.only_pushed(firm, settled, id),
    pushes.pushes_are_least(firm, settled, id)
  claim sharing.is_midway(before.with_task(id, task), settled, lifted, Int.min_value())

  prove every other: Id {
    settled.tasks.has(other) == (other == id or firm.tasks.has(other))
  }
}

proof fn giving_way_ends(
  before: Agenda,
  id: Id,
  task: Task,
  firm: Agenda,
  settled: Agenda,
  after: Agenda,
) {
  require is_firm_part(before, id, task, firm), knock_on.only_pushed(firm, settled, id)
  require sharing.has_settled(before.with_task(id, task), after),
    after.tasks.get(id) == task,
    pushes.keeps_all(settled, after)
  require every other, _ in before.tasks { after.tasks.has(other) }
  claim only_gave_way(before, after, id)

  chains.old_waits_make_no_new_chain(before, firm)
  prove every other, was in firm.tasks {
    other == id or after.tasks.get(other) == was or leads_to(firm, id, other)
  }
}

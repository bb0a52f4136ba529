// Why the tasks that can wait can be lifted out, and put back afterward.
part of making_room

// Whatever a firm task waits on is firm too.
proof fn firm_part_stands_alone(before: Agenda, id: Id, task: Task, firm: Agenda) {
  require is_firm_part(before, id, task, firm)
  claim knock_on.stands_alone(before, id, task, firm)

  prove every other: Id {
    every awaited: Id {
      if chains.waits(before, other, awaited) {
        every later: Id {
          if leads_to(before, other, later) { leads_to(before, awaited, later) }
        }
      }
    }
  }
}

proof fn giving_way_ends(
  before: Agenda,
  id: Id,
  task: Task,
  firm: Agenda,
  settled: Agenda,
  after: Agenda,
) {
  require is_firm_part(before, id, task, firm), knock_on.only_pushed(firm, settled, id)
  require knock_on.has_settled(before.with_task(id, task), after),
    after.tasks.get(id) == task,
    pushes.keeps_all(settled, after)
  require every other, _ in before.tasks { after.tasks.has(other) }
  claim only_gave_way(before, after, id)

  chains.old_waits_make_no_new_chain(before, firm)
  prove every other, was in firm.tasks {
    other == id or after.tasks.get(other) == was or leads_to(firm, id, other)
  }
}

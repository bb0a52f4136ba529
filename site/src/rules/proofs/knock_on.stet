// Why a moved task's followers can be lifted out, and put back afterward.
part of knock_on

proof fn lifting_begins(
  before: Agenda,
  id: Id,
  task: Task,
  settled: Agenda,
  lifted: Map<Id, Task>,
) {
  require before.is_in_order(), has_no_circle(before), not before.is_too_early(task)
  require every awaited in task.waits_on { not leads_to(before, id, awaited) }
  require is_cleared_for(before, id, task, settled), are_followers(before, id, lifted)
  claim sharing.is_midway(before.with_task(id, task), settled, lifted, Int.min_value())

  prove every other, was in lifted { was.status != :ticked } by {
    chains.chains_run_one_way(before, id, other)
  }

  prove every other: Id {
    every awaited: Id {
      if chains.waits(before, other, awaited) and leads_to(before, id, awaited) {
        leads_to(before, id, other)
      }
    }
  }

  prove every other, now in settled.tasks {
    every awaited in now.waits_on {
      if other != id and now.status != :ticked {
        chains.waits(before, other, awaited) and not lifted.has(awaited)
      }
    }
  }
}

spec fn is_cleared_for(before: Agenda, id: Id, task: Task, settled: Agenda) -> Bool {
  settled.has_calendar_of(before)
    and settled.fits()
    and settled.tasks.get(id) == task
    and every other: Id {
      if other != id {
        if leads_to(before, id, other) {
          not settled.tasks.has(other)
        } else {
          settled.tasks.get(other) == before.tasks.get(other)
        }
      }
    }
}

spec fn are_followers(agenda: Agenda, id: Id, lifted: Map<Id, Task>) -> Bool {
  every other: Id {
    if other != id and leads_to(agenda, id, other) {
      lifted.get(other) == agenda.tasks.get(other)
    } else {
      not lifted.has(other)
    }
  }
}

// Only the task's followers were lifted, so only they can have been pushed.
proof fn pushing_ends(
  before: Agenda,
  id: Id,
  task: Task,
  unpushed: Agenda,
  settled: Agenda,
  after: Agenda,
) {
  require unpushed.has_calendar_of(before), unpushed.tasks.get(id) == task
  require every other: Id {
    other == id or unpushed.tasks.get(other) == before.tasks.get(other)
  }

  require is_cleared_for(before, id, task, settled), keeps_all(settled, after)
  require sharing.has_settled(unpushed, after),
    every other, _ in unpushed.tasks { after.tasks.has(other) }
  claim pushes_are_least(before, after, id) and only_pushed(before, after, id)
}

// The words in which claims say what pushing may do. None of them runs. They're shared by a move,
// making room and a day off, each of which adds its own for which tasks it may push.
import ./agenda { Agenda, minutes_given }
import ./days { Day }
import ./tasks { Id, Task }

// No task is pushed further than it has to be. Once all the pushes are made, its own day and each
// that it skips is before something that it waits on, or hasn't room for it.
pub spec fn pushes_are_least(before: Agenda, after: Agenda, id: Id?) -> Bool {
  every other, was in before.tasks {
    every day: Day {
      if other != id and after.tasks.get(other) is some(now) and was.day <= day < now.day {
        is_blocked(after, was, day) or is_too_full(after, was, day)
      }
    }
  }
}

pub spec fn is_too_full(agenda: Agenda, task: Task, day: Day) -> Bool {
  day >= agenda.today
    and task.status is not :delegated(_)
    and given_on(agenda, day) + task.minutes > agenda.free.on(day)
}

pub spec fn given_on(agenda: Agenda, day: Day) -> Int {
  agenda.tasks.values().sum(task => minutes_given(task, day))
}

pub spec fn is_blocked(agenda: Agenda, task: Task, day: Day) -> Bool {
  any id in task.waits_on { is_open_after(agenda, id, day) }
}

pub spec fn is_open_after(agenda: Agenda, id: Id, day: Day) -> Bool {
  agenda.tasks.get(id) is some(task) and task.status != :ticked and task.day > day
}

pub spec fn moves_no_other(before: Agenda, after: Agenda, id: Id) -> Bool {
  every other: Id {
    other == id or after.tasks.get(other) == before.tasks.get(other)
  }
}

pub spec fn keeps_all(part: Agenda, whole: Agenda) -> Bool {
  every id, task in part.tasks { whole.tasks.get(id) == task }
}

// What a change would do to the plan, which is shown before it's made.
import ./agenda { Agenda }
import ./refusals { Refusal }
import ./tasks { Id, Task }

// `pushed` has the other tasks that would move. `late` has those that would miss a firm deadline
// because of the change, which may include the task itself. `giving_way` has those in `pushed` that
// don't wait on the task, and is empty unless room is being made for it.
pub data Preview { after: Agenda, pushed: List<Id>, late: List<Id>, giving_way: List<Id> = [] }

pub type Outlook = possible(Preview) | refused(Refusal)

// Lists what a change would move, apart from any task that it's about, and what it would make late.
pub fn compared(before: Agenda, id: Id?, take after: Agenda) -> Preview {
  proved require every other, _ in before.tasks { after.tasks.has(other) }
  claim identical(result.after, old after)
  claim every other, was in before.tasks {
    result.pushed.has(other) == (other != id and result.after.tasks[other].day != was.day)
  }

  claim every other, now in result.after.tasks {
    result.late.has(other) == is_made_late(before, other, now)
  }

  ids = after.tasks.keys().sorted_by(other => after.tasks[other].day)
  Preview {
    pushed: ids.filter(
      other => other != id and before.tasks.get(other)?.day != after.tasks[other].day
    ),
    late: ids.filter(other => is_made_late(before, other, after.tasks[other])),
    after,
  }
}

// A task that was already late needs naming again only if it moves.
pub fn is_made_late(before: Agenda, id: Id, now: Task) -> Bool {
  was_as_late = before.tasks.get(id) is some(was) and was.is_past_deadline() and was.day == now.day
  now.is_past_deadline() and not was_as_late
}

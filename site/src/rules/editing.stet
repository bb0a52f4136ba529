// Adding a task, and saving a new or corrected one from the editor.
import ./agenda { Agenda }
import ./consent { Consent }
import ./ids
import ./knock_on { only_pushed }
import ./plan { has_consent }
import ./previews { Outlook }
import ./reckoning { Reckoning }
import ./refusals { Refusal }
import ./tasks { Id, Task }

// Returns a new or corrected task on the first day, from its own on, where it keeps the rules.
pub fn fitted(agenda: Agenda, id: Id, task: Task) -> Task {
  claim if succeeds { agenda.earliest_day(id, task, task.day) == result.day }
  claim if succeeds {
    result == task or result == task.pushed_to(result.day, agenda.today)
  }

  day = agenda.earliest_day(id, task, task.day) else fail Refusal.nowhere_to_go(id)
  if day == task.day { task } else { task.pushed_to(day, agenda.today) }
}

pub fn add(edit reckoning: Reckoning, task: Task, agreed: Consent = Consent()) -> ignorable Id {
  require ids.are_fresh(reckoning)

  claim if fails { identical(reckoning, old reckoning) }
  claim if succeeds {
    result == old reckoning.next_id and reckoning.next_id == result + 1
  }

  claim if succeeds { reckoning.task(result) == task }
  claim reckoning.plan.agenda.has_calendar_of(old reckoning.plan.agenda)
  claim only_pushed(old reckoning.plan.agenda, reckoning.plan.agenda, old reckoning.next_id)
  claim has_consent(old reckoning.plan.agenda, reckoning.plan.agenda, agreed)

  id = reckoning.next_id
  reckoning.plan.put(id, task, agreed)
  ids.give_out(edit reckoning, 1)
  id
}

// What saving a new or corrected task would do, without saving it.
pub fn outlook_of_saving(reckoning: Reckoning, id: Id, task: Task) -> Outlook {
  claim never panics

  before = reckoning.plan.agenda
  :possible(knock_on.preview(before, id, fitted(before, id, task)) catch why {
    return :refused(why)
  })
}

// Saves a corrected task, or a new one if there's no id.
pub fn save(edit reckoning: Reckoning, id: Id?, task: Task, agreed: Consent) {
  spec place = id else old reckoning.next_id
  claim if fails { identical(reckoning, old reckoning) }
  claim reckoning.plan.agenda.has_calendar_of(old reckoning.plan.agenda)
  claim only_pushed(old reckoning.plan.agenda, reckoning.plan.agenda, place)
  claim has_consent(old reckoning.plan.agenda, reckoning.plan.agenda, agreed)

  // What happens is just what was previewed, and nothing else stops it.
  claim match outlook_of_saving(old reckoning, place, task) {
    :possible(shown) if agreed.covers(shown) =>
      succeeds and identical(reckoning.plan.agenda, shown.after)
    else => fails
  }

  // It's saved as it was entered. If it has to move, that doesn't count as putting it off.
  claim if succeeds {
    reckoning.task(place) is some(now)
      and now.is_same_work(task)
      and now.times_put_off == task.times_put_off
  }

  placed = fitted(reckoning.plan.agenda, id else reckoning.next_id, task)
  match id {
    some(known) => reckoning.plan.put(known, placed, agreed)
    none => _ = add(edit reckoning, placed, agreed)
  }
}

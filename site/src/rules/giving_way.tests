// Draws full weeks in which most tasks can wait, and makes room for the overdue one on nearby days.
import ./agenda { Agenda }
import ./days { Day }
import ./drawn { full_week }
import ./fixtures { monday }
import ./making_room
import ./model
import ./plan { Plan }
import ./tasks { Id, Task }

fn made_room(agenda: Agenda, day: Day) -> Agenda? {
  shown = making_room.preview(agenda, 0, Task { ..agenda.tasks[0], day }) catch _ { return none }
  shown.after
}

test "a task gives way only if it can wait and has to, and goes no further than it must" (
  seed: u32,
) {
  agenda = full_week(seed).agenda
  firm = model.without_those_that_can_wait(agenda)
  for day in monday..monday + 3 {
    wanted = model.put(firm, 0, Task { ..agenda.tasks[0], day })
    after = made_room(agenda, day) else {
      expect wanted is none
      continue
    }

    expect Plan.checked(after) is not none and after.tasks.keys() == agenda.tasks.keys()
    for id, was in agenda.tasks {
      if firm.tasks.has(id) {
        expect wanted is some(placed) and after.tasks[id] == placed.tasks[id]
      } else {
        for skipped in was.day..after.tasks[id].day {
          expect not model.suits(after, id, was, skipped)
        }
      }
    }
  }
}

// Who should stay on a day, going by where the tasks from other days have ended up.
fn stayers(agenda: Agenda, after: Agenda, residents: [Id], day: Day) -> List<Id> {
  var trial = after, staying = List<Id>()
  for id, was in agenda.tasks {
    if model.can_wait(agenda, id) and (was.day == day or after.tasks[id].day == day) {
      trial.tasks[id].day = day + 1
    }
  }

  for id in model.in_turn(agenda, residents) {
    if model.suits(trial, id, agenda.tasks[id], day) {
      trial.tasks[id].day = day
      staying.push(id)
    }
  }

  staying.sorted()
}

test "the right tasks stay, unless one that they wait on has given way to their day" (seed: u32) {
  agenda = full_week(seed).agenda
  waiting = agenda.tasks.keys().filter(id => model.can_wait(agenda, id))
  for landing in monday..monday + 3 {
    after = made_room(agenda, landing) else continue
    for day in monday - 1..monday + 5 {
      residents = waiting.filter(id => agenda.tasks[id].day == day)
      arrivals = waiting.filter(id => agenda.tasks[id].day < day and after.tasks[id].day == day)
      if residents.any(id => agenda.tasks[id].waits_on.any(other => arrivals.has(other))) {
        continue
      }

      expect residents.filter(id => after.tasks[id].day == day)
        == stayers(agenda, after, residents, day)
    }
  }
}

test "a task that gives way displaces only what waits on it" (seed: u32) {
  agenda = full_week(seed).agenda
  for day in monday..monday + 3 {
    after = made_room(agenda, day) else continue
    for id, was in agenda.tasks {
      if id == 0 or after.tasks[id] == was or not model.is_ready(after, was, was.day) { continue }
      expect after.tasks.any(
        (taker, now) => now.day == was.day
          and now != agenda.tasks[taker]
          and (not model.can_wait(agenda, taker) or model.chain_of(agenda, taker).has(id))
      )
    }
  }
}

test "making room in a full week gives every task the same day as in the model" (seed: u32) {
  agenda = full_week(seed).agenda
  for day in monday..monday + 3 {
    expect made_room(agenda, day) == model.make_room(agenda, 0, Task { ..agenda.tasks[0], day })
  }
}

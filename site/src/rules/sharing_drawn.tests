// Who gets a day, in drawn plans. Some tests check the finished plan without working out what it
// should be, and the others compare it with the model's.
import random
import ./agenda { Agenda }
import ./day_off
import ./days { Day }
import ./drawn { crowded }
import ./fixtures { agenda_of, chore, monday }
import ./knock_on
import ./making_room
import ./model
import ./tasks { Id, Task }

const tuesday: Day = monday + 1
const wednesday: Day = monday + 2

type Change = day_off | deferral | making_room

// `turns` has the tasks that the change may move, in the order that they pick.
data Outcome { before: Agenda, after: Agenda, turns: List<Id> }

// Tuesday's tasks get pushed into a Wednesday whose own tasks wait on them. Task 0 is overdue.
// It's deferred to Wednesday, or room is made for it to fill Tuesday.
fn contested(edit rng: random.Rng, change: Change) -> Agenda {
  minutes = if change == :making_room { 300 } else { 5 + 5 * rng.below(4) }
  var agenda = agenda_of([chore(minutes, monday - 1, deadline: tuesday)])
  agenda.free.set(tuesday, 300)
  first_resident = 3 + rng.below(3)
  for id in 1..first_resident + 1 + rng.below(4) {
    is_resident = id >= first_resident
    var task = if is_resident {
      chore(5 + 5 * rng.below(8), wednesday)
    } else {
      chore(5 + 5 * rng.below(12), tuesday)
    }

    task.waits_on = List.filled_by(rng.below(if is_resident { 3 } else { 2 }), _ => rng.below(id))
    task.times_put_off = rng.below(3)
    if change == :deferral { task.waits_on.push(0) }
    if change != :making_room and rng.chance(0.5) { task.deadline = Day(wednesday + rng.below(4)) }
    if rng.chance(0.05) { task.status = :delegated("Sam") }
    if model.suits(agenda, id, task, task.day) { agenda.tasks[id] = task }
  }

  agenda
}

fn outcome_of(before: Agenda, change: Change) -> Outcome {
  others = before.tasks.keys()[1..]
  after = match change {
    :day_off => day_off.preview(before, tuesday).after
    :deferral => knock_on.preview(before, 0, Task { ..before.tasks[0], day: wednesday }).after
    :making_room => making_room.preview(before, 0, Task { ..before.tasks[0], day: tuesday }).after
  }

  turns = if change == :making_room {
    model.in_turn(before, others)
  } else {
    model.by_urgency(before, others)
  }

  Outcome { before, after, turns }
}

fn outcomes(seed: u32, change: Change) -> List<Outcome> {
  var rng = random.new(seed)
  List.filled_by(10, _ => outcome_of(contested(edit rng, change), change))
}

// Those of these tasks that were pushed to the day.
fn Outcome.arrivals(self, among: [Id], day: Day) -> List<Id> {
  among.filter(id => @before.tasks[id].day < day and @after.tasks[id].day == day)
}

fn Outcome.would_suit(self, id: Id, day: Day, without: [Id]) -> Bool {
  var rest = copy @after
  rest.tasks.retain((other, _) => not without.has(other))
  model.suits(rest, id, @before.tasks[id], day)
}

test "only tasks that stay on a day, or that pick before it, keep a task off that day" (
  seed: u32,
  change: Change,
) {
  for out in outcomes(seed, change) {
    for turn, id in out.turns {
      for day in out.before.tasks[id].day..out.after.tasks[id].day {
        expect not out.would_suit(id, day, out.arrivals(out.turns[turn + 1..], day))
      }
    }
  }
}

test "only tasks that stay, or that it waits on, cost a task its place on its day" (
  seed: u32,
  change: Change,
) {
  for out in outcomes(seed, change) {
    for id in out.turns {
      day = out.before.tasks[id].day
      arrivals = out.arrivals(out.turns, day)
      if arrivals.any(other => model.chain_of(out.before, other).has(id)) { continue }
      expect out.after.tasks[id].day == day or not out.would_suit(id, day, arrivals)
    }
  }
}

test "a contested Wednesday is shared out just as in the model" (seed: u32, change: Change) {
  for out in outcomes(seed, change) {
    moved = out.after.tasks[0]
    expect out.after == match change {
      :day_off => model.take_day_off(out.before, tuesday)
      :deferral => model.put(out.before, 0, moved)
      :making_room => model.make_room(out.before, 0, moved)
    }
  }
}

// The rest of these tests try each task of a crowded plan on each nearby day, or take that day off.
fn expect_cause_for_each_push(agenda: Agenda, after: Agenda, id: Id) {
  for other, was in agenda.tasks {
    now = after.tasks[other]
    if other == id or now == was { continue }
    expect model.chain_of(agenda, id).has(other)
    for day in was.day..now.day { expect not model.suits(after, other, was, day) }

    // If it's pushed only for room, then something that it waits on has come to its day.
    if model.is_ready(after, was, was.day) {
      expect after.tasks.any(
        (taker, task) => task.day == was.day
          and (taker == id or task != agenda.tasks[taker])
          and model.chain_of(agenda, taker).has(other)
      )
    }
  }
}

test "no task is pushed without cause, or further than it has to be" (seed: u32) {
  agenda = crowded(seed).agenda
  for id, task in agenda.tasks {
    for day in monday..monday + 4 {
      shown = knock_on.preview(agenda, id, Task { ..task, day }) catch _ { continue }
      expect_cause_for_each_push(agenda, shown.after, id)
    }
  }
}

test "a move pushes the same tasks, to the same days, as in the model" (seed: u32) {
  agenda = crowded(seed).agenda
  for id, task in agenda.tasks {
    for day in monday..monday + 4 {
      moved = Task { ..task, day }
      match model.put(agenda, id, moved) {
        some(wanted) => expect knock_on.preview(agenda, id, moved).after == wanted
        none => expect knock_on.preview(agenda, id, moved) fails _
      }
    }
  }
}

test "a day off moves the same tasks, to the same days, as in the model" (seed: u32) {
  agenda = crowded(seed).agenda
  for day in monday..monday + 4 {
    match model.take_day_off(agenda, day) {
      some(wanted) => expect day_off.preview(agenda, day).after == wanted
      none => expect day_off.preview(agenda, day) fails _
    }
  }
}

test "a day off only pushes a task from another day for one that it waits on" (seed: u32) {
  agenda = crowded(seed).agenda
  for day in monday + 1..monday + 4 {
    shown = day_off.preview(agenda, day) catch :ticked_off(_) { continue }
    for id in shown.pushed {
      was = agenda.tasks[id]
      expect (was.day == day and was.status == :to_do)
        or shown.pushed.any(
          taker => taker != id
            and model.chain_of(agenda, taker).has(id)
            and shown.after.tasks[taker].day >= was.day
        )
    }
  }
}

// Draws plans in which Tuesday's tasks are pushed into a Wednesday whose own tasks wait on them.
// The finished plan is checked for who got each day, without working out what it should be.
import random
import ./agenda { Agenda }
import ./day_off
import ./days { Day }
import ./fixtures { agenda_of, chore, monday }
import ./knock_on
import ./making_room
import ./model
import ./tasks { Id, Task }

const tuesday: Day = monday + 1
const wednesday: Day = monday + 2

type Change = day_off | deferral | making_room

// `turns` has the tasks that the change may move, in the order that they pick.
data Outcome { before: Agenda, after: Agenda, turns: List<Id> }

// Task 0 is overdue. It's deferred to Wednesday, or room is made for it to fill Tuesday.
fn contested(edit rng: random.Rng, change: Change) -> Agenda {
  minutes = if change == :making_room { 300 } else { 5 + 5 * rng.below(4) }
  var week = agenda_of([chore(minutes, monday - 1, deadline: tuesday)])
  week.free.set(tuesday, 300)
  first_resident = 3 + rng.below(3)
  for id in 1..first_resident + 1 + rng.below(4) {
    is_resident = id >= first_resident
    var task = if is_resident {
      chore(5 + 5 * rng.below(8), wednesday)
    } else {
      chore(5 + 5 * rng.below(12), tuesday)
    }

    task.waits_on = List.filled_by(rng.below(if is_resident { 3 } else { 2 }), _ => rng.below(id))
    task.times_put_off = rng.below(3)
    if change == :deferral { task.waits_on.push(0) }
    if change != :making_room and rng.chance(0.5) { task.deadline = Day(wednesday + rng.below(4)) }
    if rng.chance(0.05) { task.status = :delegated("Sam") }
    if model.suits(week, id, task, task.day) { week.tasks[id] = task }
  }

  week
}

fn outcome_of(before: Agenda, change: Change) -> Outcome {
  others = before.tasks.keys()[1..]
  after = match change {
    :day_off => day_off.preview(before, tuesday).after
    :deferral => knock_on.preview(before, 0, Task { ..before.tasks[0], day: wednesday }).after
    :making_room => making_room.preview(before, 0, Task { ..before.tasks[0], day: tuesday }).after
  }

  turns = if change == :making_room {
    model.in_turn(before, others)
  } else {
    model.by_urgency(before, others)
  }

  Outcome { before, after, turns }
}

fn outcomes(seed: u32, change: Change) -> List<Outcome> {
  var rng = random.new(seed)
  List.filled_by(10, _ => outcome_of(contested(edit rng, change), change))
}

// Those of these tasks that were pushed to the day.
fn Outcome.arrivals(self, among: [Id], day: Day) -> List<Id> {
  among.filter(id => @before.tasks[id].day < day and @after.tasks[id].day == day)
}

fn Outcome.would_suit(self, id: Id, day: Day, without: [Id]) -> Bool {
  var rest = copy @after
  rest.tasks.retain((other, _) => not without.has(other))
  model.suits(rest, id, @before.tasks[id], day)
}

test "only tasks that stay on a day, or that pick before it, keep a task off that day" (
  seed: u32,
  change: Change,
) {
  for out in outcomes(seed, change) {
    for turn, id in out.turns {
      for day in out.before.tasks[id].day..out.after.tasks[id].day {
        expect not out.would_suit(id, day, out.arrivals(out.turns[turn + 1..], day))
      }
    }
  }
}

test "only tasks that stay, or that it waits on, cost a task its place on its day" (
  seed: u32,
  change: Change,
) {
  for out in outcomes(seed, change) {
    for id in out.turns {
      day = out.before.tasks[id].day
      arrivals = out.arrivals(out.turns, day)
      if arrivals.any(other => model.chain_of(out.before, other).has(id)) { continue }
      expect out.after.tasks[id].day == day or not out.would_suit(id, day, arrivals)
    }
  }
}

test "every task goes to the same day as in the model" (seed: u32, change: Change) {
  for out in outcomes(seed, change) {
    moved = out.after.tasks[0]
    expect out.after == match change {
      :day_off => model.take_day_off(out.before, tuesday)
      :deferral => model.put(out.before, 0, moved)
      :making_room => model.make_room(out.before, 0, moved)
    }
  }
}

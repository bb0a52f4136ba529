// Draws all that a person can do, and compares each move with the plain version in model.tests.
import json
import ./agenda { Agenda }
import ./days { Day, FreeMinutes, FreeTime }
import ./decisions { Decision }
import ./editing
import ./fixtures { agreeing_to, chore, monday, reckoning_of }
import ./free_minutes
import ./marking
import ./model
import ./reckoning { Reckoning }
import ./refusals { Refusal }
import ./splitting { Step }
import ./tasks { Id, Minutes, Task }

type Small = Int where 0 <= it <= 5

const lengths: List<Minutes> = [10, 20, 25, 30, 40, 50]
const free_lengths: List<FreeMinutes> = [60, 30, 90, 0, 45, 20]

// A task is drawn as a u8, which `pick` turns into one that's in the plan.
data Form { size: Small, waits_on: List<u8>, deadline: Small? }

type Move =
  | add(form: Form, day: Small)
  | on_task(task: u8, change: Change)
  | free_on(days: Small, size: Small)
  | usually_free(weekday: u8, size: Small)
  | day_off(days: Small)
  | turn(days: Small)

// The model is too slow for hundreds of tasks.
type Moves = List<Move> where it.size <= 60

type Change =
  | defer(days: Small)
  | delegate(days: Small)
  | do_today
  | make_room(days: Small)
  | drop
  | finish
  | correct(form: Form)
  | tick_or_untick
  | reconsider
  | split(size: Small, has_three_steps: Bool)

fn pick(agenda: Agenda, number: u8) -> Id? {
  copy agenda.tasks.keys().get(number % max(agenda.tasks.size, 1))
}

fn filled_in(agenda: Agenda, task: Task, form: Form) -> Task {
  Task {
    ..task,
    minutes: lengths[form.size],
    waits_on: form.waits_on.filter_map(number => pick(agenda, number)),
    deadline: form.deadline.map(days => Day(agenda.today + days)),
  }
}

// Every deadline is given up, so that the moves go as far as they can.
fn insist(edit reckoning: Reckoning, id: Id, decision: Decision) {
  reckoning.decide(id, decision, agreeing_to(reckoning.outlook(id, decision)))
}

fn compare(edit reckoning: Reckoning, expected: Agenda?, change: fn(edit Reckoning) fails Refusal) {
  before = copy reckoning
  change(edit reckoning) catch _ {
    expect expected is none and reckoning == before
    return
  }

  agenda = reckoning.plan.agenda
  wanted = expected else panic("this should have been refused")
  expect agenda.tasks == wanted.tasks and agenda.today == wanted.today
  expect every day in agenda.today..agenda.today + 14 {
    agenda.free.on(day) == model.free_on(wanted, day)
  }

  expect agenda.tasks.all((id, _) => id < reckoning.next_id)
}

fn decide(edit reckoning: Reckoning, id: Id, decision: Decision) {
  expected = model.decide(reckoning.plan.agenda, id, decision)
  compare(edit reckoning, expected, it => insist(edit it, id, decision))
}

fn save(edit reckoning: Reckoning, id: Id?, task: Task) {
  place = id else reckoning.next_id
  agreed = agreeing_to(editing.outlook_of_saving(reckoning, place, task))
  expected = model.save(reckoning.plan.agenda, place, task)
  compare(edit reckoning, expected, it => editing.save(edit it, id, task, agreed))
}

fn change_task(edit reckoning: Reckoning, id: Id, change: Change) {
  agenda = copy reckoning.plan.agenda
  task = agenda.tasks[id]

  // The page offers nothing else for a task that's ticked off.
  match if task.is_open() { change } else { :tick_or_untick } {
    :defer(days) => decide(edit reckoning, id, :defer(agenda.today + days))
    :delegate(days) => decide(edit reckoning, id, :delegate("Sam", agenda.today + days))
    :do_today => decide(edit reckoning, id, :do_today)
    // The page only makes room to save a deadline, and so never for a task that can wait.
    :make_room(_) if model.can_wait(agenda, id) => {}
    :make_room(0) => decide(edit reckoning, id, :do_making_room)
    :make_room(days) => decide(edit reckoning, id, :defer_making_room(agenda.today + days))
    :drop => decide(edit reckoning, id, :drop)
    :finish => decide(edit reckoning, id, :finish)
    :correct(form) => save(edit reckoning, id, filled_in(agenda, task, form))
    :tick_or_untick => {
      is_done = task.is_open()
      expected = model.tick(agenda, id, is_done)
      compare(edit reckoning, expected, it => marking.tick(edit it, id, is_done))
    }
    :reconsider => {
      kept = Task { ..task, reason: "It matters", is_reconsidered: true }
      compare(
        edit reckoning,
        model.put(agenda, id, kept),
        it => marking.reconsider(edit it, id, kept.reason),
      )
    }
    :split(size, has_three_steps) => {
      var parts: List<Minutes> = [8, lengths[size]]
      if has_three_steps { parts.push(9) }
      steps = parts.map(minutes => Step { title: "Step", minutes })
      expected = model.split(agenda, id, reckoning.next_id, parts)
      compare(edit reckoning, expected, it => splitting.split(edit it, id, steps))
    }
  }
}

fn make(edit reckoning: Reckoning, move: Move) {
  agenda = copy reckoning.plan.agenda
  var free = copy agenda.free
  match move {
    :add(form, day) =>
      save(edit reckoning, none, filled_in(agenda, chore(1, agenda.today + day - 3), form))
    :on_task(number, change) =>
      change_task(edit reckoning, pick(agenda, number) else return, change)
    :free_on(days, size) => {
      (day, minutes) = (Day(agenda.today + days), free_lengths[size])
      free.exceptions[day] = minutes
      compare(
        edit reckoning,
        model.set_free(agenda, free),
        it => free_minutes.set_free_on(edit it, day, minutes),
      )
    }
    :usually_free(number, size) => {
      (weekday, minutes) = (number % 7, free_lengths[size])
      free.usual[weekday] = minutes
      expected = model.set_free(agenda, free)
      compare(
        edit reckoning,
        expected,
        it => free_minutes.set_usually_free(edit it, weekday, minutes),
      )
    }
    :day_off(days) => {
      day = Day(agenda.today + days)
      agreed = agreeing_to(free_minutes.outlook_of_day_off(reckoning, day))
      expected = model.take_day_off(agenda, day)
      compare(edit reckoning, expected, it => free_minutes.take_day_off(edit it, day, agreed))
    }
    :turn(days) => {
      today = Day(agenda.today + days - 2)
      compare(edit reckoning, model.turn_to(agenda, today), it => it.turn_to(today))
    }
  }
}

// The tasks fork and join, and the days are uneven, so that even the first move has to choose.
fn tangle() -> Reckoning {
  var reckoning = reckoning_of([
    Task { ..chore(30, monday - 2), times_put_off: 2 },
    chore(40, monday - 1, waits_on: [0]),
    chore(20, monday, waits_on: [0]),
    chore(25, monday, waits_on: [0], deadline: monday + 4),
    Task { ..chore(10, monday + 1, waits_on: [0, 1, 2], deadline: monday + 3), times_put_off: 3 },
    Task { ..chore(10, monday - 1), times_put_off: 4 },
  ])
  reckoning.plan.set_free(FreeTime { usual: [60, 30, 90, 0, 45, 20, 50] })
  reckoning
}

fn finish_review(edit reckoning: Reckoning) {
  // The moves may have left no day that's long enough for some task.
  free_minutes.set_usually_free(edit reckoning, 6, 90)
  for _ in 0..reckoning.queue().size {
    id = reckoning.queue()[0]
    agenda = copy reckoning.plan.agenda
    task = agenda.tasks[id]
    expect agenda.awaited(task).all(other => not agenda.tasks[other].is_overdue(agenda.today))
    offer = decisions.offer(agenda, id, task) else panic("every task here fits in a Sunday")
    if task.is_stuck() { marking.reconsider(edit reckoning, id, "It matters") }
    decide(edit reckoning, id, :defer(offer))
  }

  expect reckoning.queue() == []
}

test "each move agrees with the model, and then taking each offer ends the review" (moves: Moves) {
  var reckoning = tangle()
  for move in moves {
    make(edit reckoning, move)
    expect reckoning.queue() == model.queue(reckoning.plan.agenda)
  }

  expect json.try_decode<Reckoning>(json.encode(reckoning)) == reckoning
  finish_review(edit reckoning)
}

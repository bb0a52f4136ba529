// Draws all that a person can do, and compares each move with the plain version in model.tests.
import json
import ./agenda { Agenda }
import ./days { Day, FreeMinutes, FreeTime }
import ./decisions { Decision }
import ./editing { Step }
import ./fixtures { agreeing_to, chore, monday, reckoning_of }
import ./model
import ./reckoning { Reckoning }
import ./refusals { Refusal }
import ./tasks { Id, Minutes, Task }

type Small = Int where 0 <= it <= 5

const lengths: List<Minutes> = [10, 20, 25, 30, 40, 50]
const free_lengths: List<FreeMinutes> = [60, 30, 90, 0, 45, 20]

// A task is drawn as a u8, which `pick` turns into one that's in the plan.
data Form { size: Small, waits_on: List<u8>, deadline: Small? }

type Move =
  | add(form: Form, day: Small)
  | on_task(task: u8, change: Change)
  | free_on(days: Small, size: Small)
  | usually_free(weekday: u8, size: Small)
  | day_off(days: Small)
  | turn(days: Small)

// The model is too slow for hundreds of tasks.
type Moves = List<Move> where it.size <= 60

type Change =
  | defer(days: Small)
  | delegate(days: Small)
  | do_today
  | make_room(days: Small)
  | drop
  | finish
  | correct(form: Form)
  | tick_or_untick
  | reconsider
  | split(size: Small, has_three_steps: Bool)

fn pick(week: Agenda, number: u8) -> Id? {
  copy week.tasks.keys().get(number % max(week.tasks.size, 1))
}

fn filled_in(week: Agenda, task: Task, form: Form) -> Task {
  Task {
    ..task,
    minutes: lengths[form.size],
    waits_on: form.waits_on.filter_map(number => pick(week, number)),
    deadline: form.deadline.map(days => Day(week.today + days)),
  }
}

// Every deadline is given up, so that the moves go as far as they can.
fn insist(edit review: Reckoning, id: Id, decision: Decision) {
  review.decide(id, decision, agreeing_to(review.outlook(id, decision)))
}

fn compare(edit review: Reckoning, expected: Agenda?, change: fn(edit Reckoning) fails Refusal) {
  before = copy review
  change(edit review) catch _ {
    expect expected is none and review == before
    return
  }

  week = review.plan.agenda
  wanted = expected else panic("this should have been refused")
  expect week.tasks == wanted.tasks and week.today == wanted.today
  expect every day in week.today..week.today + 14 {
    week.free.on(day) == model.free_on(wanted, day)
  }

  expect week.tasks.all((id, _) => id < review.next_id)
}

fn decide(edit review: Reckoning, id: Id, decision: Decision) {
  expected = model.decide(review.plan.agenda, id, decision)
  compare(edit review, expected, it => insist(edit it, id, decision))
}

fn save(edit review: Reckoning, id: Id?, task: Task) {
  place = id else review.next_id
  agreed = agreeing_to(editing.outlook_of_saving(review, place, task))
  expected = model.save(review.plan.agenda, place, task)
  compare(edit review, expected, it => editing.save(edit it, id, task, agreed))
}

fn change_task(edit review: Reckoning, id: Id, change: Change) {
  week = copy review.plan.agenda
  task = week.tasks[id]

  // The page offers nothing else for a task that's ticked off.
  match if task.is_open() { change } else { :tick_or_untick } {
    :defer(days) => decide(edit review, id, :defer(week.today + days))
    :delegate(days) => decide(edit review, id, :delegate("Sam", week.today + days))
    :do_today => decide(edit review, id, :do_today)
    // The page only makes room to save a deadline, and so never for a task that can wait.
    :make_room(_) if model.can_wait(week, id) => {}
    :make_room(0) => decide(edit review, id, :do_making_room)
    :make_room(days) => decide(edit review, id, :defer_making_room(week.today + days))
    :drop => decide(edit review, id, :drop)
    :finish => decide(edit review, id, :finish)
    :correct(form) => save(edit review, id, filled_in(week, task, form))
    :tick_or_untick => {
      is_done = task.is_open()
      expected = model.tick(week, id, is_done)
      compare(edit review, expected, it => editing.tick(edit it, id, is_done))
    }
    :reconsider => {
      kept = Task { ..task, reason: "It matters", is_reconsidered: true }
      compare(
        edit review,
        model.put(week, id, kept),
        it => editing.reconsider(edit it, id, kept.reason),
      )
    }
    :split(size, has_three_steps) => {
      var parts: List<Minutes> = [8, lengths[size]]
      if has_three_steps { parts.push(9) }
      steps = parts.map(minutes => Step { title: "Step", minutes })
      expected = model.split(week, id, review.next_id, parts)
      compare(edit review, expected, it => editing.split(edit it, id, steps))
    }
  }
}

fn make(edit review: Reckoning, move: Move) {
  week = copy review.plan.agenda
  var free = copy week.free
  match move {
    :add(form, day) =>
      save(edit review, none, filled_in(week, chore(1, week.today + day - 3), form))
    :on_task(number, change) => change_task(edit review, pick(week, number) else return, change)
    :free_on(days, size) => {
      (day, minutes) = (Day(week.today + days), free_lengths[size])
      free.exceptions[day] = minutes
      compare(
        edit review,
        model.set_free(week, free),
        it => editing.set_free_on(edit it, day, minutes),
      )
    }
    :usually_free(number, size) => {
      (weekday, minutes) = (number % 7, free_lengths[size])
      free.usual[weekday] = minutes
      expected = model.set_free(week, free)
      compare(edit review, expected, it => editing.set_usually_free(edit it, weekday, minutes))
    }
    :day_off(days) => {
      day = Day(week.today + days)
      agreed = agreeing_to(editing.outlook_of_day_off(review, day))
      expected = model.take_day_off(week, day)
      compare(edit review, expected, it => editing.take_day_off(edit it, day, agreed))
    }
    :turn(days) => {
      today = Day(week.today + days - 2)
      compare(edit review, model.turn_to(week, today), it => it.turn_to(today))
    }
  }
}

// The tasks fork and join, and the days are uneven, so that even the first move has to choose.
fn tangle() -> Reckoning {
  var review = reckoning_of([
    Task { ..chore(30, monday - 2), times_put_off: 2 },
    chore(40, monday - 1, waits_on: [0]),
    chore(20, monday, waits_on: [0]),
    chore(25, monday, waits_on: [0], deadline: monday + 4),
    Task { ..chore(10, monday + 1, waits_on: [0, 1, 2], deadline: monday + 3), times_put_off: 3 },
    Task { ..chore(10, monday - 1), times_put_off: 4 },
  ])
  review.plan.set_free(FreeTime { usual: [60, 30, 90, 0, 45, 20, 50] })
  review
}

fn finish_review(edit review: Reckoning) {
  // The moves may have left no day that's long enough for some task.
  editing.set_usually_free(edit review, 6, 90)
  for _ in 0..review.queue().size {
    id = review.queue()[0]
    week = copy review.plan.agenda
    task = week.tasks[id]
    expect week.awaited(task).all(other => not week.tasks[other].is_overdue(week.today))
    offer = decisions.offer(week, id, task) else panic("every task here fits in a Sunday")
    if task.is_stuck() { editing.reconsider(edit review, id, "It matters") }
    decide(edit review, id, :defer(offer))
  }

  expect review.queue() == []
}

test "each move agrees with the model, and then taking each offer ends the review" (moves: Moves) {
  var review = tangle()
  for move in moves {
    make(edit review, move)
    expect review.queue() == model.queue(review.plan.agenda)
  }

  expect json.try_decode<Reckoning>(json.encode(review)) == review
  finish_review(edit review)
}

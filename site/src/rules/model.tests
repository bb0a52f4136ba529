// A slow, plain version of the rules, for moves.tests to compare with. It shares only their types,
// so don't call their helpers from here. A change gives none if it should be refused.
import time
import ./agenda { Agenda }
import ./days { Day, FreeTime }
import ./decisions { Decision }
import ./tasks { Id, Minutes, Task }

pub fn free_on(agenda: Agenda, day: Day) -> Int {
  agenda.free.exceptions.get(day)
    else agenda.free.usual[time.Date.from_day_number(day).weekday() - 1]
}

fn minutes_taken(task: Task) -> Int {
  if task.status is :delegated(_) { 0 } else { task.minutes }
}

fn is_overdue(agenda: Agenda, task: Task) -> Bool {
  task.status != :ticked and (task.day < agenda.today or task.missed_day is not none)
}

pub fn is_ready(agenda: Agenda, task: Task, day: Day) -> Bool {
  task.status == :ticked
    or agenda.tasks.all(
      (id, other) => not task.waits_on.has(id) or other.status == :ticked or other.day <= day
    )
}

pub fn suits(agenda: Agenda, id: Id, task: Task, day: Day) -> Bool {
  var total = minutes_taken(task)
  for other, beside in agenda.tasks {
    if other != id and beside.day == day { total += minutes_taken(beside) }
  }

  is_ready(agenda, task, day) and (day < agenda.today or total <= free_on(agenda, day))
}

// The task and all that it holds up.
pub fn chain_of(agenda: Agenda, id: Id) -> List<Id> {
  var chain: List<Id> = [id], known = 0
  while known < chain.size {
    known = chain.size
    for other, task in agenda.tasks {
      is_held = task.status != :ticked and task.waits_on.any(awaited => chain.has(awaited))
      if is_held and not chain.has(other) { chain.push(other) }
    }
  }

  chain
}

fn needed_by(agenda: Agenda, id: Id) -> Int {
  deadlines: List<Int> = chain_of(agenda, id).filter_map(other => agenda.tasks[other].deadline)
  deadlines.min() else Int.max_value()
}

pub fn queue(agenda: Agenda) -> List<Id> {
  overdue = agenda.tasks.keys().filter(id => is_overdue(agenda, agenda.tasks[id]))
  overdue.sorted_by(id => (needed_by(agenda, id), agenda.tasks[id].day, -chain_of(agenda, id).size))
}

fn moved_to(agenda: Agenda, task: Task, day: Day) -> Task {
  if day == task.day { return task }
  missed_day = if is_overdue(agenda, task) { some(task.missed_day else task.day) } else { none }
  Task { ..task, day, missed_day, is_promised: false }
}

// A task may take the minutes of all that it holds up.
fn without_chain(take agenda: Agenda, id: Id) -> Agenda {
  chain = chain_of(agenda, id)
  agenda.tasks.retain((other, _) => not chain.has(other))
  agenda
}

fn on_first_day_that_suits(agenda: Agenda, id: Id, task: Task) -> Task? {
  rest = without_chain(agenda, id)
  for day in task.day..task.day + 400 {
    if suits(rest, id, task, day) { return moved_to(agenda, task, day) }
  }

  none
}

pub fn put(take agenda: Agenda, id: Id, task: Task) -> Agenda? {
  if chain_of(agenda, id).any(other => task.waits_on.has(other)) { return none }
  var done = without_chain(agenda, id)
  if not suits(done, id, task, task.day) { return none }
  agenda.tasks[id] = task
  done.tasks[id] = task
  push_the_rest(agenda, done, by_urgency(agenda, missing_from(done, agenda)))
}

pub fn by_urgency(agenda: Agenda, ids: [Id]) -> List<Id> {
  ids.sorted_by(id => (needed_by(agenda, id), -chain_of(agenda, id).size, agenda.tasks[id].day))
}

fn missing_from(done: Agenda, agenda: Agenda) -> List<Id> {
  agenda.tasks.keys().filter(id => not done.tasks.has(id))
}

// Finds a day for each task that isn't in `done`. `turns` has those, in the order that they pick.
fn push_the_rest(take agenda: Agenda, take done: Agenda, turns: [Id]) -> Agenda? {
  first = turns.map(other => agenda.tasks[other].day).min() else return agenda
  for day in first..first + 800 {
    left = turns.filter(other => not done.tasks.has(other))
    if left.is_empty() { break }
    share_out(agenda, edit done, left.filter(other => agenda.tasks[other].day <= day), day)
  }

  for other in turns { agenda.tasks[other] = try done.tasks.get(other) }
  agenda
}

pub fn take_day_off(take agenda: Agenda, day: Day) -> Agenda? {
  if day <= agenda.today { return none }
  agenda.free.exceptions[day] = 0
  var done = copy agenda
  for id, task in agenda.tasks {
    if task.day == day and task.status == :ticked { return none }
    if task.day == day and task.status == :to_do { done = without_chain(done, id) }
  }

  push_the_rest(agenda, done, by_urgency(agenda, missing_from(done, agenda)))
}

pub fn can_wait(agenda: Agenda, id: Id) -> Bool {
  agenda.tasks[id].status != :ticked
    and chain_of(agenda, id)
      .all(other => agenda.tasks[other].deadline is none and not agenda.tasks[other].is_promised)
}

pub fn without_those_that_can_wait(agenda: Agenda) -> Agenda {
  var firm = agenda
  firm.tasks.retain((id, _) => not can_wait(agenda, id))
  firm
}

pub fn in_turn(agenda: Agenda, take left: List<Id>) -> List<Id> {
  free = left.filter(id => not agenda.tasks[id].waits_on.any(other => left.has(other)))
  first = free.min_by(id => {
    task = agenda.tasks[id]
    (task.day, min(minutes_taken(task), 1), -task.times_put_off, -task.minutes, id)
  }) else return []

  [first] + in_turn(agenda, left.filter(id => id != first))
}

// This is for a task that can't wait itself, since no other is offered a way out.
pub fn make_room(take agenda: Agenda, id: Id, task: Task) -> Agenda? {
  done = try put(without_those_that_can_wait(agenda), id, task)
  for other, placed in done.tasks { agenda.tasks[other] = placed }
  push_the_rest(agenda, done, in_turn(agenda, missing_from(done, agenda)))
}

// The tasks that stay keep their minutes, and the others pick in turn from the rest.
fn share_out(agenda: Agenda, edit done: Agenda, turns: [Id], day: Day) {
  keeping = stayers(agenda, done, turns, day)
  for id in turns {
    if can_go(agenda, done, keeping, id, day) {
      done.tasks[id] = moved_to(agenda, agenda.tasks[id], day)
    }
  }
}

fn stayers(agenda: Agenda, done: Agenda, turns: [Id], day: Day) -> List<Id> {
  could_stay = turns.filter(id => {
    with_awaited = turns.filter(other => chain_of(agenda, other).has(id))
    agenda.tasks[id].day == day and can_all_go(agenda, done, with_awaited, day)
  })

  var keeping = List<Id>(), left_out = List<Id>()
  loop {
    keeping.clear()
    for id in could_stay {
      is_cut_off =
        could_stay.any(other => not keeping.has(other) and agenda.tasks[id].waits_on.has(other))
      if not left_out.has(id)
          and not is_cut_off
          and has_room_for(agenda, done, keeping + [id], day) {
        keeping.push(id)
      }
    }

    left_out.push(left_waiting(agenda, done, turns, keeping, day).last() else break)
  }

  loop {
    keeping.push(
      could_stay.first_where(
        id => not keeping.has(id)
          and has_room_for(agenda, done, keeping + [id], day)
          and left_waiting(agenda, done, turns, keeping + [id], day).is_empty()
      ) else return keeping
    )
  }
}

// Tries the day, up to the first pick that would take the minutes of one of `keeping`. Gives those
// of them that are then still without something that they wait on.
fn left_waiting(
  agenda: Agenda,
  take done: Agenda,
  turns: [Id],
  keeping: [Id],
  day: Day,
) -> List<Id> {
  for id in turns {
    if can_go(agenda, done, keeping, id, day) {
      done.tasks[id] = moved_to(agenda, agenda.tasks[id], day)
    } else if can_go(
      agenda,
      done,
      keeping.filter(other => not chain_of(agenda, id).has(other)),
      id,
      day,
    ) {
      break
    }
  }

  keeping.filter(
    id => turns.any(
      other => chain_of(agenda, other).has(id)
        and not keeping.has(other)
        and not done.tasks.has(other)
    )
  )
}

fn has_room_for(agenda: Agenda, done: Agenda, ids: [Id], day: Day) -> Bool {
  var total = ids.sum(id => minutes_taken(agenda.tasks[id]))
  for id, task in done.tasks {
    if task.day == day and not ids.has(id) { total += minutes_taken(task) }
  }

  day < agenda.today or total <= free_on(agenda, day)
}

fn can_all_go(agenda: Agenda, done: Agenda, ids: [Id], day: Day) -> Bool {
  has_room_for(agenda, done, ids, day) and ids.all(id => is_ready(done, agenda.tasks[id], day))
}

fn can_go(agenda: Agenda, done: Agenda, keeping: [Id], id: Id, day: Day) -> Bool {
  task = agenda.tasks[id]
  task.waits_on.all(other => done.tasks.has(other) or not agenda.tasks.has(other))
    and is_ready(done, task, day)
    and has_room_for(agenda, done, keeping.filter(other => other != id) + [id], day)
}

pub fn save(agenda: Agenda, id: Id, task: Task) -> Agenda? {
  put(agenda, id, try on_first_day_that_suits(agenda, id, task))
}

// A tick is refused if it would move another task.
pub fn tick(agenda: Agenda, id: Id, is_done: Bool) -> Agenda? {
  after =
    try put(agenda, id, Task { ..agenda.tasks[id], status: if is_done { :ticked } else { :to_do } })
  if after.tasks.any((other, task) => task.day != agenda.tasks[other].day) { none } else { after }
}

pub fn decide(take agenda: Agenda, id: Id, decision: Decision) -> Agenda? {
  was = copy agenda.tasks[id]
  var task = Task {
    ..was,
    status: :to_do,
    missed_day: none,
    is_promised: decision is :do_today | :do_making_room,
  }

  var is_put_off = false
  match decision {
    :do_today | :do_making_room => {
      is_asked = is_overdue(agenda, was) or was.status is :delegated(_)
      if is_asked and was.times_put_off >= 4 and not was.is_reconsidered { return none }
      task.day = agenda.today
    }
    :defer(day) | :defer_making_room(day) => {
      if day <= agenda.today { return none }
      task.day = day
      is_put_off = day > was.day or is_overdue(agenda, was) or was.status is :delegated(_)
    }
    :delegate(person, back) => {
      (task.day, task.status) = (back, :delegated(person))
      is_put_off = was.status is :delegated(_) and (is_overdue(agenda, was) or back > was.day)
    }
    :finish if was.status == :to_do and was.day == agenda.today and not is_overdue(agenda, was) =>
      return tick(agenda, id, true)
    :drop | :finish => {
      agenda.tasks.swap_remove(id)
      return agenda
    }
  }

  if is_put_off {
    if was.times_put_off >= 3 and not was.is_reconsidered { return none }
    task.times_put_off += 1
    task.is_reconsidered = false
  }

  if decision is :do_making_room | :defer_making_room(_) { return make_room(agenda, id, task) }
  put(agenda, id, task)
}

pub fn split(take agenda: Agenda, id: Id, next_id: Id, lengths: [Minutes]) -> Agenda? {
  whole = try agenda.tasks.swap_remove(id)
  var waits_on = whole.waits_on
  for at, minutes in lengths {
    is_last = at == lengths.size - 1
    step_id = if is_last { id } else { next_id + at }
    step = Task {
      title: "Step",
      minutes,
      day: whole.day,
      waits_on,
      missed_day: whole.missed_day,
      deadline: whole.deadline,
    }

    if minutes >= whole.minutes or not suits(agenda, step_id, step, step.day) { return none }
    for _, edit other in agenda.tasks {
      if other.waits_on.has(id) and not is_last { other.waits_on.push(step_id) }
    }

    agenda.tasks[step_id] = step
    waits_on.push(step_id)
  }

  agenda
}

pub fn set_free(take agenda: Agenda, free: FreeTime) -> Agenda? {
  agenda.free = free
  if agenda.tasks.all((id, task) => suits(agenda, id, task, task.day)) { agenda } else { none }
}

pub fn turn_to(agenda: Agenda, today: Day) -> Agenda {
  if today == agenda.today { return agenda }
  var turned = Agenda { today }
  for id, task in agenda.tasks {
    if task.day < today and task.status == :ticked { continue }
    turned.tasks[id] = if task.day < today and task.is_promised {
      count = task.times_put_off + 1
      Task { ..task, times_put_off: count, is_promised: false, is_reconsidered: false }
    } else {
      task
    }
  }

  set_free(turned, agenda.free) else agenda
}

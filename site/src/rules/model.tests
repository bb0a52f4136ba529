// A slow, plain version of the rules, for moves.tests to compare with. It shares only their types,
// so don't call their helpers from here. A change gives none if it should be refused.
import time
import ./agenda { Agenda }
import ./days { Day, FreeTime }
import ./decisions { Decision }
import ./tasks { Id, Minutes, Task }

pub fn free_on(week: Agenda, day: Day) -> Int {
  week.free.exceptions.get(day) else week.free.usual[time.Date.from_day_number(day).weekday() - 1]
}

fn minutes_taken(task: Task) -> Int {
  if task.status is :delegated(_) { 0 } else { task.minutes }
}

fn is_overdue(week: Agenda, task: Task) -> Bool {
  task.status != :ticked and (task.day < week.today or task.missed_day is not none)
}

pub fn is_ready(week: Agenda, task: Task, day: Day) -> Bool {
  task.status == :ticked
    or week.tasks.all(
      (id, other) => not task.waits_on.has(id) or other.status == :ticked or other.day <= day
    )
}

pub fn suits(week: Agenda, id: Id, task: Task, day: Day) -> Bool {
  var total = minutes_taken(task)
  for other, beside in week.tasks {
    if other != id and beside.day == day { total += minutes_taken(beside) }
  }

  is_ready(week, task, day) and (day < week.today or total <= free_on(week, day))
}

// The task and all that it holds up.
pub fn chain_of(week: Agenda, id: Id) -> List<Id> {
  var chain: List<Id> = [id], known = 0
  while known < chain.size {
    known = chain.size
    for other, task in week.tasks {
      is_held = task.status != :ticked and task.waits_on.any(awaited => chain.has(awaited))
      if is_held and not chain.has(other) { chain.push(other) }
    }
  }

  chain
}

fn needed_by(week: Agenda, id: Id) -> Int {
  deadlines: List<Int> = chain_of(week, id).filter_map(other => week.tasks[other].deadline)
  deadlines.min() else Int.max_value()
}

pub fn queue(week: Agenda) -> List<Id> {
  overdue = week.tasks.keys().filter(id => is_overdue(week, week.tasks[id]))
  overdue.sorted_by(id => (needed_by(week, id), week.tasks[id].day, -chain_of(week, id).size))
}

fn moved_to(week: Agenda, task: Task, day: Day) -> Task {
  if day == task.day { return task }
  missed_day = if is_overdue(week, task) { some(task.missed_day else task.day) } else { none }
  Task { ..task, day, missed_day, is_promised: false }
}

// A task may take the minutes of all that it holds up.
fn without_chain(take week: Agenda, id: Id) -> Agenda {
  chain = chain_of(week, id)
  week.tasks.retain((other, _) => not chain.has(other))
  week
}

fn on_first_day_that_suits(week: Agenda, id: Id, task: Task) -> Task? {
  rest = without_chain(week, id)
  for day in task.day..task.day + 400 {
    if suits(rest, id, task, day) { return moved_to(week, task, day) }
  }

  none
}

pub fn put(take week: Agenda, id: Id, task: Task) -> Agenda? {
  if chain_of(week, id).any(other => task.waits_on.has(other)) { return none }
  var done = without_chain(week, id)
  if not suits(done, id, task, task.day) { return none }
  week.tasks[id] = task
  done.tasks[id] = task
  push_the_rest(week, done, by_urgency(week, missing_from(done, week)))
}

pub fn by_urgency(week: Agenda, ids: [Id]) -> List<Id> {
  ids.sorted_by(id => (needed_by(week, id), -chain_of(week, id).size, week.tasks[id].day))
}

fn missing_from(done: Agenda, week: Agenda) -> List<Id> {
  week.tasks.keys().filter(id => not done.tasks.has(id))
}

// Finds a day for each task that isn't in `done`. `turns` has those, in the order that they pick.
fn push_the_rest(take week: Agenda, take done: Agenda, turns: [Id]) -> Agenda? {
  first = turns.map(other => week.tasks[other].day).min() else return week
  for day in first..first + 800 {
    left = turns.filter(other => not done.tasks.has(other))
    if left.is_empty() { break }
    share_out(week, edit done, left.filter(other => week.tasks[other].day <= day), day)
  }

  for other in turns { week.tasks[other] = try done.tasks.get(other) }
  week
}

pub fn take_day_off(take week: Agenda, day: Day) -> Agenda? {
  if day <= week.today { return none }
  week.free.exceptions[day] = 0
  var done = copy week
  for id, task in week.tasks {
    if task.day == day and task.status == :ticked { return none }
    if task.day == day and task.status == :to_do { done = without_chain(done, id) }
  }

  push_the_rest(week, done, by_urgency(week, missing_from(done, week)))
}

pub fn can_wait(week: Agenda, id: Id) -> Bool {
  week.tasks[id].status != :ticked
    and chain_of(week, id)
      .all(other => week.tasks[other].deadline is none and not week.tasks[other].is_promised)
}

pub fn without_those_that_can_wait(week: Agenda) -> Agenda {
  var firm = week
  firm.tasks.retain((id, _) => not can_wait(week, id))
  firm
}

pub fn in_turn(week: Agenda, take left: List<Id>) -> List<Id> {
  free = left.filter(id => not week.tasks[id].waits_on.any(other => left.has(other)))
  first = free.min_by(id => {
    task = week.tasks[id]
    (task.day, min(minutes_taken(task), 1), -task.times_put_off, -task.minutes, id)
  }) else return []

  [first] + in_turn(week, left.filter(id => id != first))
}

// This is for a task that can't wait itself, since no other is offered a way out.
pub fn make_room(take week: Agenda, id: Id, task: Task) -> Agenda? {
  done = try put(without_those_that_can_wait(week), id, task)
  for other, placed in done.tasks { week.tasks[other] = placed }
  push_the_rest(week, done, in_turn(week, missing_from(done, week)))
}

// The tasks that stay keep their minutes, and the others pick in turn from the rest.
fn share_out(week: Agenda, edit done: Agenda, turns: [Id], day: Day) {
  keeping = stayers(week, done, turns, day)
  for id in turns {
    if can_go(week, done, keeping, id, day) { done.tasks[id] = moved_to(week, week.tasks[id], day) }
  }
}

fn stayers(week: Agenda, done: Agenda, turns: [Id], day: Day) -> List<Id> {
  could_stay = turns.filter(id => {
    with_awaited = turns.filter(other => chain_of(week, other).has(id))
    week.tasks[id].day == day and can_all_go(week, done, with_awaited, day)
  })

  var keeping = List<Id>(), left_out = List<Id>()
  loop {
    keeping.clear()
    for id in could_stay {
      is_cut_off =
        could_stay.any(other => not keeping.has(other) and week.tasks[id].waits_on.has(other))
      if not left_out.has(id) and not is_cut_off and has_room_for(week, done, keeping + [id], day) {
        keeping.push(id)
      }
    }

    left_out.push(left_waiting(week, done, turns, keeping, day).last() else break)
  }

  loop {
    keeping.push(
      could_stay.first_where(
        id => not keeping.has(id)
          and has_room_for(week, done, keeping + [id], day)
          and left_waiting(week, done, turns, keeping + [id], day).is_empty()
      ) else return keeping
    )
  }
}

// Tries the day, up to the first pick that would take the minutes of one of `keeping`. Gives those
// of them that are then still without something that they wait on.
fn left_waiting(week: Agenda, take done: Agenda, turns: [Id], keeping: [Id], day: Day) -> List<Id> {
  for id in turns {
    if can_go(week, done, keeping, id, day) {
      done.tasks[id] = moved_to(week, week.tasks[id], day)
    } else if can_go(
      week,
      done,
      keeping.filter(other => not chain_of(week, id).has(other)),
      id,
      day,
    ) {
      break
    }
  }

  keeping.filter(
    id => turns.any(
      other => chain_of(week, other).has(id)
        and not keeping.has(other)
        and not done.tasks.has(other)
    )
  )
}

fn has_room_for(week: Agenda, done: Agenda, ids: [Id], day: Day) -> Bool {
  var total = ids.sum(id => minutes_taken(week.tasks[id]))
  for id, task in done.tasks {
    if task.day == day and not ids.has(id) { total += minutes_taken(task) }
  }

  day < week.today or total <= free_on(week, day)
}

fn can_all_go(week: Agenda, done: Agenda, ids: [Id], day: Day) -> Bool {
  has_room_for(week, done, ids, day) and ids.all(id => is_ready(done, week.tasks[id], day))
}

fn can_go(week: Agenda, done: Agenda, keeping: [Id], id: Id, day: Day) -> Bool {
  task = week.tasks[id]
  task.waits_on.all(other => done.tasks.has(other) or not week.tasks.has(other))
    and is_ready(done, task, day)
    and has_room_for(week, done, keeping.filter(other => other != id) + [id], day)
}

pub fn save(week: Agenda, id: Id, task: Task) -> Agenda? {
  put(week, id, try on_first_day_that_suits(week, id, task))
}

// A tick is refused if it would move another task.
pub fn tick(week: Agenda, id: Id, is_done: Bool) -> Agenda? {
  after =
    try put(week, id, Task { ..week.tasks[id], status: if is_done { :ticked } else { :to_do } })
  if after.tasks.any((other, task) => task.day != week.tasks[other].day) { none } else { after }
}

pub fn decide(take week: Agenda, id: Id, decision: Decision) -> Agenda? {
  was = copy week.tasks[id]
  var task = Task {
    ..was,
    status: :to_do,
    missed_day: none,
    is_promised: decision is :do_today | :do_making_room,
  }

  var is_put_off = false
  match decision {
    :do_today | :do_making_room => {
      is_asked = is_overdue(week, was) or was.status is :delegated(_)
      if is_asked and was.times_put_off >= 4 and not was.is_reconsidered { return none }
      task.day = week.today
    }
    :defer(day) | :defer_making_room(day) => {
      if day <= week.today { return none }
      task.day = day
      is_put_off = day > was.day or is_overdue(week, was) or was.status is :delegated(_)
    }
    :delegate(person, back) => {
      (task.day, task.status) = (back, :delegated(person))
      is_put_off = was.status is :delegated(_) and (is_overdue(week, was) or back > was.day)
    }
    :finish if was.status == :to_do and was.day == week.today and not is_overdue(week, was) =>
      return tick(week, id, true)
    :drop | :finish => {
      week.tasks.swap_remove(id)
      return week
    }
  }

  if is_put_off {
    if was.times_put_off >= 3 and not was.is_reconsidered { return none }
    task.times_put_off += 1
    task.is_reconsidered = false
  }

  if decision is :do_making_room | :defer_making_room(_) { return make_room(week, id, task) }
  put(week, id, task)
}

pub fn split(take week: Agenda, id: Id, next_id: Id, lengths: [Minutes]) -> Agenda? {
  whole = try week.tasks.swap_remove(id)
  var waits_on = whole.waits_on
  for at, minutes in lengths {
    is_last = at == lengths.size - 1
    step_id = if is_last { id } else { next_id + at }
    step = Task {
      title: "Step",
      minutes,
      day: whole.day,
      waits_on,
      missed_day: whole.missed_day,
      deadline: whole.deadline,
    }

    if minutes >= whole.minutes or not suits(week, step_id, step, step.day) { return none }
    for _, edit other in week.tasks {
      if other.waits_on.has(id) and not is_last { other.waits_on.push(step_id) }
    }

    week.tasks[step_id] = step
    waits_on.push(step_id)
  }

  week
}

pub fn set_free(take week: Agenda, free: FreeTime) -> Agenda? {
  week.free = free
  if week.tasks.all((id, task) => suits(week, id, task, task.day)) { week } else { none }
}

pub fn turn_to(week: Agenda, today: Day) -> Agenda {
  if today == week.today { return week }
  var turned = Agenda { today }
  for id, task in week.tasks {
    if task.day < today and task.status == :ticked { continue }
    turned.tasks[id] = if task.day < today and task.is_promised {
      count = task.times_put_off + 1
      Task { ..task, times_put_off: count, is_promised: false, is_reconsidered: false }
    } else {
      task
    }
  }

  set_free(turned, week.free) else week
}

// A slow, plain version of the rules, for moves.tests to compare with. It shares only their types,
// so don't call their helpers from here. A change gives none if it should be refused.
import time
import ./agenda { Agenda }
import ./days { Day, FreeTime }
import ./decisions { Decision }
import ./tasks { Id, Minutes, Task }

pub fn free_on(week: Agenda, day: Day) -> Int {
  week.free.exceptions.get(day) else week.free.usual[time.Date.from_day_number(day).weekday() - 1]
}

fn minutes_taken(task: Task) -> Int {
  if task.status is :delegated(_) { 0 } else { task.minutes }
}

fn is_overdue(week: Agenda, task: Task) -> Bool {
  task.status != :ticked and (task.day < week.today or task.missed_day is not none)
}

pub fn is_ready(week: Agenda, task: Task, day: Day) -> Bool {
  task.status == :ticked
    or week.tasks.all(
      (id, other) => not task.waits_on.has(id) or other.status == :ticked or other.day <= day
    )
}

pub fn suits(week: Agenda, id: Id, task: Task, day: Day) -> Bool {
  var total = minutes_taken(task)
  for other, beside in week.tasks {
    if other != id and beside.day == day { total += minutes_taken(beside) }
  }

  is_ready(week, task, day) and (day < week.today or total <= free_on(week, day))
}

// The task and all that it holds up.
pub fn chain_of(week: Agenda, id: Id) -> List<Id> {
  var chain: List<Id> = [id], known = 0
  while known < chain.size {
    known = chain.size
    for other, task in week.tasks {
      is_held = task.status != :ticked and task.waits_on.any(awaited => chain.has(awaited))
      if is_held and not chain.has(other) { chain.push(other) }
    }
  }

  chain
}

fn needed_by(week: Agenda, id: Id) -> Int {
  deadlines: List<Int> = chain_of(week, id).filter_map(other => week.tasks[other].deadline)
  deadlines.min() else Int.max_value()
}

pub fn queue(week: Agenda) -> List<Id> {
  overdue = week.tasks.keys().filter(id => is_overdue(week, week.tasks[id]))
  overdue.sorted_by(id => (needed_by(week, id), week.tasks[id].day, -chain_of(week, id).size))
}

fn on_first_day_that_suits(week: Agenda, id: Id, task: Task) -> Task? {
  if suits(week, id, task, task.day) { return task }
  missed_day = if is_overdue(week, task) { some(task.missed_day else task.day) } else { none }
  for day in task.day..task.day + 400 {
    if suits(week, id, task, day) { return Task { ..task, day, missed_day, is_promised: false } }
  }

  none
}

pub fn put(take week: Agenda, id: Id, task: Task) -> Agenda? {
  if chain_of(week, id).any(other => task.waits_on.has(other)) { return none }
  if not suits(week, id, task, task.day) { return none }
  week.tasks[id] = task
  loop {
    early = week.tasks.keys()
      .filter(other => not is_ready(week, week.tasks[other], week.tasks[other].day))
    next = early.min_by(
      other => (needed_by(week, other), -chain_of(week, other).size, week.tasks[other].day)
    ) else return week
    week.tasks[next] = try on_first_day_that_suits(week, next, week.tasks[next])
  }
}

pub fn save(week: Agenda, id: Id, task: Task) -> Agenda? {
  put(week, id, try on_first_day_that_suits(week, id, task))
}

// A tick has no box for missing a deadline, so it's refused if it would cost one.
pub fn tick(week: Agenda, id: Id, is_done: Bool) -> Agenda? {
  after =
    try put(week, id, Task { ..week.tasks[id], status: if is_done { :ticked } else { :to_do } })
  for other, task in after.tasks {
    if task.day != week.tasks[other].day and task.day > (task.deadline else task.day) {
      return none
    }
  }

  after
}

pub fn decide(take week: Agenda, id: Id, decision: Decision) -> Agenda? {
  was = copy week.tasks[id]
  var task = Task { ..was, status: :to_do, missed_day: none, is_promised: decision == :do_today }
  match decision {
    :do_today => task.day = week.today
    :defer(day) => {
      if day <= week.today { return none }
      task.day = day
      if day > was.day or is_overdue(week, was) or was.status is :delegated(_) {
        if was.times_put_off >= 3 and not was.is_reconsidered { return none }
        task.times_put_off += 1
        task.is_reconsidered = false
      }
    }
    :delegate(person, back) => (task.day, task.status) = (back, :delegated(person))
    :drop | :finish => {
      week.tasks.swap_remove(id)
      return week
    }
  }

  put(week, id, task)
}

pub fn split(take week: Agenda, id: Id, next_id: Id, lengths: [Minutes]) -> Agenda? {
  whole = try week.tasks.swap_remove(id)
  var waits_on = whole.waits_on
  for at, minutes in lengths {
    is_last = at == lengths.size - 1
    step_id = if is_last { id } else { next_id + at }
    step = Task {
      title: "Step",
      minutes,
      day: whole.day,
      waits_on,
      missed_day: whole.missed_day,
      deadline: whole.deadline,
    }

    if minutes >= whole.minutes or not suits(week, step_id, step, step.day) { return none }
    for _, edit other in week.tasks {
      if other.waits_on.has(id) and not is_last { other.waits_on.push(step_id) }
    }

    week.tasks[step_id] = step
    waits_on.push(step_id)
  }

  week
}

pub fn set_free(take week: Agenda, free: FreeTime) -> Agenda? {
  week.free = free
  if week.tasks.all((id, task) => suits(week, id, task, task.day)) { week } else { none }
}

pub fn turn_to(week: Agenda, today: Day) -> Agenda {
  if today == week.today { return week }
  var turned = Agenda { today }
  for id, task in week.tasks {
    if task.day < today and task.status == :ticked { continue }
    turned.tasks[id] = if task.day < today and task.is_promised {
      count = task.times_put_off + 1
      Task { ..task, times_put_off: count, is_promised: false, is_reconsidered: false }
    } else {
      task
    }
  }

  set_free(turned, week.free) else week
}

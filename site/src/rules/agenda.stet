// Tasks on a calendar, and the questions that can be asked of them. An Agenda may break the rules,
// as it does halfway through a change. A Plan is one that keeps them.
import json { Json }
import ./chains { leads_to }
import ./days { Day, FreeTime }
import ./tasks { Id, Task }

// A search for room gives up after this many days.
pub const days_searched = 365

pub data Agenda { today: Day, free: FreeTime = FreeTime {}, tasks: Map<Id, Task> = Map() }
Agenda is Json

// The first rule: from today on, no day is given more minutes than it has free.
pub spec fn Agenda.fits(self) -> Bool {
  every day: Day {
    day < @today or @tasks.values().sum(task => minutes_given(task, day)) <= @free.on(day)
  }
}

// This doesn't call `Task.minutes_on`, so that a slip there can't change the rule too.
pub spec fn minutes_given(task: Task, day: Day) -> Int {
  if task.day == day and task.status is :to_do | :ticked { task.minutes } else { 0 }
}

// The second rule: no task is dated before something that it waits on.
pub spec fn Agenda.is_in_order(self) -> Bool {
  every _, task in @tasks {
    every id, awaited in @tasks {
      if task.status != :ticked and awaited.status != :ticked and task.waits_on.has(id) {
        awaited.day <= task.day
      }
    }
  }
}

pub spec fn Agenda.has_calendar_of(self, other: Agenda) -> Bool {
  @today == other.today and identical(@free, other.free)
}

// Adds a task or replaces one, whatever that does to the rules.
pub fn Agenda.with_task(take self, id: Id, task: Task) -> Agenda {
  @tasks[id] = task
  self
}

// The minutes that a day has been given.
pub fn Agenda.load(self, day: Day) -> Int {
  claim result == @tasks.values().sum(task => task.minutes_on(day))

  var total = 0
  for _, task in @tasks { total += task.minutes_on(day) }
  total
}

// The minutes that a day has left.
pub fn Agenda.room(self, day: Day) -> Int { @free.on(day) - @load(day) }

// The minutes that a day could give to one task. They include those that it already has there, and
// those of its followers, which it would push off that day anyway by passing it.
pub fn Agenda.room_for(self, id: Id, day: Day) -> Int {
  // Only the tasks that are ticked off, or don't wait on it, keep their minutes from it.
  claim result
    == @free.on(day) - @tasks.entry_list()
      .sum(entry => if leads_to(self, id, entry.key) { 0 } else { minutes_given(entry.value, day) })

  chain = chains.chain_from(self, id)
  var kept = 0
  for other, task in @tasks {
    if task.day == day and not chain.has(other) { kept += task.minutes_on(day) }
  }

  @free.on(day) - kept
}

// Of the open tasks that this one waits on, returns the one that's dated last.
pub fn Agenda.last_awaited(self, task: Task) -> Id? {
  claim if result is some(id) { task.waits_on.has(id) and @is_open(id) }
  claim every id, awaited in @tasks {
    if awaited.is_open() and task.waits_on.has(id) {
      result is some(last) and awaited.day <= @tasks[last].day
    }
  }

  @awaited(task).max_by(id => @tasks[id].day)
}

// A task that has been done or dropped holds nothing up.
pub fn Agenda.awaited(self, task: Task) -> List<Id> { task.waits_on.filter(id => @is_open(id)) }

pub fn Agenda.is_open(self, id: Id) -> Bool { @tasks.get(id) is some(task) and task.is_open() }

// The first day, from `day` on, that isn't before anything that the task waits on.
pub fn Agenda.ready_from(self, task: Task, day: Day) -> Day {
  claim result >= day and every id in task.waits_on { not @is_open(id) or @tasks[id].day <= result }
  claim result == day or any id in task.waits_on { @is_open(id) and @tasks[id].day == result }

  last = @last_awaited(task) else return day
  max(day, @tasks[last].day)
}

pub fn Agenda.is_too_early(self, task: Task) -> Bool {
  task.is_open() and task.day < @ready_from(task, task.day)
}

pub fn Agenda.overfull_day(self) -> Day? {
  claim (result is none) == @fits()

  for _, task in @tasks {
    if task.day >= @today and @room(task.day) < 0 { return task.day }
  }

  none
}

// Whether the task could be moved to this day. A day that has passed has no limit, since nothing
// will be done on it.
pub fn Agenda.has_room(self, id: Id, task: Task, day: Day) -> Bool {
  day < @today or task.status is :delegated(_) or task.minutes <= @room_for(id, day)
}

// The first day, from `from` on, that has room for the task and isn't before what it waits on.
pub fn Agenda.earliest_day(self, id: Id, task: Task, from: Day) -> Day? {
  spec ready = @ready_from(task, from)
  claim if result is some(found) { found >= ready and @has_room(id, task, found) }
  claim every day: Day {
    if ready <= day < (result else ready + days_searched) { not @has_room(id, task, day) }
  }

  first = @ready_from(task, from)
  for number in first..first + days_searched {
    day = try Day.of(number)
    if @has_room(id, task, day) { return day }
  }

  none
}

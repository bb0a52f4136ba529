// While a day is being shared out, its residents are the lifted tasks that were on it. Each holds
// its minutes until its own turn, if it still fits, and only a task that it waits on can take them.
import ./agenda { Agenda }
import ./days { Day, FreeMinutes }
import ./tasks { Id, Task }

// `awaited` has all that it waits on, directly or through other lifted tasks.
data Resident { minutes: FreeMinutes, awaited: Set<Id>, is_staying: Bool = false }

// Those that haven't had their turn, with the most pressing first.
pub type Residents { pub readonly undecided: Map<Id, Resident> }

// `lifted` has the most pressing first, and so has none before one that it waits on.
pub fn Residents.new(lifted: Map<Id, Task>, day: Day, room: Int) -> Residents {
  claim every id, _ in result.undecided { lifted.has(id) }

  var made = Residents { undecided: Map() }
  for id, task in lifted {
    if task.day == day {
      made.undecided[id] = Resident {
        minutes: task.minutes_on(day),
        awaited: awaited_by(task, lifted),
      }
    }
  }

  made.keep_what_fits(made.undecided.keys(), room)
  made
}

fn awaited_by(task: Task, lifted: Map<Id, Task>) -> Set<Id> {
  var found = Set.of(task.waits_on)
  for id in reverse lifted.keys() {
    if not found.has(id) { continue }
    for awaited in lifted[id].waits_on { found.add(awaited) }
  }

  found
}

// How much of the day's `room` isn't held against this task.
pub fn Residents.room_for(self, taker: Id, room: Int) -> Int {
  claim result <= room and (result == room or any id, _ in @undecided { id != taker })

  var left = room
  for id, resident in @undecided {
    if resident.is_staying and id != taker and not resident.awaited.has(taker) {
      left -= resident.minutes
    }
  }

  left
}

// A task has had its turn, and the day has `room` left. Those that wait on it give way first,
// though not to a resident that had already lost its place.
pub fn Residents.end_turn(edit self, id: Id, room: Int) {
  claim every other, _ in @undecided { other != id and (old @undecided).has(other) }
  claim @undecided.size <= old @undecided.size - if (old @undecided).has(id) { 1 } else { 0 }

  @undecided.retain((other, _) => other != id)
  turns = @undecided.keys().sorted_by(other => {
    resident = @undecided[other]
    if not resident.is_staying { 2 } else if resident.awaited.has(id) { 1 } else { 0 }
  })

  @keep_what_fits(turns, room)
}

// If a resident can't stay, then those that wait on it have no more claim to the day.
pub fn Residents.release_followers(edit self, leaver: Id) {
  claim every id, _ in @undecided { (old @undecided).has(id) }

  @undecided.retain((_, resident) => not resident.awaited.has(leaver))
}

// Before any has had its turn, drops those that will be too early for the day. Otherwise the
// minutes that they hold could cost another resident its place.
pub fn Residents.drop_too_early(edit self, settled: Agenda, lifted: Map<Id, Task>, day: Day) {
  claim every id, _ in @undecided { (old @undecided).has(id) }

  room = settled.room(day)
  @undecided.retain(
    (_, resident) => not resident.awaited.any(
      id => settled.is_open(id) and settled.tasks[id].day > day
    )
  )

  for _ in 0..@undecided.size {
    @keep_what_fits(@undecided.keys(), room)
    @release_followers(first_to_pass(copy self, settled, lifted, day) else return)
  }
}

// Tries out the turns of the tasks that come from earlier days, which `lifted` has first. Returns
// the first that would go past this day with a resident waiting on it.
fn first_to_pass(take trial: Residents, settled: Agenda, lifted: Map<Id, Task>, day: Day) -> Id? {
  var passing = lifted.keys().filter(id => lifted[id].day < day), room = settled.room(day)
  loop {
    invariant every id in passing { lifted.has(id) }
    decreases passing.size

    at = passing.find_where(id => {
      task = lifted[id]
      (task.status is :delegated(_) or task.minutes <= trial.room_for(id, room))
        and not task.waits_on.any(other => passing.has(other))
        and settled.ready_from(task, day) == day
    }) else break

    comer = passing.remove(at)
    if lifted[comer].status == :to_do { room -= lifted[comer].minutes }
    trial.end_turn(comer, room)
  }

  passing.first_where(id => trial.undecided.any((_, resident) => resident.awaited.has(id)))
}

fn Residents.keep_what_fits(edit self, turns: [Id], room: Int) {
  var left = room, leaving = List<Id>()
  for id in turns {
    edit resident = @undecided[id]
    resident.is_staying =
      resident.minutes <= left and not leaving.any(other => resident.awaited.has(other))
    if resident.is_staying { left -= resident.minutes } else { leaving.push(id) }
  }
}

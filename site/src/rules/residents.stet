// A day's residents are the lifted tasks that were on it. This works out which of them stay, before
// the day is shared out, so that none holds minutes against another task and then leaves.
import ./agenda { Agenda }
import ./days { Day, FreeMinutes }
import ./tasks { Id, Task }

// `awaited` has the lifted tasks that it waits on, directly or through others.
data Contender { minutes: FreeMinutes, is_resident: Bool, awaited: List<Id> }

// The lifted tasks that could have a day if it weren't for each other, in the order that they pick.
type Contest { contenders: Map<Id, Contender>, room: FreeMinutes }
  claim every _, contender in @contenders {
    every id in contender.awaited { @contenders.has(id) }
  }

// Returns the residents that stay, and the lifted tasks that they wait on. `lifted` has the most
// pressing first, and so has none before one that it waits on.
pub fn sure_of_day(settled: Agenda, lifted: Map<Id, Task>, day: Day) -> Set<Id> {
  proved require settled.fits()
  claim terminates
  claim never panics

  if day < settled.today or lifted.all((_, task) => task.day != day) { return Set() }
  contest = Contest(settled, lifted, day)
  Set.of(contest.stayers().flat_map(id => contest.contenders[id].awaited + [id]))
}

fn Contest.new(settled: Agenda, lifted: Map<Id, Task>, day: Day) -> Contest {
  proved require settled.fits(), day >= settled.today

  room = settled.room(day)
  var contenders = Map<Id, Contender>()
  for id, task in lifted {
    if task.day > day or settled.ready_from(task, day) > day { continue }
    direct = task.waits_on.filter(other => lifted.has(other))
    if not direct.all(other => contenders.has(other)) { continue }

    indirect = Set.of(direct.flat_map(other => contenders[other].awaited))
    awaited = contenders.keys().filter(other => direct.has(other) or indirect.has(other))
    minutes = task.minutes_on(task.day)
    if minutes + awaited.sum(other => Int(contenders[other].minutes)) <= room {
      contenders[id] = Contender { minutes, is_resident: task.day == day, awaited }
    }
  }

  Contest { contenders, room }
}

// Tries the day with each resident holding its minutes, and leaves out one at a time until the rest
// all stay. One that was left out for another that has gone too then gets its place back.
fn Contest.stayers(self) -> List<Id> {
  claim every id in result { @contenders.has(id) }
  claim never panics

  residents = @contenders.keys().filter(id => @contenders[id].is_resident)
  var hopeful = copy residents
  var staying = @those_that_fit(hopeful)
  while @last_to_leave(staying) is some(leaver) {
    invariant every id in hopeful { @contenders.has(id) }
    invariant every id in staying { hopeful.has(id) }
    decreases hopeful.size

    hopeful.retain(id => id != leaver)
    staying = @those_that_fit(hopeful)
  }

  var left_out = residents.filter(id => not staying.has(id))
  while left_out.find_where(id => @can_join(staying, id)) is some(at) {
    staying.push(left_out.remove(at))
  }

  staying
}

fn Contest.those_that_fit(self, residents: [Id]) -> List<Id> {
  proved require every id in residents { @contenders.has(id) }
  claim every id in result { residents.has(id) }
  claim never panics

  var fitting = List<Id>(), left = @room
  for id in residents {
    resident = @contenders[id]
    is_cut_off =
      resident.awaited.any(other => @contenders[other].is_resident and not fitting.has(other))
    if resident.minutes <= left and not is_cut_off {
      fitting.push(id)
      left -= resident.minutes
    }
  }

  fitting
}

fn Contest.can_join(self, staying: [Id], id: Id) -> Bool {
  proved require @contenders.has(id), every other in staying { @contenders.has(other) }

  holders = staying + [id]
  @minutes_of(holders) <= @room and @last_to_leave(holders) is none
}

// The others pick in turn, while these residents hold their minutes against all but what they wait
// on. Once a pick would take such minutes they can't all stay, so that ends it. Returns the last
// that's then still without something that it waits on.
fn Contest.last_to_leave(self, holders: [Id]) -> Id? {
  proved require every id in holders { @contenders.has(id) }
  claim if result is some(id) { holders.has(id) }
  claim never panics

  var placed = Set.of(holders), spare = @room - @minutes_of(holders)
  for id, picker in @contenders {
    if placed.has(id) or not picker.awaited.all(other => placed.has(other)) { continue }
    if picker.minutes <= spare {
      placed.add(id)
      spare -= picker.minutes
    } else {
      followers = holders.filter(other => @contenders[other].awaited.has(id))
      if picker.minutes <= spare + @minutes_of(followers) { break }
    }
  }

  copy holders.last_where(id => not @contenders[id].awaited.all(other => placed.has(other)))
}

fn Contest.minutes_of(self, ids: [Id]) -> Int {
  proved require every id in ids { @contenders.has(id) }

  ids.sum(id => Int(@contenders[id].minutes))
}

// Who gets a day: how the tasks that a change disturbs are given days again. A move, making room
// and a day off all end here.
//
// Each of those first takes every task that it might push out of the agenda. Those are the *lifted*
// tasks, kept in the order of their turns. The agenda that's left is *settled*, and nothing in it
// moves again. `put_all_back` then goes through the days, and each lifted task becomes settled as
// it's given one, which may be the day that it had.
//
// A day's *residents* are the lifted tasks that were on it. Those that stay keep their minutes, and
// the other lifted tasks pick in turn from what's left. A `Contest` works out who stays before
// `fill` shares the day out, so that no task holds minutes against another and then leaves.
import ./agenda { Agenda, days_searched }
import ./chains { has_no_circle }
import ./days { Day, FreeMinutes }
import ./pushes { given_on, is_blocked, is_too_full, keeps_all, pushes_are_least }
import ./refusals { Refusal }
import ./tasks { Id, Task }

part proofs/sharing

// The tasks in the order of their turns, for a move or a day off. Those with the nearest deadlines
// come first, and none comes before one that it waits on. Making room has an order of its own.
pub fn by_urgency(agenda: Agenda, ids: [Id]) -> Map<Id, Task> {
  claim every id: Id {
    if ids.has(id) { result.get(id) == agenda.tasks.get(id) } else { not result.has(id) }
  }

  urgency = chains.urgencies(agenda, ids)
  turns = agenda.tasks.keys()
    .filter(other => ids.has(other))
    .sorted_by(
      other => (urgency[other].needed_by, -urgency[other].held_up, agenda.tasks[other].day)
    )
  prove every other: Id {
    turns.has(other) == (agenda.tasks.has(other) and ids.has(other))
  }

  Map.of(turns, other => (other, agenda.tasks[other]))
}

// Fits the lifted tasks around the settled ones, a day at a time. So what a day has left is known
// before any task is pushed past it. They take turns in the order that they're given. `unpushed`
// has the change that calls for this, and every task still on its day.
pub fn put_all_back(unpushed: Agenda, take settled: Agenda, take lifted: Map<Id, Task>) -> Agenda {
  proved require has_no_circle(unpushed), is_midway(unpushed, settled, lifted, Int.min_value())
  claim if succeeds {
    has_settled(unpushed, result) and keeps_all(old settled, result) and has_no_circle(result)
  }

  claim if succeeds {
    every other, _ in unpushed.tasks { result.tasks.has(other) }
  }

  claim if fails Refusal(why) {
    why is :nowhere_to_go(other) and any midway: Agenda {
      is_stranded(unpushed, midway, other) and keeps_all(old settled, midway)
    }
  }

  claim terminates
  claim never panics

  var reached = Int.min_value()
  while first_ready(settled, lifted) is some(next) {
    invariant is_midway(unpushed, settled, lifted, reached)
    invariant keeps_all(old settled, settled)
    decreases Int.max_value() - reached

    ready = settled.ready_from(lifted[next], lifted[next].day)
    number = max(reached, ready)
    prove is_midway(unpushed, settled, lifted, number)
    proof a_year_strands(unpushed, settled, lifted, number, next)
    day = Day.of(number) else fail Refusal.nowhere_to_go(next)
    if day >= ready + days_searched { fail Refusal.nowhere_to_go(next) }

    spec start = settled
    spec were_lifted = lifted
    fill(edit settled, edit lifted, day)
    proof filling_moves_on(unpushed, start, were_lifted, settled, lifted, day)
    reached = day + 1
  }

  proof none_is_left(unpushed, settled, lifted, reached)
  after = in_order_of(unpushed, settled)
  proof pushes_make_no_circle(unpushed, after)
  after
}

// Each task is still lifted, or is as it was, or has been pushed no further than it had to be.
pub spec fn has_settled(before: Agenda, midway: Agenda) -> Bool {
  midway.has_calendar_of(before)
    and midway.fits()
    and midway.is_in_order()
    and every other, _ in midway.tasks { before.tasks.has(other) }
    and every other, was in before.tasks {
      if midway.tasks.get(other) != was { was.status != :ticked }
    }
    and every other, was in before.tasks {
      if midway.tasks.get(other) is some(now) {
        now == was or (now.day > was.day and now == was.pushed_to(now.day, before.today))
      }
    }
    and pushes_are_least(before, midway, none)
}

// Pushes that kept the rules led to `midway`, which has all that `other` waits on but not `other`
// itself, and no day in a year has room for it.
pub spec fn is_stranded(before: Agenda, midway: Agenda, other: Id) -> Bool {
  has_settled(before, midway)
    and before.tasks.get(other) is some(was)
    and is_lifted(before, midway, other)
    and not awaits_lifted(before, midway, was)
    and every day: Day {
      ready = midway.ready_from(was, was.day)
      if ready <= day < ready + 365 { is_too_full(midway, was, day) }
    }
}

pub spec fn is_lifted(before: Agenda, midway: Agenda, id: Id) -> Bool {
  before.tasks.has(id) and not midway.tasks.has(id)
}

pub spec fn awaits_lifted(before: Agenda, midway: Agenda, task: Task) -> Bool {
  any id in task.waits_on { is_lifted(before, midway, id) }
}

// The tasks keep their order in the plan, since it breaks ties.
fn in_order_of(take original: Agenda, settled: Agenda) -> Agenda {
  proved require every id: Id { original.tasks.has(id) == settled.tasks.has(id) }
  claim result.has_calendar_of(old original) and has_tasks_of(result, settled)

  var ordered = original
  for id, edit task in ordered.tasks { task = settled.tasks[id] }
  proof permutation_of_equal_maps(ordered.tasks, settled.tasks)
  ordered
}

// The lifted task that could go back soonest if there were room.
fn first_ready(settled: Agenda, lifted: Map<Id, Task>) -> Id? {
  claim if result is some(id) {
    lifted.get(id) is some(task) and not awaits_any(task, lifted)
  }

  claim every _, task in lifted {
    awaits_any(task, lifted)
      or (result is some(id)
        and settled.ready_from(lifted[id], lifted[id].day) <= settled.ready_from(task, task.day))
  }

  lifted.keys()
    .filter(id => not awaits_any(lifted[id], lifted))
    .min_by(id => settled.ready_from(lifted[id], lifted[id].day))
}

fn awaits_any(task: Task, lifted: Map<Id, Task>) -> Bool { task.waits_on.any(id => lifted.has(id)) }

// Gives a day to the lifted tasks that it suits, until it suits none. Those that stay on it go
// first, with what they wait on, and then the rest pick in turn.
//
// Going first gains an awaited task nothing. A resident only stays if, when the day was tried out,
// all that it waits on found room at their own turns. So the same tasks get the day as in that
// trial, and placing these first just keeps the stayers' minutes from being picked. The model in
// model.tests goes strictly by turn, and sharing_drawn.tests checks that the two agree.
fn fill(edit settled: Agenda, edit lifted: Map<Id, Task>, day: Day) {
  proved require settled.fits(), every id, _ in lifted { not settled.tasks.has(id) }
  claim is_filling(old settled, old lifted, settled, lifted, day)
  claim every _, task in lifted { task.day > day or is_passed_over(settled, lifted, task, day) }
  claim terminates
  claim never panics

  sure = sure_of_day(settled, lifted, day)
  while whose_turn(settled, lifted, sure, day) is some(next) {
    invariant is_filling(old settled, old lifted, settled, lifted, day)
    decreases lifted.size

    put_back(edit settled, edit lifted, next, day)
  }
}

fn whose_turn(settled: Agenda, lifted: Map<Id, Task>, sure: Set<Id>, day: Day) -> Id? {
  claim if result is some(id) {
    lifted.get(id) is some(task) and suits(settled, lifted, task, day, settled.room(day))
  } else {
    every _, task in lifted { task.day > day or is_passed_over(settled, lifted, task, day) }
  }

  room = settled.room(day)
  for id, task in lifted {
    if sure.has(id) and suits(settled, lifted, task, day, room) { return id }
  }

  for id, task in lifted {
    if suits(settled, lifted, task, day, room) { return id }
  }

  none
}

fn suits(settled: Agenda, lifted: Map<Id, Task>, task: Task, day: Day, room: Int) -> Bool {
  claim if not result
      and task.day <= day
      and room == settled.free.on(day) - given_on(settled, day) {
    is_passed_over(settled, lifted, task, day)
  }

  task.day <= day
    and (day < settled.today or task.status is :delegated(_) or task.minutes <= room)
    and not awaits_any(task, lifted)
    and settled.ready_from(task, day) == day
}

fn put_back(edit settled: Agenda, edit lifted: Map<Id, Task>, id: Id, day: Day) {
  proved require settled.fits(), not settled.tasks.has(id), lifted.has(id)
  proved require suits(settled, lifted, lifted[id], day, settled.room(day))
  claim is_filling(old settled, old lifted, settled, lifted, day) and lifted.size < old lifted.size
  claim every other: Id {
    lifted.has(other) == (other != id and (old lifted).has(other))
  }

  settled.tasks[id] = on_day(lifted[id], day, settled.today)
  lifted.retain((other, _) => other != id)
}

fn on_day(task: Task, day: Day, today: Day) -> Task {
  if task.day == day { task } else { task.pushed_to(day, today) }
}

// Returns the residents that stay, and the lifted tasks that they wait on. `lifted` has the most
// pressing first, and so has none before one that it waits on.
fn sure_of_day(settled: Agenda, lifted: Map<Id, Task>, day: Day) -> Set<Id> {
  proved require settled.fits()
  claim terminates
  claim never panics

  if day < settled.today or lifted.all((_, task) => task.day != day) { return Set() }
  contest = Contest(settled, lifted, day)
  Set.of(contest.stayers().flat_map(id => contest.contenders[id].awaited + [id]))
}

// `awaited` has the lifted tasks that it waits on, directly or through others.
data Contender { minutes: FreeMinutes, is_resident: Bool, awaited: List<Id> }

// The lifted tasks that could have a day if it weren't for each other, in the order that they pick.
type Contest { contenders: Map<Id, Contender>, room: FreeMinutes }
  claim every _, contender in @contenders {
    every id in contender.awaited { @contenders.has(id) }
  }

fn Contest.new(settled: Agenda, lifted: Map<Id, Task>, day: Day) -> Contest {
  proved require settled.fits(), day >= settled.today

  room = settled.room(day)
  var contenders = Map<Id, Contender>()
  for id, task in lifted {
    if task.day > day or settled.ready_from(task, day) > day { continue }
    direct = task.waits_on.filter(other => lifted.has(other))
    if not direct.all(other => contenders.has(other)) { continue }

    indirect = Set.of(direct.flat_map(other => contenders[other].awaited))
    awaited = contenders.keys().filter(other => direct.has(other) or indirect.has(other))
    minutes = task.minutes_on(task.day)
    if minutes + awaited.sum(other => Int(contenders[other].minutes)) <= room {
      contenders[id] = Contender { minutes, is_resident: task.day == day, awaited }
    }
  }

  Contest { contenders, room }
}

// Tries the day with each resident holding its minutes, and leaves out one at a time until the rest
// all stay. One that was left out for another that has gone too then gets its place back.
fn Contest.stayers(self) -> List<Id> {
  claim every id in result { @contenders.has(id) }
  claim never panics

  residents = @contenders.keys().filter(id => @contenders[id].is_resident)
  var hopeful = copy residents
  var staying = @those_that_fit(hopeful)
  while @last_to_leave(staying) is some(leaver) {
    invariant every id in hopeful { @contenders.has(id) }
    invariant every id in staying { hopeful.has(id) }
    decreases hopeful.size

    hopeful.retain(id => id != leaver)
    staying = @those_that_fit(hopeful)
  }

  var left_out = residents.filter(id => not staying.has(id))
  while left_out.find_where(id => @can_join(staying, id)) is some(at) {
    staying.push(left_out.remove(at))
  }

  staying
}

fn Contest.those_that_fit(self, residents: [Id]) -> List<Id> {
  proved require every id in residents { @contenders.has(id) }
  claim every id in result { residents.has(id) }
  claim never panics

  var fitting = List<Id>(), left = @room
  for id in residents {
    resident = @contenders[id]
    is_cut_off =
      resident.awaited.any(other => @contenders[other].is_resident and not fitting.has(other))
    if resident.minutes <= left and not is_cut_off {
      fitting.push(id)
      left -= resident.minutes
    }
  }

  fitting
}

fn Contest.can_join(self, staying: [Id], id: Id) -> Bool {
  proved require @contenders.has(id), every other in staying { @contenders.has(other) }

  holders = staying + [id]
  @minutes_of(holders) <= @room and @last_to_leave(holders) is none
}

// The others pick in turn, while these residents hold their minutes against all but what they wait
// on. Once a pick would take such minutes they can't all stay, so that ends it. Returns the last
// that's then still without something that it waits on.
fn Contest.last_to_leave(self, holders: [Id]) -> Id? {
  proved require every id in holders { @contenders.has(id) }
  claim if result is some(id) { holders.has(id) }
  claim never panics

  var placed = Set.of(holders), spare = @room - @minutes_of(holders)
  for id, picker in @contenders {
    if placed.has(id) or not picker.awaited.all(other => placed.has(other)) { continue }
    if picker.minutes <= spare {
      placed.add(id)
      spare -= picker.minutes
    } else {
      followers = holders.filter(other => @contenders[other].awaited.has(id))
      if picker.minutes <= spare + @minutes_of(followers) { break }
    }
  }

  copy holders.last_where(id => not @contenders[id].awaited.all(other => placed.has(other)))
}

fn Contest.minutes_of(self, ids: [Id]) -> Int {
  proved require every id in ids { @contenders.has(id) }

  ids.sum(id => Int(@contenders[id].minutes))
}

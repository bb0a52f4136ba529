// Works out what moving one task would do to the others, and changes nothing.
import ./agenda { Agenda, days_searched, minutes_given }
import ./chains { has_no_circle, leads_to }
import ./days { Day }
import ./previews { Preview, is_made_late }
import ./pushes { given_on, is_blocked, is_open_after, is_too_full, keeps_all, pushes_are_least }
import ./refusals { Refusal }
import ./residents
import ./tasks { Id, Task }

part proofs/knock_on

pub fn preview(before: Agenda, id: Id, task: Task) -> Preview {
  proved require before.fits(), before.is_in_order(), has_no_circle(before)
  claim if succeeds { result.after.has_calendar_of(before) }
  claim if succeeds {
    result.after.fits() and result.after.is_in_order() and has_no_circle(result.after)
  }

  claim if succeeds {
    result.after.tasks.get(id) == task and only_pushed(before, result.after, id)
  }

  claim if succeeds {
    every other, was in before.tasks {
      result.pushed.has(other) == (other != id and result.after.tasks[other].day != was.day)
    }
  }

  claim if succeeds {
    every other, now in result.after.tasks {
      result.late.has(other) == is_made_late(before, other, now)
    }
  }

  claim if succeeds { pushes_are_least(before, result.after, id) }
  claim if keeps_its_place(before, id, task) {
    if succeeds { pushes.moves_no_other(before, result.after, id) } else { not before.is_open(id) }
  }

  claim if fails Refusal(why) { is_cause(before, id, task, why) }
  claim terminates

  previews.compared(before, id, settle(before, id, task))
}

// No other task is lost or added. Each is as it was, or else it waits on the moved task, and is
// later because it would be too early or no longer fits its day.
pub spec fn only_pushed(before: Agenda, after: Agenda, id: Id) -> Bool {
  adds_none = every other, _ in after.tasks { other == id or before.tasks.has(other) }
  adds_none and every other, was in before.tasks {
    other == id
      or (after.tasks.get(other) is some(now)
        and (now == was
          or (now.day > was.day
            and now == was.pushed_to(now.day, before.today)
            and was.status != :ticked
            and leads_to(before, id, other)
            and (is_blocked(after, was, was.day) or is_too_full(after, was, was.day)))))
  }
}

// The task is at most ticked off, and asks for nothing that it didn't have.
pub spec fn keeps_its_place(before: Agenda, id: Id, task: Task) -> Bool {
  before.tasks.get(id) is some(was)
    and (task.status == was.status or (was.status == :to_do and task.status == :ticked))
    and (task.day, task.minutes, task.deadline) == (was.day, was.minutes, was.deadline)
    and task.waits_on == was.waits_on
}

// A move is only refused for one of these four reasons, and the one that's given is true.
pub spec fn is_cause(before: Agenda, id: Id, task: Task, why: Refusal) -> Bool {
  match why {
    :waits_on_itself => any awaited in task.waits_on { leads_to(before, id, awaited) }
    :too_early(awaited) => task.status != :ticked
      and task.waits_on.has(awaited)
      and is_open_after(before, awaited, task.day)
    :no_room(day, room) => day == task.day
      and day >= before.today
      and room == before.room_for(id, day)
      and minutes_given(task, day) > room
    :nowhere_to_go(other) => before.with_task(id, task) returns _ and any midway: Agenda {
      is_stranded(before.with_task(id, task), midway, other)
        and midway.tasks.get(id) == task
        and touches_only_followers(before, id, midway)
    }
    else => false
  }
}

spec fn touches_only_followers(before: Agenda, id: Id, midway: Agenda) -> Bool {
  every other, was in before.tasks {
    if other != id and midway.tasks.get(other) != was {
      was.status != :ticked and leads_to(before, id, other)
    }
  }
}

// Pushes that kept the rules led to `midway`, which has all that `other` waits on but not `other`
// itself, and no day in a year has room for it.
pub spec fn is_stranded(before: Agenda, midway: Agenda, other: Id) -> Bool {
  has_settled(before, midway)
    and before.tasks.get(other) is some(was)
    and is_lifted(before, midway, other)
    and not awaits_lifted(before, midway, was)
    and every day: Day {
      ready = midway.ready_from(was, was.day)
      if ready <= day < ready + 365 { is_too_full(midway, was, day) }
    }
}

// Each task is still lifted, or is as it was, or has been pushed no further than it had to be.
pub spec fn has_settled(before: Agenda, midway: Agenda) -> Bool {
  midway.has_calendar_of(before)
    and midway.fits()
    and midway.is_in_order()
    and every other, _ in midway.tasks { before.tasks.has(other) }
    and every other, was in before.tasks {
      if midway.tasks.get(other) != was { was.status != :ticked }
    }
    and every other, was in before.tasks {
      if midway.tasks.get(other) is some(now) {
        now == was or (now.day > was.day and now == was.pushed_to(now.day, before.today))
      }
    }
    and pushes_are_least(before, midway, none)
}

spec fn is_lifted(before: Agenda, midway: Agenda, id: Id) -> Bool {
  before.tasks.has(id) and not midway.tasks.has(id)
}

spec fn awaits_lifted(before: Agenda, midway: Agenda, task: Task) -> Bool {
  any id in task.waits_on { is_lifted(before, midway, id) }
}

// Puts the task on its day. If that breaks a rule, its followers are lifted out of the plan, and
// put back.
fn settle(before: Agenda, id: Id, task: Task) -> Agenda {
  proved require before.fits(), before.is_in_order(), has_no_circle(before)
  claim if succeeds { result.has_calendar_of(before) }
  claim if succeeds {
    result.fits() and result.is_in_order() and has_no_circle(result)
  }

  claim if succeeds {
    result.tasks.get(id) == task and only_pushed(before, result, id)
  }

  claim if succeeds { pushes_are_least(before, result, id) }
  claim if keeps_its_place(before, id, task) {
    if succeeds { pushes.moves_no_other(before, result, id) } else { not before.is_open(id) }
  }

  claim if fails Refusal(why) { is_cause(before, id, task, why) }
  claim terminates
  claim never panics

  unpushed = placed(before, id, task)
  if not needs_pushes(unpushed) { return unpushed }

  lifted = by_urgency(before, chains.followers(before, id))
  settled = without_followers(before, id, task)
  proof lifting_begins(before, id, task, settled, lifted)
  prove every midway: Agenda {
    if keeps_all(settled, midway) {
      midway.tasks.get(id) == task and touches_only_followers(before, id, midway)
    }
  }

  spec start = settled
  after = put_all_back(unpushed, settled, lifted)
  proof pushing_ends(before, id, task, unpushed, start, after)
  after
}

// Fits the lifted tasks around the settled ones, a day at a time. So what a day has left is known
// before any task is pushed past it. They take turns in the order that they're given. `unpushed`
// has the change that calls for this, and every task still on its day.
pub fn put_all_back(unpushed: Agenda, take settled: Agenda, take lifted: Map<Id, Task>) -> Agenda {
  proved require has_no_circle(unpushed), is_midway(unpushed, settled, lifted, Int.min_value())
  claim if succeeds {
    has_settled(unpushed, result) and keeps_all(old settled, result) and has_no_circle(result)
  }

  claim if succeeds {
    every other, _ in unpushed.tasks { result.tasks.has(other) }
  }

  claim if fails Refusal(why) {
    why is :nowhere_to_go(other) and any midway: Agenda {
      is_stranded(unpushed, midway, other) and keeps_all(old settled, midway)
    }
  }

  claim terminates
  claim never panics

  var reached = Int.min_value()
  while first_ready(settled, lifted) is some(next) {
    invariant is_midway(unpushed, settled, lifted, reached)
    invariant keeps_all(old settled, settled)
    decreases Int.max_value() - reached

    ready = settled.ready_from(lifted[next], lifted[next].day)
    number = max(reached, ready)
    prove is_midway(unpushed, settled, lifted, number)
    proof a_year_strands(unpushed, settled, lifted, number, next)
    day = Day.of(number) else fail Refusal.nowhere_to_go(next)
    if day >= ready + days_searched { fail Refusal.nowhere_to_go(next) }

    spec start = settled
    spec were_lifted = lifted
    fill(edit settled, edit lifted, day)
    proof filling_moves_on(unpushed, start, were_lifted, settled, lifted, day)
    reached = day + 1
  }

  proof none_is_left(unpushed, settled, lifted, reached)
  after = in_order_of(unpushed, settled)
  proof pushes_make_no_circle(unpushed, after)
  after
}

// The agenda with the task on its day, before anything is pushed.
fn placed(agenda: Agenda, id: Id, task: Task) -> Agenda {
  proved require agenda.fits(), agenda.is_in_order(), has_no_circle(agenda)
  claim if keeps_its_place(agenda, id, task) {
    if succeeds { result.fits() and result.is_in_order() } else { not agenda.is_open(id) }
  }

  claim if fails Refusal(why) { is_cause(agenda, id, task, why) }
  claim if succeeds { result.has_calendar_of(agenda) and has_no_circle(result) }
  claim if succeeds {
    not agenda.is_too_early(task) and agenda.has_room(id, task, task.day)
  }

  claim if succeeds {
    every awaited in task.waits_on { not leads_to(agenda, id, awaited) }
  }

  claim if succeeds {
    agenda.with_task(id, task) returns _ and identical(result, agenda.with_task(id, task))
  }

  claim if succeeds {
    result.tasks.get(id) == task and every other: Id {
      other == id or result.tasks.get(other) == agenda.tasks.get(other)
    }
  }

  chain = chains.chain_from(agenda, id)
  if chain.any(other => task.waits_on.has(other)) { fail Refusal.waits_on_itself }

  if agenda.is_too_early(task) and agenda.last_awaited(task) is some(awaited) {
    fail Refusal.too_early(awaited)
  }

  if not agenda.has_room(id, task, task.day) {
    fail Refusal.no_room(task.day, agenda.room_for(id, task.day))
  }

  after = agenda.with_task(id, task)
  proof chains.new_waits_make_no_circle(agenda, after, id, chain)
  after
}

fn needs_pushes(agenda: Agenda) -> Bool {
  claim result == not (agenda.fits() and agenda.is_in_order())

  agenda.overfull_day() is not none or agenda.tasks.any((_, task) => agenda.is_too_early(task))
}

// Those with the nearest deadlines come first, and none comes before one that it waits on.
pub fn by_urgency(agenda: Agenda, ids: [Id]) -> Map<Id, Task> {
  claim every id: Id {
    if ids.has(id) { result.get(id) == agenda.tasks.get(id) } else { not result.has(id) }
  }

  urgency = chains.urgencies(agenda, ids)
  turns = agenda.tasks.keys()
    .filter(other => ids.has(other))
    .sorted_by(
      other => (urgency[other].needed_by, -urgency[other].held_up, agenda.tasks[other].day)
    )
  prove every other: Id {
    turns.has(other) == (agenda.tasks.has(other) and ids.has(other))
  }

  Map.of(turns, other => (other, agenda.tasks[other]))
}

fn without_followers(before: Agenda, id: Id, task: Task) -> Agenda {
  proved require before.fits(), before.has_room(id, task, task.day)
  claim is_cleared_for(before, id, task, result)

  chain = chains.chain_from(before, id)
  var rest = before
  rest.tasks.retain((other, _) => not chain.has(other))
  prove every day: Day { given_on(rest, day) <= given_on(before, day) }
  prove given_on(rest, task.day) == before.free.on(task.day) - before.room_for(id, task.day)
  rest.tasks[id] = task
  rest
}

// The tasks keep their order in the plan, since it breaks ties.
fn in_order_of(take original: Agenda, settled: Agenda) -> Agenda {
  proved require every id: Id { original.tasks.has(id) == settled.tasks.has(id) }
  claim result.has_calendar_of(old original) and has_tasks_of(result, settled)

  var ordered = original
  for id, edit task in ordered.tasks { task = settled.tasks[id] }
  proof permutation_of_equal_maps(ordered.tasks, settled.tasks)
  ordered
}

// The lifted task that could go back soonest if there were room.
fn first_ready(settled: Agenda, lifted: Map<Id, Task>) -> Id? {
  claim if result is some(id) {
    lifted.get(id) is some(task) and not awaits_any(task, lifted)
  }

  claim every _, task in lifted {
    awaits_any(task, lifted)
      or (result is some(id)
        and settled.ready_from(lifted[id], lifted[id].day) <= settled.ready_from(task, task.day))
  }

  lifted.keys()
    .filter(id => not awaits_any(lifted[id], lifted))
    .min_by(id => settled.ready_from(lifted[id], lifted[id].day))
}

fn awaits_any(task: Task, lifted: Map<Id, Task>) -> Bool { task.waits_on.any(id => lifted.has(id)) }

// Gives a day to the lifted tasks that it suits, until it suits none. Those that stay on it go
// first, with what they wait on, and then the rest pick in turn.
fn fill(edit settled: Agenda, edit lifted: Map<Id, Task>, day: Day) {
  proved require settled.fits(), every id, _ in lifted { not settled.tasks.has(id) }
  claim is_filling(old settled, old lifted, settled, lifted, day)
  claim every _, task in lifted { task.day > day or is_passed_over(settled, lifted, task, day) }
  claim terminates
  claim never panics

  sure = residents.sure_of_day(settled, lifted, day)
  while whose_turn(settled, lifted, sure, day) is some(next) {
    invariant is_filling(old settled, old lifted, settled, lifted, day)
    decreases lifted.size

    put_back(edit settled, edit lifted, next, day)
  }
}

fn whose_turn(settled: Agenda, lifted: Map<Id, Task>, sure: Set<Id>, day: Day) -> Id? {
  claim if result is some(id) {
    lifted.get(id) is some(task) and suits(settled, lifted, task, day, settled.room(day))
  } else {
    every _, task in lifted { task.day > day or is_passed_over(settled, lifted, task, day) }
  }

  room = settled.room(day)
  for id, task in lifted {
    if sure.has(id) and suits(settled, lifted, task, day, room) { return id }
  }

  for id, task in lifted {
    if suits(settled, lifted, task, day, room) { return id }
  }

  none
}

fn suits(settled: Agenda, lifted: Map<Id, Task>, task: Task, day: Day, room: Int) -> Bool {
  claim if not result
      and task.day <= day
      and room == settled.free.on(day) - given_on(settled, day) {
    is_passed_over(settled, lifted, task, day)
  }

  task.day <= day
    and (day < settled.today or task.status is :delegated(_) or task.minutes <= room)
    and not awaits_any(task, lifted)
    and settled.ready_from(task, day) == day
}

fn put_back(edit settled: Agenda, edit lifted: Map<Id, Task>, id: Id, day: Day) {
  proved require settled.fits(), not settled.tasks.has(id), lifted.has(id)
  proved require suits(settled, lifted, lifted[id], day, settled.room(day))
  claim is_filling(old settled, old lifted, settled, lifted, day) and lifted.size < old lifted.size
  claim every other: Id {
    lifted.has(other) == (other != id and (old lifted).has(other))
  }

  settled.tasks[id] = on_day(lifted[id], day, settled.today)
  lifted.retain((other, _) => other != id)
}

fn on_day(task: Task, day: Day, today: Day) -> Task {
  if task.day == day { task } else { task.pushed_to(day, today) }
}

// Draws crowded plans in which most tasks wait on others, and tries each task on each nearby day.
import random
import ./agenda { Agenda }
import ./day_off
import ./days { Day }
import ./decisions
import ./editing
import ./fixtures { chore, monday, plan_of }
import ./knock_on
import ./model
import ./plan { Plan }
import ./reckoning { Reckoning }
import ./tasks { Id, Status, Task }

fn crowded(seed: u32) -> Plan {
  var rng = random.new(seed), plan = plan_of([chore(10, monday - 1), chore(30, monday - 1)])
  for _ in 0..16 {
    var week = plan.agenda
    id = week.tasks.size
    status: Status = match rng.below(10) {
      0 => :ticked
      1 => :delegated("Sam")
      else => :to_do
    }

    week.tasks[id] = Task {
      ..chore(5 + 5 * rng.below(9), monday - 1 + rng.below(5)),
      waits_on: List.filled_by(1 + rng.below(2), _ => rng.below(id)),
      deadline: if rng.chance(0.3) { some(Day(monday + rng.below(6))) } else { none },
      status,
    }

    plan = Plan.checked(week) else continue
  }

  plan
}

test "the offer skips no day that the deferral would leave with room" (seed: u32) {
  week = crowded(seed).agenda
  for id, task in week.tasks {
    if task.status != :to_do { continue }
    offer = decisions.offer(week, id, task) else panic("every task here fits an empty day")
    after = knock_on.preview(week, id, Task { ..task, day: offer }).after
    for day in max(task.day, monday) + 1..offer { expect not model.suits(after, id, task, day) }
  }
}

fn expect_cause_for_each_push(week: Agenda, after: Agenda, id: Id) {
  for other, was in week.tasks {
    now = after.tasks[other]
    if other == id or now == was { continue }
    expect model.chain_of(week, id).has(other)
    for day in was.day..now.day { expect not model.suits(after, other, was, day) }

    // If it's pushed only for room, then something that it waits on has come to its day.
    if model.is_ready(after, was, was.day) {
      expect after.tasks.any(
        (taker, task) => task.day == was.day
          and (taker == id or task != week.tasks[taker])
          and model.chain_of(week, taker).has(other)
      )
    }
  }
}

test "no task is pushed without cause, or further than it has to be" (seed: u32) {
  week = crowded(seed).agenda
  for id, task in week.tasks {
    for day in monday..monday + 4 {
      shown = knock_on.preview(week, id, Task { ..task, day }) catch _ { continue }
      expect_cause_for_each_push(week, shown.after, id)
    }
  }
}

test "the same tasks stay, and the rest go to the same days, as in the model" (seed: u32) {
  week = crowded(seed).agenda
  for id, task in week.tasks {
    for day in monday..monday + 4 {
      moved = Task { ..task, day }
      match model.put(week, id, moved) {
        some(wanted) => expect knock_on.preview(week, id, moved).after == wanted
        none => expect knock_on.preview(week, id, moved) fails _
      }
    }
  }
}

test "a day off moves the same tasks, to the same days, as in the model" (seed: u32) {
  week = crowded(seed).agenda
  for day in monday..monday + 4 {
    match model.take_day_off(week, day) {
      some(wanted) => expect day_off.preview(week, day).after == wanted
      none => expect day_off.preview(week, day) fails _
    }
  }
}

test "a day off only pushes a task from another day for one that it waits on" (seed: u32) {
  week = crowded(seed).agenda
  for day in monday + 1..monday + 4 {
    shown = day_off.preview(week, day) catch :ticked_off(_) { continue }
    for id in shown.pushed {
      was = week.tasks[id]
      expect (was.day == day and was.status == :to_do)
        or shown.pushed.any(
          taker => taker != id
            and model.chain_of(week, taker).has(id)
            and shown.after.tasks[taker].day >= was.day
        )
    }
  }
}

test "a tick, or taking one back, is refused just if it would move a task or break a rule" (
  seed: u32,
) {
  plan = crowded(seed)
  for id, task in plan.agenda.tasks {
    var review = Reckoning { plan }
    wanted = model.tick(plan.agenda, id, task.is_open())
    editing.tick(edit review, id, task.is_open()) catch _ { expect wanted is none }
    expect review.plan.agenda == (wanted else plan.agenda)
  }
}

// The drawn plans that several files' tests share.
import random
import ./days { Day }
import ./fixtures { chore, monday, plan_of }
import ./plan { Plan }
import ./tasks { Status, Task }

// Most of its tasks wait on others.
pub fn crowded(seed: u32) -> Plan {
  var rng = random.new(seed), plan = plan_of([chore(10, monday - 1), chore(30, monday - 1)])
  for _ in 0..16 {
    var agenda = plan.agenda
    id = agenda.tasks.size
    status: Status = match rng.below(10) {
      0 => :ticked
      1 => :delegated("Sam")
      else => :to_do
    }

    agenda.tasks[id] = Task {
      ..chore(5 + 5 * rng.below(9), monday - 1 + rng.below(5)),
      waits_on: List.filled_by(1 + rng.below(2), _ => rng.below(id)),
      deadline: if rng.chance(0.3) { some(Day(monday + rng.below(6))) } else { none },
      status,
    }

    plan = Plan.checked(agenda) else continue
  }

  plan
}

// Most of its tasks can wait. Task 0 is overdue and has a deadline, as do the two that wait on it,
// so room is taken on several days at once.
pub fn full_week(seed: u32) -> Plan {
  var rng = random.new(seed)
  var plan = plan_of(
    List.filled_by(
      3,
      id => chore(
        10 + 5 * rng.below(8),
        monday - 1,
        waits_on: List.filled_by(min(id, 1), _ => rng.below(id)),
        deadline: Day(monday + rng.below(5)),
      ),
    )
  )

  for _ in 0..30 {
    var agenda = plan.agenda
    id = agenda.tasks.size
    day = Day(monday - 1 + rng.below(6))
    status: Status = match rng.below(15) {
      0 => :ticked
      1 => :delegated("Sam")
      else => :to_do
    }

    agenda.tasks[id] = Task {
      ..chore(5 + 5 * rng.below(7), day),
      waits_on: List.filled_by(rng.below(3), _ => rng.below(id)),
      deadline: if rng.chance(0.05) { some(Day(monday + rng.below(6))) } else { none },
      status,
      missed_day: if day > monday and rng.chance(0.1) { some(Day(monday - 2)) } else { none },
      times_put_off: rng.below(3),
      is_promised: day == monday and status == :to_do and rng.chance(0.2),
    }

    plan = Plan.checked(agenda) else continue
  }

  plan
}

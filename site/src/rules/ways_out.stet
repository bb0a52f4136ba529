// The two ways out of a deferral that would miss a deadline, and when each is worth offering.
import ./agenda { Agenda }
import ./decisions { Decision }
import ./making_room
import ./marking
import ./previews { Preview }
import ./reckoning { Reckoning }
import ./tasks { Id, Task }

pub table Way | label: Str {
  make_room   | "Make room"
  do_today    | "Do it today"
}

pub data WayOut { key way: Way, decision: Decision, preview: Preview }

// Returns the ways that would help, or none if the plain offer has no missed deadline to warn of.
pub fn offered(reckoning: Reckoning, id: Id) -> List<WayOut>? {
  claim never panics
  claim if result is some(ways) {
    every out in ways {
      is_as_shown(reckoning, id, out) and beats_offer(reckoning, id, out.preview.after)
    }
  }

  task = try reckoning.task(id)
  if not task.is_open() { return none }
  day = try decisions.offer(reckoning.plan.agenda, id, task)
  :possible(plain) = reckoning.outlook(id, :defer(day)) else return none
  if plain.late.is_empty() { return none }

  var ways = List<WayOut>()
  if deferring(reckoning, id, task) is some(out) { ways.push(out) }
  if doing(reckoning, id, task) is some(out) { ways.push(out) }
  ways.retain(out => days_late(out.preview.after) < days_late(plain.after))
  ways
}

// The way is possible, and what it says of itself is what its decision would do.
spec fn is_as_shown(reckoning: Reckoning, id: Id, out: WayOut) -> Bool {
  reckoning.outlook(id, out.decision) is :possible(shown)
    and identical(shown, out.preview)
    and reckoning.task(id) is some(task)
    and match out.way {
      :make_room => out.decision is :defer_making_room(_)
      :do_today =>
        out.decision is :do_today | :do_making_room and task.is_overdue(reckoning.today())
    }
}

// The plain offer would miss a deadline, and would leave more days late than `after` does.
spec fn beats_offer(reckoning: Reckoning, id: Id, after: Agenda) -> Bool {
  reckoning.task(id) is some(task)
    and task.is_open()
    and decisions.offer(reckoning.plan.agenda, id, task) is some(day)
    and reckoning.outlook(id, :defer(day)) is :possible(plain)
    and not plain.late.is_empty()
    and after.tasks.values().sum(days_over) < plain.after.tasks.values().sum(days_over)
}

spec fn days_over(task: Task) -> Int {
  if task.deadline is some(deadline) and task.day > deadline { task.day - deadline } else { 0 }
}

fn deferring(reckoning: Reckoning, id: Id, task: Task) -> WayOut? {
  require task.is_open()

  day = try decisions.offer(making_room.firm_part(reckoning.plan.agenda, id, task), id, task)
  tried(reckoning, id, :make_room, :defer_making_room(day))
}

// Nothing is asked to give way if plain Do would serve as well.
fn doing(reckoning: Reckoning, id: Id, task: Task) -> WayOut? {
  if not task.is_overdue(reckoning.today()) { return none }
  roomy = tried(reckoning, id, :do_today, :do_making_room)
  plain = tried(reckoning, id, :do_today, :do_today) else return roomy
  if roomy is some(out) and days_late(out.preview.after) < days_late(plain.preview.after) {
    return roomy
  }

  plain
}

fn tried(reckoning: Reckoning, id: Id, way: Way, decision: Decision) -> WayOut? {
  :possible(preview) = reckoning.outlook(id, decision) else return none
  WayOut { way, decision, preview }
}

fn days_late(agenda: Agenda) -> Int {
  claim result == agenda.tasks.values().sum(days_over)

  var total = 0
  for _, task in agenda.tasks { total += max(task.day - (task.deadline else task.day), 0) }
  total
}

// The reckoning as it would be once a stuck task had its reason, so that its ways out can be shown
// first. Each still asks for a reason if it needs one.
pub fn excused(take reckoning: Reckoning, id: Id) -> Reckoning {
  require reckoning.plan.agenda.is_open(id)

  marking.reconsider(edit reckoning, id, "any reason") catch _ {
    panic("an open task can always be given a reason")
  }

  reckoning
}

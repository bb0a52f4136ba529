// The two ways out of a deferral that would miss a deadline, and when each is worth offering.
import ./agenda { Agenda }
import ./decisions { Decision }
import ./editing
import ./knock_on { Preview }
import ./making_room
import ./reckoning { Reckoning }
import ./tasks { Id, Task }

pub table Way | label: Str {
  make_room   | "Make room"
  do_today    | "Do it today"
}

pub data WayOut { key way: Way, decision: Decision, preview: Preview }

// Returns the ways that would help, or none if the plain offer has no missed deadline to warn of.
pub fn offered(reckoning: Reckoning, id: Id) -> List<WayOut>? {
  task = try reckoning.task(id)
  if not task.is_open() { return none }
  day = try decisions.offer(reckoning.plan.agenda, id, task)
  :possible(plain) = reckoning.outlook(id, :defer(day)) else return none
  if plain.late.is_empty() { return none }

  var ways = List<WayOut>()
  if deferring(reckoning, id, task) is some(out) { ways.push(out) }
  if doing(reckoning, id, task) is some(out) { ways.push(out) }
  ways.retain(out => days_late(out.preview.after) < days_late(plain.after))
  ways
}

fn deferring(reckoning: Reckoning, id: Id, task: Task) -> WayOut? {
  require task.is_open()

  day = try decisions.offer(making_room.firm_part(reckoning.plan.agenda, id, task), id, task)
  tried(reckoning, id, :make_room, :defer_making_room(day))
}

// Nothing is asked to give way if plain Do would serve as well.
fn doing(reckoning: Reckoning, id: Id, task: Task) -> WayOut? {
  if not task.is_overdue(reckoning.today()) { return none }
  roomy = tried(reckoning, id, :do_today, :do_making_room)
  plain = tried(reckoning, id, :do_today, :do_today) else return roomy
  if roomy is some(out) and days_late(out.preview.after) < days_late(plain.preview.after) {
    return roomy
  }

  plain
}

fn tried(reckoning: Reckoning, id: Id, way: Way, decision: Decision) -> WayOut? {
  :possible(preview) = reckoning.outlook(id, decision) else return none
  WayOut { way, decision, preview }
}

fn days_late(agenda: Agenda) -> Int {
  var total = 0
  for _, task in agenda.tasks { total += max(task.day - (task.deadline else task.day), 0) }
  total
}

// The reckoning as it would be once a stuck task had its reason, so that its ways out can be shown
// first. Each still asks for a reason if it needs one.
pub fn excused(take reckoning: Reckoning, id: Id) -> Reckoning {
  require reckoning.plan.agenda.is_open(id)

  editing.reconsider(edit reckoning, id, "any reason") catch _ {
    panic("an open task can always be given a reason")
  }

  reckoning
}

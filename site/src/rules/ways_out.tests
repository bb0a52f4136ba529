import ./days
import ./drawn { full_week }
import ./fixtures { chore, monday, reckoning_of }
import ./free_minutes
import ./model
import ./editing

fn decisions_for(chores: [Task]) -> List<Decision>? {
  offered(reckoning_of(chores), 0).map(ways => ways.map(out => out.decision))
}

test "there's no warning if the offer misses no deadline, or if there's no offer" {
  expect decisions_for([chore(each(60, 61), monday - 1, deadline: monday + 1)]) is none
}

test "doing it today makes room only if that's needed, or leaves fewer days late" {
  (draft, mow) = (chore(20, monday - 1), chore(30, monday))
  send = chore(each(10, 20), monday - 1, waits_on: [0], deadline: monday)
  wanted: List<Decision> = [if send.minutes == 10 { :do_today } else { :do_making_room }]
  expect decisions_for([draft, send, mow]) == wanted
}

test "doing it today makes room if plain Do would leave a pushed task with nowhere to go" {
  // Task 2 can wait, and has the only day that's long enough for task 1 in the year from today.
  var reckoning = reckoning_of([
    chore(10, monday - 1, deadline: monday),
    chore(90, monday - 1, waits_on: [0], deadline: monday + 400),
  ])
  free_minutes.set_free_on(edit reckoning, monday + 2, 90)
  free_minutes.set_free_on(edit reckoning, monday + 365, 90)
  editing.add(edit reckoning, chore(5, monday + 2))
  expect offered(reckoning, 0) is some([out]) and out.decision == :do_making_room
}

fn lateness(agenda: Agenda) -> Int {
  agenda.tasks.values()
    .sum(task => if task.deadline is some(due) and due < task.day { task.day - due } else { 0 })
}

fn first_day_with_room(agenda: Agenda, id: Id, from: Int) -> days.Day {
  var day = from
  while model.decide(agenda, id, :defer(day)) is none { day += 1 }
  day
}

test "just the ways that help are offered, and each does what the model does" (
  seed: u32,
  pick: u8,
) {
  reckoning = Reckoning { plan: full_week(seed) }
  agenda = reckoning.plan.agenda
  firm = model.without_those_that_can_wait(agenda)
  open = firm.tasks.keys().filter(id => agenda.tasks[id].status != :ticked)
  id = open[pick % open.size]
  is_overdue = model.queue(agenda).has(id)
  from = 1 + if is_overdue { monday } else { agenda.tasks[id].day }
  plain = model.decide(agenda, id, :defer(first_day_with_room(agenda, id, from)))
    else panic("it has room")
  misses = plain.tasks.any(
    (other, now) => now.day != agenda.tasks[other].day and now.day > (now.deadline else now.day)
  )
  ways = offered(reckoning, id) else {
    expect not misses
    return
  }

  deferred = model.decide(agenda, id, :defer_making_room(first_day_with_room(firm, id, from)))
  today: List<Decision> = if is_overdue { [:do_today, :do_making_room] } else { [] }
  done = today.filter_map(decision => model.decide(agenda, id, decision)).min_by(lateness)
  wanted = [(Way.make_room, deferred), (Way.do_today, done)].filter(
    ((_, after)) => after is some(better) and lateness(better) < lateness(plain)
  )
  expect misses and ways.map(out => (out.way, some(out.preview.after))) == wanted
}

// Works out what moving one task would do if those that can wait gave way, and changes nothing.
import ./agenda { Agenda }
import ./chains { has_no_circle }
import ./knock_on { Preview }
import ./refusals { Refusal }
import ./tasks { Id, Task }

pub fn preview(before: Agenda, id: Id, task: Task) -> Preview {
  proved require before.fits(), before.is_in_order(), has_no_circle(before)

  chain = chains.chain_from(before, id)
  if chain.any(other => task.waits_on.has(other)) { fail Refusal.waits_on_itself }

  firm = firm_part(before, id, task)
  settled = knock_on.preview(firm, id, task).after
  lifted = in_turn(before, before.tasks.keys().filter(other => not firm.tasks.has(other)))
  after = knock_on.put_all_back(before, id, task, settled, lifted, looks_ahead: true)

  var shown = knock_on.compared(before, id, after)
  shown.giving_way = shown.pushed.filter(other => not chain.has(other))
  shown
}

// The agenda without the tasks that can wait. It always keeps the one that room is being made for,
// and all that it waits on.
pub fn firm_part(agenda: Agenda, id: Id, task: Task) -> Agenda {
  pressing = agenda.tasks.keys()
    .filter(other => agenda.tasks[other].deadline is not none or agenda.tasks[other].is_promised)

  needed = chains.leading_to(agenda, Set.of(pressing + task.waits_on + [id]))
  var firm = agenda
  firm.tasks.retain((other, kept) => not kept.is_open() or needed.has(other))
  firm
}

// The earliest day comes first. Within a day it's the most often put off and then the longest,
// though none comes before one that it waits on. A delegated task needs no room, so it goes ahead.
fn in_turn(agenda: Agenda, ids: [Id]) -> Map<Id, Task> {
  var left = ids.sorted_by(id => {
    task = agenda.tasks[id]
    (task.day, task.status == :to_do, -task.times_put_off, -task.minutes, id)
  })

  var turns = Map<Id, Task>()
  while left.find_where(id => not agenda.tasks[id].waits_on.any(other => left.has(other)))
      is some(at) {
    id = left.remove(at)
    turns[id] = agenda.tasks[id]
  }

  turns
}

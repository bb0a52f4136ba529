// Works out what taking a day off would do to the tasks, and changes nothing.
import ./agenda { Agenda }
import ./chains { has_no_circle }
import ./days { Day }
import ./knock_on { Preview }
import ./refusals { Refusal }

// The person's own tasks on that day are lifted out with their followers, and put back like any
// that are pushed.
pub fn preview(before: Agenda, day: Day) -> Preview {
  proved require before.fits(), before.is_in_order(), has_no_circle(before)

  if day <= before.today { fail Refusal.too_soon }

  // A ticked task stays where it is, and keeps its minutes.
  listed = before.tasks.keys().filter(id => before.tasks[id].day == day)
  if listed.first_where(id => not before.is_open(id)) is some(id) { fail Refusal.ticked_off(id) }

  var unpushed = before
  unpushed.free.set(day, 0)
  moving = chains.chains_from(before, listed.filter(id => before.tasks[id].status == :to_do))
  var settled = unpushed
  settled.tasks.retain((id, _) => not moving.has(id))

  after = knock_on.put_all_back(unpushed, settled, knock_on.by_urgency(before, moving))
  knock_on.compared(before, none, after)
}

// Lays out a preview as a row of blocks for each day. Distances along a row are in minutes.
import ./agenda { Agenda }
import ./day_lists
import ./days { Day }
import ./previews { Preview }
import ./tasks { Id }

const page_days = 28

// A vacated block is the place that a moved task leaves.
pub type Kind = planned | penciled | chosen | pushed | late | vacated

pub data Block { key id: Id, title: Text, kind: Kind, start: Int, minutes: Int }
pub data Row { key day: Day, free: Int, room: Int, blocks: List<Block> }

// Whether a task is drawn over any of this block, and so would hide the start of its label.
pub fn Row.covers(self, block: Block) -> Bool {
  block.kind == :vacated and block.start < @free - @room
}

// The middle of a block.
pub data Point { row: Int, minute: F64 }
pub data Arrow { key id: Id, from: Point, to: Point, kind: Kind }

// The rows begin today, unless the chosen task lands on a later page of days. They cover `weeks`,
// and run on to the last push if that's within two pages.
pub fn rows(before: Agenda, preview: Preview, chosen: Id, weeks: Int) -> List<Row> {
  landing = max(preview.after.tasks.get(chosen)?.day else before.today, before.today)
  first = landing - (landing - before.today) % page_days
  furthest = preview.pushed.map(id => preview.after.tasks[id].day).max() else landing
  count = max(weeks * 7, min(furthest - first + 1, 2 * page_days))

  var drawn = List<Row>()
  for day in first..first + count {
    drawn.push(row(before, preview, chosen, Day.of(day) else break))
  }

  drawn
}

// The tasks that stay come first, so that they keep still as the person tries one day after
// another.
fn row(before: Agenda, preview: Preview, chosen: Id, day: Day) -> Row {
  after = preview.after
  (was, now) = (taking_room(before, day), taking_room(after, day))
  free = after.free.on(day)
  var blocks = List<Block>(), start = 0
  for id in now.sorted_by(id => not was.has(id)) {
    task = after.tasks[id]
    blocks.push(Block {
      id,
      title: task.title,
      kind: kind_of(preview, chosen, id),
      start,
      minutes: task.minutes,
    })

    start += task.minutes
  }

  // An arriving task may have taken the vacated minutes, and then the two blocks overlap.
  leaving = was.filter(id => not now.has(id))
  start = min(start, free - leaving.sum(id => before.tasks[id].minutes))
  for id in leaving {
    task = before.tasks[id]
    blocks.push(Block { id, title: task.title, kind: :vacated, start, minutes: task.minutes })
    start += task.minutes
  }

  Row { day, free, room: after.room(day), blocks }
}

fn taking_room(agenda: Agenda, day: Day) -> List<Id> {
  day_lists.list_for(agenda, day).filter(id => agenda.tasks[id].minutes_on(day) > 0)
}

fn kind_of(preview: Preview, chosen: Id, id: Id) -> Kind {
  if preview.late.has(id) { return :late }
  if id == chosen { return :chosen }
  if preview.pushed.has(id) { return :pushed }
  if preview.after.tasks[id].is_overdue(preview.after.today) { :penciled } else { :planned }
}

// An arrow leads from each vacated block to where its task has gone.
pub fn arrows(drawn: [Row]) -> List<Arrow> {
  var vacated = Map<Id, Point>(), taken = Map<Id, (Point, Kind)>()
  for at, line in drawn {
    for block in line.blocks {
      middle = Point { row: at, minute: F64(block.start) + F64(block.minutes) / 2.0 }
      if block.kind == :vacated {
        vacated[block.id] = middle
      } else {
        taken[block.id] = (middle, block.kind)
      }
    }
  }

  vacated.filter_map((id, from) => {
    (to, kind) = try taken.get(id)
    some(Arrow { id, from, to, kind })
  })
}

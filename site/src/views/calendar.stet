// The coming days, drawn as they would be after the decision. A click on a day picks it.
import icons { Icon }
import ../review { Proposal }
import ../rules/agenda { Agenda }
import ../rules/chart { Arrow, Row }
import ../rules/days { Day }
import ../rules/previews { Preview }
import ../rules/tasks { Id }
import ../session
import ../words

// In pixels. The rows and the arrows both go by this.
const row_height = 42

pub view Calendar(id: Id) {
  var weeks = 2

  live preview = match review.outlook {
    :possible(shown) => shown
    :refused(_) => Preview { after: session.agenda, pushed: [], late: [] }
  }

  live rows = chart.rows(session.agenda, @preview, id, @weeks)
  live widest = max(@rows.map(row => row.free).max() else 0, 1)

  <section class="calendar sheet" aria-label="The coming days">
    <header>
      <h2>"The coming days"</h2>
      <p class="legend">
        <span class="kind-chosen">"This task"</span>
        <span class="kind-pushed">"Pushed"</span>
        <span class="kind-late">"Too late"</span>
        <span class="kind-planned">"Planned"</span>
        <span class="kind-penciled">"Penciled in"</span>
      </p>
    </header>
    <div class="rows">
      for row in @rows {
        <DayRow row={row} widest={@widest} after={@preview.after}/>
      }
      <svg
        viewBox="0 0 {@widest} {@rows.size * row_height}"
        preserveAspectRatio="none"
        aria-hidden="true"
      >
        for arrow in chart.arrows(@rows) { <Curve arrow={arrow}/> }
      </svg>
    </div>
    <button class="ghost small" on.click={@weeks = @rows.size / 7 + 1}>"Show another week"</button>
  </section>
}

view DayRow(row: Row, widest: Int, after: Agenda) {
  live if_picked = review.proposal_on(row.day)

  <button
    class="plain day-row"
    class.starts-week={days.weekday(row.day) == 0}
    style.height="{row_height}px"
    aria-pressed={review.proposal?.day == row.day}
    aria-disabled={@if_picked is none}
    on.click={review.pick(row.day)}
  >
    <span class="date">
      <b>
        if row.day == session.today { "Today " } else { "{words.weekday(row.day)} " }
      </b>
      <small>{words.month_and_day(row.day)}</small>
    </span>
    <Marks day={row.day} after={after}/>
    <span class="track" style.width="{percent(row.free, widest)}%">
      for block in row.blocks {
        <span
          class="block kind-{block.kind.name}"
          style.left="{percent(block.start, row.free)}%"
          style.width="{percent(block.minutes, row.free)}%"
          data-tip="{block.title}, {words.length(block.minutes)}"
        >
          if not row.covers(block) { {block.title} }
        </span>
      }
    </span>
    <span class="room">
      <span class="left">{room_left(row)}</span>
      if @if_picked is some(proposal) {
        <Cost proposal={proposal}/>
      } else {
        <Obstacle day={row.day}/>
      }
    </span>
  </button>
}

fn percent(part: Int, whole: Int) -> F64 { F64(part) * 100.0 / F64(whole) }

fn room_left(row: Row) -> Text {
  if row.free == 0 { return "Not free" }
  if row.room == 0 { "Full" } else { "{words.length(row.room)} left" }
}

// The deadlines that fall on a day, and the delegated tasks that are due back on it.
view Marks(day: Day, after: Agenda) {
  live ids = after.tasks.keys().filter(id => after.is_open(id))
  live due = @ids.filter(id => after.tasks[id].deadline == day)
  live back =
    @ids.filter(id => after.tasks[id].day == day and after.tasks[id].status is :delegated(_))

  <span class="marks">
    if not @due.is_empty() {
      tip = "Firm deadline of {words.titles(@due, after)}"
      <span class="flag" role="img" aria-label={tip} data-tip="{tip}">
        <Icon name={icons.flag}/>
      </span>
    }
    if not @back.is_empty() {
      tip = "{words.titles(@back, after)} due back"
      <span class="back" role="img" aria-label={tip} data-tip="{tip}">
        <Icon name={icons.users}/>
      </span>
    }
  </span>
}

// What picking a day would cost.
view Cost(proposal: Proposal) {
  live outlook = review.outlook_of(proposal)

  match @outlook {
    :refused(:stuck) => {}
    :refused(_) => <small class="cost">"blocked"</small>
    :possible(shown) if not shown.late.is_empty() => <small class="cost misses">
      "{shown.late.size} too late"
    </small>
    :possible(shown) if not shown.pushed.is_empty() => <small class="cost pushes">
      "pushes {shown.pushed.size}"
    </small>
    :possible(_) => <small class="cost fits">"fits"</small>
  }
}

// Why the task can't be deferred to this day.
view Obstacle(day: Day) {
  (_, task) = review.current else return

  if review.choice.verb != :defer or day == session.today { return }
  <small class="cost">
    if day < session.agenda.ready_from(task, day) { "too early" } else { "no room" }
  </small>
}

view Curve(arrow: Arrow) {
  // The curve runs between the blocks' facing edges, which are this far from their middles.
  edge = if arrow.to.row > arrow.from.row { 13 } else { -13 }
  (from_x, from_y) = (arrow.from.minute, arrow.from.row * row_height + row_height / 2 + edge)
  (to_x, to_y) = (arrow.to.minute, arrow.to.row * row_height + row_height / 2 - edge)
  bend = (from_y + to_y) / 2

  <g class="kind-{arrow.kind.name}">
    <path class="curve" d="M {from_x} {from_y} C {from_x} {bend} {to_x} {bend} {to_x} {to_y}"/>
    <path class="dot" d="M {to_x} {to_y} v 0.01"/>
  </g>
}

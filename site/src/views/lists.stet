// The list for each day.
import icons { Icon }
import widgets/toasts
import ../review
import ../rules/day_lists
import ../rules/days { Day }
import ../rules/marking
import ../rules/tasks { Id, Task }
import ../session
import ../words
import ./day_off_button { DayOffButton }
import ./parts { DeadlineBadge, ReviewButton }

action copy_lists() {
  skip if running

  if await Clipboard.write(words.checklist(session.agenda)) {
    toasts.show("Copied the lists.", kind: :success)
  } else {
    toasts.show("This browser wouldn’t copy the lists.", kind: :warning)
  }
}

pub view Lists() {
  <header class="screen-header">
    <hgroup>
      <h2>"A list for each day"</h2>
      if not review.queue.is_empty() {
        <p>
          "These will change, with {review.queue.size.with_noun("overdue task", "overdue tasks")} still to review."
        </p>
      }
    </hgroup>
    <button on.click={copy_lists()}><Icon name={icons.clipboard}/>"Copy as text"</button>
    <button on.click={Window.print()}><Icon name={icons.printer}/>"Print"</button>
  </header>
  <div class="days">
    for day in day_lists.listed_days(session.agenda) { <DayList day={day}/> }
  </div>
}

view DayList(day: Day) {
  live ids = day_lists.list_for(session.agenda, day)
  live load = session.agenda.load(day)
  live free = session.agenda.free.on(day)

  <section class="day sheet" class.today={day == session.today} aria-label={words.date(day)}>
    <header>
      <h3 id="day-{day}" tabindex="-1">
        "{words.day_name(day, session.today)} " <small>{words.month_and_day(day)}</small>
      </h3>
      <span class="load">"{words.length(@load)} of {words.length(@free)}"</span>
    </header>
    <div class="gauge"><div style.width="{@load * 100 / max(@free, 1)}%"></div></div>
    if @ids.is_empty() { <p class="muted">"Nothing is planned."</p> }
    <ul>
      for id in @ids {
        task = session.agenda.tasks.get(id) else continue
        <Item id={id} task={task}/>
      }
    </ul>
    if day > session.today and @free > 0 { <DayOffButton day={day}/> }
  </section>
}

view Item(id: Id, task: Task) {
  live awaited = session.agenda.awaited(task)
  live is_mine = task.status is not :delegated(_)

  <li class.ticked={not task.is_open()}>
    <div class="what">
      if task.day == session.today and @is_mine {
        <label>
          <input
            type="checkbox"
            checked={not task.is_open()}
            on.change={session.change_as_shown(it => marking.tick(edit it, id, checked))}
          />
          <span class="title">{task.title}</span>
        </label>
      } else {
        <span class="title">{task.title}</span>
      }
      if task.is_open() {
        if not @awaited.is_empty() {
          <small>"after {words.titles(@awaited, session.agenda)}"</small>
        }
        if task.status is :delegated(person) {
          <span class="badge delegated">"Due back from {person}"</span>
        }
        if task.is_overdue(session.today) { <span class="badge warning">"Penciled in"</span> }
        <DeadlineBadge task={task}/>
      }
    </div>
    if @is_mine { <span class="length">{words.length(task.minutes)}</span> }
    <ReviewButton id={id} title={task.title} class="reopen"/>
  </li>
}

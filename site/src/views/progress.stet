// How far the review has got, and what it came to.
import icons { Icon }
import ../review
import ../rules/decisions { Verdict }
import ../session
import ../words

pub view Progress() {
  live tasks = session.agenda.tasks
  live owed = review.queue.sum(id => @tasks[id].minutes)
  live room = session.agenda.room(session.today + 1)

  if review.queue.is_empty() { return }
  <section class="progress" aria-label="Progress">
    <p class="owed">
      <strong>"{review.queue.size} overdue"</strong>
      " That’s {words.length(@owed)} of work, and tomorrow "
      if @room == 0 { "is full." } else { "has {words.length(@room)} left." }
    </p>
    <p class="news" role="status">{session.news}</p>
    // Each task has a piece of this strip, as wide as it is long.
    <div class="strip" aria-hidden="true">
      for id, entry in session.reckoning.log key id {
        <span
          class="verdict-{entry.verdict.name}"
          style.flex-grow="{entry.minutes}"
          data-tip="{entry.verdict.label}: {entry.title}"
        ></span>
      }
      for id in review.queue {
        task = @tasks.get(id) else continue
        <span
          class.current={review.choice.id == id}
          style.flex-grow="{task.minutes}"
          data-tip="{task.title}"
        ></span>
      }
    </div>
    <Decided/>
  </section>
}

// What the strip's tooltips say, for someone without a mouse.
view Decided() {
  if session.reckoning.log.is_empty() { return }
  <details class="decided">
    <summary>"Decided so far"</summary>
    <ol>
      for id, entry in session.reckoning.log key id {
        <li>"{entry.verdict.label}: {entry.title}"</li>
      }
    </ol>
  </details>
}

pub view Summary() {
  live entries = session.reckoning.log.values()

  <section class="summary sheet">
    <div class="verdict">
      <span class="stamp" aria-hidden="true"><Icon name={icons.check}/>"Reckoned"</span>
      <h2 id="headline" tabindex="-1">"Nothing is overdue"</h2>
      <p class="muted">"Every list below fits its day."</p>
    </div>
    <dl>
      for verdict in Verdict.all {
        given = @entries.filter(entry => entry.verdict == verdict)
        if given.is_empty() { continue }
        <div class="verdict-{verdict.name}">
          <dt>{verdict.label}</dt>
          <dd>"{given.size} " <small>{words.length(given.sum(entry => entry.minutes))}</small></dd>
        </div>
      }
    </dl>
  </section>
}

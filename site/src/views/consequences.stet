// What a change would do to other tasks, shown before it's made.
import icons { Icon }
import ../rules/consent { Consent }
import ../rules/previews { Outlook, Preview }
import ../session
import ../words

// The children go at the end of the warning, if there is one.
pub view Consequences(outlook: Outlook, consent: Consent, on.consent: Consent, children: view()) {
  match outlook {
    :refused(why) => <p class="alert warning" role="alert">{words.refusal(why, session.agenda)}</p>
    :possible(preview) => {
      <Pushes preview={preview}/>
      if not preview.late.is_empty() {
        <MissedDeadlines preview={preview} consent={consent} on.consent={on.consent(value)}>
          children()
        </MissedDeadlines>
      }
    }
  }
}

view Pushes(preview: Preview) {
  if preview.pushed.is_empty() {
    <p class="muted">"Nothing else has to move."</p>
    return
  }

  <div class="pushes">
    if preview.giving_way.is_empty() {
      <h3>"This pushes {preview.pushed.size.with_noun("later task", "later tasks")}"</h3>
    } else {
      <h3>"This moves {preview.pushed.size.with_noun("other task", "other tasks")}"</h3>
    }
    <ol>
      for id in preview.pushed {
        was = session.agenda.tasks.get(id) else continue
        now = preview.after.tasks[id]
        <li>
          <span>
            <span class="title">{was.title}</span>
            if preview.giving_way.has(id) { " " <span class="badge warning">"gives way"</span> }
          </span>
          <small class="move">
            "{if was.day < session.today { "Overdue" } else { words.date(was.day) }} → {words.date(now.day)}"
          </small>
          if was.is_overdue(session.today) {
            <span class="delay">"still to review"</span>
          } else {
            <span class="delay">"+{words.day_count(now.day - was.day)}"</span>
          }
          if now.deadline == now.day {
            <small class="tight">"That’s the very day of its deadline."</small>
          }
        </li>
      }
    </ol>
  </div>
}

view MissedDeadlines(preview: Preview, consent: Consent, on.consent: Consent, children: view()) {
  <div class="missed" role="alert">
    <h3>
      <Icon name={icons.flag}/>
      "This misses {preview.late.size.with_noun("firm deadline", "firm deadlines")}"
    </h3>
    for id in preview.late {
      task = preview.after.tasks[id]
      deadline = task.deadline else continue
      <p>
        "“{task.title}” is due by {words.date(deadline)}, and would be {words.day_count(task.day - deadline)} late."
      </p>
      <label>
        <input
          type="checkbox"
          checked={consent.has(id, task.day)}
          on.change={on.consent(consent.toggled(id, task.day))}
        />
        "Let “{task.title}” be late"
      </label>
    }
    children()
  </div>
}

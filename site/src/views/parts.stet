// Small views that several screens use.
import icons { Icon }
import ../review
import ../rules/tasks { Id, Task }
import ../session
import ../words

pub view DeadlineBadge(task: Task) {
  deadline = task.deadline else return
  is_missed = task.misses_deadline(session.today)

  <span class="badge deadline" class.danger={is_missed}>
    <Icon name={icons.flag}/>
    "{if is_missed { "Past its deadline of" } else { "Firm deadline" }} {words.date(deadline)}"
  </span>
}

pub view TakenBack(task: Task) {
  if task.status is :delegated(person) { <p>"This takes it back from {person}."</p> }
}

// Puts any open task on the review's card, whether it's overdue or not.
pub view ReviewButton(id: Id, title: Str, ...button) {
  <button
    class="ghost icon small"
    aria-label="Review {title}"
    data-tip="Move, split, delegate or drop"
    disabled={not session.agenda.is_open(id)}
    on.click={review.open(id)}
    ...
  >
    <Icon name={icons.calendar_clock}/>
  </button>
}

import icons { Icon }
import ../rules/tasks { Task }
import ../session
import ../words

pub view DeadlineBadge(task: Task) {
  deadline = task.deadline else return
  is_missed = deadline < max(task.day, session.today)

  <span class="badge deadline" class.danger={is_missed}>
    <Icon name={icons.flag}/>
    "{if is_missed { "Past its deadline of" } else { "Firm deadline" }} {words.date(deadline)}"
  </span>
}

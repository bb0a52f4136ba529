// The review's screen.
import ../review
import ../session
import ./calendar { Calendar }
import ./card { Card }
import ./lists { Lists }
import ./progress { Progress, Summary }
import ./starting { NoTasks }

pub view Desk() {
  if review.current is some((id, task)) {
    <Progress/>
    <div class="desk">
      <Card key={id} id={id} task={task}/>
      <Calendar id={id}/>
    </div>
  } else if session.agenda.tasks.is_empty() and session.reckoning.log.is_empty() {
    <NoTasks/>
  } else {
    <Summary/>
    <Lists/>
  }
}

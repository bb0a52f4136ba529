// The review's screen.
import ../review
import ./calendar { Calendar }
import ./card { Card }
import ./lists { Lists }
import ./progress { Progress, Summary }

pub view Desk() {
  if review.current is some((id, task)) {
    <Progress/>
    <div class="desk">
      <Card key={id} id={id} task={task}/>
      <Calendar id={id}/>
    </div>
  } else {
    <Summary/>
    <Lists/>
  }
}

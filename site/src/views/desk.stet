// The review's screen.
import ../review
import ./calendar { Calendar }
import ./card { Card }
import ./lists { Lists }

pub view Desk() {
  if review.current is some((id, task)) {
    <div class="desk">
      <Card key={id} id={id} task={task}/>
      <Calendar id={id}/>
    </div>
  } else {
    <Lists/>
  }
}

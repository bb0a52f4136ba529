// What the card asks of a task that has been put off too often: to split it, or to give a reason.
import icons { Icon }
import ../review
import ../rules/decisions { Decision }
import ../rules/tasks { Id, Task }
import ../words
import ./split { SplitButton }

// What the task can't do yet, and what a reason would buy. A task with no day to be deferred to has
// no decision.
table wish_and_allowance(decision: Decision?) -> (Str, Str) {
  some(:do_today | :do_making_room) => ("go on today’s list", "try")
  some(:delegate(_, _))             => ("be given more time", "delay")
  else                              => ("be deferred again", "deferral")
}

pub view StuckPanel(id: Id, task: Task) {
  var reason = ""

  (wish, allowance) = wish_and_allowance(review.proposal?.decision)

  <div class="stuck">
    <Tally count={task.times_put_off}/>
    <p>
      <strong>"You’ve put this off {words.times(task.times_put_off)}. "</strong>
      "A new date won’t fix that. Before it can {wish}, split it or reconsider it."
    </p>
  </div>
  <SplitButton id={id} task={task} class="primary">"Split it into smaller steps"</SplitButton>
  <form class="reconsider" on.submit={review.reconsider(id, @reason)}>
    <label>
      "Or say why it still deserves your time"
      <input autocomplete="off" value={edit @reason}/>
    </label>
    <button disabled={@reason.is_blank()}>"Keep it, and allow one more {allowance}"</button>
    <small>"If nothing comes to mind, it may be one to drop."</small>
  </form>
}

view Tally(count: Int) {
  <span class="tally">
    match count {
      3 => <Icon name={icons.tally_3}/>
      4 => <Icon name={icons.tally_4}/>
      else => <Icon name={icons.tally_5}/>
    }
  </span>
}

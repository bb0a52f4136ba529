// The button and the dialog that split a task into steps. Any task can be split, stuck or not.
import icons { Icon }
import widgets/dialog
import ../review
import ../rules/days { FreeTime }
import ../rules/splitting { Step }
import ../rules/tasks { Id, Minutes, Task }
import ../session
import ../words
import ./parts { TakenBack }

pub view SplitButton(id: Id, task: Task, children: view(), ...button) {
  var is_splitting = false

  <button type="button" disabled={task.minutes < 2} on.click={@is_splitting = true} ...>
    <Icon name={icons.scissors}/>
    children()
  </button>
  if @is_splitting {
    <SplitDialog id={id} task={task} on.close={@is_splitting = false}/>
  }
}

data StepDraft { title: Text = "", minutes: Minutes? = none }

// The first step is short, since starting is the hard part. The rest is shared among as many steps
// as it takes for each to fit the week's freest day.
fn first_draft(minutes: Minutes, free: FreeTime) -> List<StepDraft> {
  start = min(15, minutes / 2)
  rest = minutes - start
  count = rest.ceil_div(max(free.usual.max() else 0, tasks.usual_minutes))
  lengths = [start] + List.filled_by(count, at => (rest + at) / count)
  lengths.map(length => StepDraft { minutes: Minutes.of(length) })
}

view SplitDialog(id: Id, task: Task, on.close) {
  var drafts = first_draft(task.minutes, session.agenda.free)

  live steps =
    @drafts.filter_map(draft => draft.minutes.map(minutes => Step { title: draft.title, minutes }))
  live is_filled = @steps.size == @drafts.size and @steps.all(step => not step.title.is_blank())
  live refusal = splitting.split_refusal(session.reckoning, id, @steps)

  <dialog.AlertDialog aria-label="Split the task" on.close={on.close()}>
    <form on.submit={if review.split(id, @steps) { on.close() }}>
      <h2>"Split “{task.title}”"</h2>
      <p class="muted">
        "Make the first step too small to put off. Each waits on the one before it."
      </p>
      <TakenBack task={task}/>
      for at, _ in @drafts key at {
        <div class="step">
          <input
            aria-label="Step {at + 1}"
            placeholder={if at == 0 { "The very first thing to do" } else { "And then" }}
            value={edit @drafts[at].title}
          />
          <span class="input">
            <input
              aria-label="Minutes for step {at + 1}"
              inputmode="numeric"
              value={edit @drafts[at].minutes}
            />
            <span>"min"</span>
          </span>
          <button
            type="button"
            class="ghost icon"
            aria-label="Remove step {at + 1}"
            disabled={@drafts.size <= 2}
            on.click={_ = @drafts.remove(at)}
          >
            <Icon name={icons.x}/>
          </button>
        </div>
      }
      <div class="row">
        <button type="button" on.click={@drafts.push(StepDraft {})}>
          <Icon name={icons.plus}/>"Add a step"
        </button>
        <p class="muted end">
          "{words.length(@steps.sum(step => step.minutes))} in all, in place of {words.length(task.minutes)}"
        </p>
      </div>
      if @is_filled and @refusal is some(why) {
        <p class="alert warning" role="alert">{words.refusal(why, session.agenda)}</p>
      }
      <footer>
        <button type="button" on.click={on.close()}>"Cancel"</button>
        <button class="primary" disabled={not @is_filled or @refusal is not none}>
          "Split into {@drafts.size} steps"
        </button>
      </footer>
    </form>
  </dialog.AlertDialog>
}

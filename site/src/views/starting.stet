// Getting started: leaving the example, and pasting in a list of one's own.
import icons { Icon }
import widgets/dialog
import ../rules/example
import ../rules/pasting { Pasted }
import ../rules/tasks { usual_minutes }
import ../screens
import ../session
import ../words

var is_pasting = false

pub fn begin_pasting() { @is_pasting = true }

action leave_example() {
  skip if running

  tried = copy session.reckoning
  if not example.is_untouched(tried)
      and not await dialog.confirm(
        "Clear the example?",
        what_goes(example.added_count(tried)),
        accept: "Clear it",
        is_destructive: true,
      ) {
    return
  }

  if not session.change_as_shown(it => example.clear(edit it, tried)) { return }
  screens.show(:tasks)
  begin_pasting()
}

fn what_goes(added: Int) -> Text {
  changes = "Any changes that you made to its tasks or free time will be lost."
  if added == 0 { return changes }
  "{changes} The {added.with_noun("task", "tasks")} that you added to it will go too."
}

fn add(list: [Pasted]) {
  if session.change(it => pasting.add_all(edit it, list)) { @is_pasting = false }
}

pub view Starting() {
  if session.is_unreadable {
    <p class="alert warning" role="alert">
      "What this browser had saved couldn’t be read, so here’s the example."
    </p>
  }
  if session.reckoning.is_example {
    <aside class="example">
      <p>
        <strong>"Forty overdue tasks won’t fit in tomorrow. "</strong>
        "Try this example: each has to be done, dropped, delegated or given a day with room."
      </p>
      <button class="small" on.click={leave_example()}>"Clear it and use my own tasks"</button>
    </aside>
  }
  if @is_pasting { <PasteDialog/> }
}

pub view NoTasks() {
  <section class="empty sheet">
    <h2>"What have you been putting off?"</h2>
    <p>
      "Bring your overdue tasks, and check how much free time you have. Then decide them one by one."
    </p>
    <button class="primary" on.click={begin_pasting()}>
      <Icon name={icons.clipboard_paste}/>"Paste a list"
    </button>
  </section>
}

view PasteDialog() {
  var text = ""

  live list = pasting.read_list(@text)

  <dialog.AlertDialog aria-label="Paste your overdue tasks" on.close={@is_pasting = false}>
    <form on.submit={add(@list)}>
      <h2>"Paste your overdue tasks"</h2>
      <p class="muted">
        "End each with how long it takes. Begin it with “then” if it waits on the one above."
      </p>
      <label>
        "One task on each line"
        <textarea
          placeholder="Book the dentist 10m\nGet passport photos 30m\nthen Send the form 1h 15m"
          value={edit @text}
        ></textarea>
      </label>
      <ul class="pasted">
        for at, pasted in @list key at {
          <li>
            <span>
              if pasted.follows { "↳ " } "{pasted.title} "
            </span>
            <small>
              if pasted.minutes is some(minutes) {
                {words.length(minutes)}
              } else {
                "{words.length(usual_minutes)}, at a guess"
              }
            </small>
          </li>
        }
      </ul>
      <footer>
        <button type="button" on.click={@is_pasting = false}>"Cancel"</button>
        <button class="primary" disabled={@list.is_empty()}>
          "Add {@list.size.with_noun("task", "tasks")}"
        </button>
      </footer>
    </form>
  </dialog.AlertDialog>
}

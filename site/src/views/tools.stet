// The buttons at the top of every screen, and the help that one of them opens.
import icons { Icon }
import widgets/dialog
import widgets/shortcuts
import ../commands
import ../session

pub view Tools() {
  <div class="tools">
    <button
      class="ghost icon"
      aria-label="Undo"
      data-tip="Undo"
      disabled={not session.can_undo}
      on.click={session.undo()}
    >
      <Icon name={icons.undo_2}/>
    </button>
    <button
      class="ghost icon"
      aria-label="Redo"
      data-tip="Redo"
      disabled={not session.can_redo}
      on.click={session.redo()}
    >
      <Icon name={icons.redo_2}/>
    </button>
    <button class="ghost icon" aria-label="Help" data-tip="Help" on.click={commands.run(:help)}>
      <Icon name={icons.circle_question_mark}/>
    </button>
  </div>
  if commands.shows_help { <Help/> }
}

view Help() {
  <dialog.Dialog aria-label="How it works" on.close={commands.close_help()}>
    <div class="stack">
      <h2 tabindex="-1" autofocus>"How it works"</h2>
      <p>
        "Overdue tasks come up one at a time, to do, defer, delegate or drop. Whatever you choose:"
      </p>
      <ul>
        <li>"No day is given more minutes than it has free."</li>
        <li>"No task is dated before something that it waits on."</li>
        <li>"A task that would miss a firm deadline is named first."</li>
        <li>"A task that’s been put off three times has to be split or reconsidered."</li>
      </ul>
      <p class="muted">"Your tasks are kept in this browser, and are sent nowhere."</p>
      <shortcuts.Sheet class="wide-only" commands={commands.everything()}/>
      <button type="button" on.click={commands.close_help()}>"Close"</button>
    </div>
  </dialog.Dialog>
}

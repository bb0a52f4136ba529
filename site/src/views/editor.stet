// The form that adds a task or corrects one.
import text_search
import time { Date }
import unicode
import widgets/combobox
import widgets/dialog
import ../rules/chains
import ../rules/consent { Consent }
import ../rules/editing
import ../rules/ids
import ../rules/tasks { Id, Minutes, Task }
import ../session
import ../words
import ./consequences { Consequences }

pub fn blank_task() -> Task {
  Task { title: "", minutes: tasks.usual_minutes, day: session.today - 1 }
}

fn save(id: Id?, task: Task, agreed: Consent) -> Bool {
  session.change_as_shown(it => editing.save(edit it, id, task, agreed))
}

fn deadline_of(task: Task) -> Date? { task.deadline.map(day => Date.from_day_number(day)) }

// `id` is none for a new task. Only then can its day and its history be typed, or this form would
// be a way round the review.
pub view Editor(id: Id?, task: Task, on.close) {
  var title = task.title
  var minutes: Minutes? = task.minutes
  var due: Date? = Date.from_day_number(task.day)
  var times_put_off: Size? = task.times_put_off
  var deadline = deadline_of(task)
  var waits_on = task.waits_on
  var search = ""
  var agreed = Consent()
  var last_seen = task

  live place = id else session.reckoning.next_id
  live draft = read_fields()
  live outlook = @draft.map(filled => editing.outlook_of_saving(session.reckoning, @place, filled))

  // A field that's untouched follows another tab's changes, or saving would undo them.
  task follow_other_tabs {
    restart on task

    if @title == @last_seen.title { @title = task.title }
    if @minutes == @last_seen.minutes { @minutes = task.minutes }
    if @deadline == deadline_of(@last_seen) { @deadline = deadline_of(task) }
    if @waits_on == @last_seen.waits_on { @waits_on = task.waits_on }
    @last_seen = task
  }

  fn read_fields() -> Task? {
    if @title.is_blank() { return none }
    corrected = Task {
      ..task,
      title: unicode.trim(@title),
      minutes: try @minutes,
      deadline: @deadline?.day_number(),
      waits_on: ids.waits_to_save(@waits_on, task, session.agenda),
    }

    if id is not none { return corrected }
    Task { ..corrected, day: (try @due).day_number(), times_put_off: @times_put_off else 0 }
  }

  fn submit() {
    if not @search.is_blank() {
      Window.focus("waits-on")
    } else if @draft is some(filled) and save(id, filled, @agreed) {
      on.close()
    }
  }

  heading = if id is none { "Add a task" } else { "Edit the task" }

  <dialog.AlertDialog aria-label={heading} on.close={on.close()}>
    <form on.submit={submit()}>
      <h2>{heading}</h2>
      <label>"What needs doing?" <input autocomplete="off" value={edit @title}/></label>
      <div class="pairs">
        <label>"Minutes it takes" <input inputmode="numeric" value={edit @minutes}/></label>
        <label>"Firm deadline, if any" <input type="date" value={edit @deadline}/></label>
        if id is none {
          <label>"Due on" <input type="date" value={edit @due}/></label>
          <label>
            "Times put off so far" <input inputmode="numeric" value={edit @times_put_off}/>
          </label>
        }
      </div>
      <WaitsOn id={@place} chosen={edit @waits_on} search={edit @search}/>
      if @minutes is none {
        <p class="warning">"Give its length as 1 to 1440 minutes."</p>
      }
      if @outlook is some(shown) {
        if shown is :possible(preview) and preview.after.tasks[@place].day != @draft?.day {
          <p class="alert">
            "It will go on {words.date(preview.after.tasks[@place].day)}, the first day that has room and isn’t before what it waits on."
          </p>
        }
        <Consequences outlook={shown} consent={@agreed} on.consent={@agreed = value}/>
      }
      <footer>
        <button type="button" on.click={on.close()}>"Cancel"</button>
        <button class="primary" disabled={not (@outlook is some(shown) and @agreed.allows(shown))}>
          "Save"
        </button>
      </footer>
    </form>
  </dialog.AlertDialog>
}

fn option_for(id: Id) -> combobox.Option {
  combobox.Option { value: "{id}", label: session.agenda.tasks[id].title }
}

// It offers no task that would make a circle. `search` is what's typed there and not yet picked.
view WaitsOn(id: Id, edit chosen: List<Id>, edit search: Text) {
  // A wait on a task that's ticked off isn't shown, but counts again if the tick is taken back.
  live hidden = @chosen.filter(other => not session.agenda.is_open(other))
  live ruled_out = chains.followers(session.agenda, id) + [id]
  live matches = session.agenda.tasks.filter(
    (other, task) => task.is_open()
      and not @ruled_out.has(other)
      and text_search.contains(task.title, @search)
  )

  <div class="waits-on">
    <label for="waits-on">"Waits on"</label>
    <combobox.MultiSelect
      id="waits-on"
      placeholder="Find a task that comes first"
      chosen={@chosen
        .filter(other => session.agenda.is_open(other))
        .map(other => option_for(other))}
      options={@matches.map((other, _) => option_for(other))}
      on.search={@search = value}
      on.change={@chosen = @hidden + value.filter_map(option => option.value.to_int())}
    />
    if not @search.is_blank() {
      <p class="warning" role="alert">"Pick a task or clear this field before you save."</p>
    }
  </div>
}

// The screen that lists every open task.
import fields
import icons { Icon }
import locale
import time { Date }
import extra/data_table { DataTable, column }
import ../review
import ../rules/agenda { Agenda }
import ../rules/tasks { Id, Task }
import ../screens
import ../session
import ../words
import ./editor { Editor }
import ./parts { ReviewButton }
import ./starting

data Line {
  id: Id,
  title: Text,
  standing: Text,
  minutes: Int,
  due: Date,
  deadline: Date?,
  waits_on: Text,
  times_put_off: Int,
}

Line is fields.Fields

fn line_for(agenda: Agenda, id: Id, task: Task) -> Line? {
  if not task.is_open() { return none }
  Line {
    id,
    title: task.title,
    standing: standing_of(agenda, task),
    minutes: task.minutes,
    due: Date.from_day_number(task.due()),
    deadline: task.deadline.map(day => Date.from_day_number(day)),
    waits_on: agenda.awaited(task).map(other => agenda.tasks[other].title).join(", "),
    times_put_off: task.times_put_off,
  }
}

fn standing_of(agenda: Agenda, task: Task) -> Text {
  if task.is_overdue(agenda.today) { return "Overdue" }
  if task.status is :delegated(person) { "With {person}" } else { "Planned" }
}

pub view TasksScreen() {
  var is_adding = false

  <header class="screen-header">
    <hgroup>
      <h2>"All your tasks"</h2>
      <p>
        "Add those that are coming up too, so that the review can show what a delay would push."
      </p>
    </hgroup>
    <button on.click={starting.begin_pasting()}>
      <Icon name={icons.clipboard_paste}/>"Paste a list"
    </button>
    <button on.click={@is_adding = true}>
      <Icon name={icons.plus}/>"Add a task"
    </button>
    if not review.queue.is_empty() {
      <button class="primary" on.click={screens.show(:review)}>
        "Review {review.queue.size} overdue"
      </button>
    }
  </header>
  <TaskTable/>
  if @is_adding {
    <Editor id={none} task={editor.blank_task()} on.close={@is_adding = false}/>
  }
}

view TaskTable() {
  var edited: Id? = none

  live lines = session.agenda.tasks.filter_map((id, task) => line_for(session.agenda, id, task))
  live columns = [
    column("title", "Task", cell_class: "wrap"),
    column("standing", "Status", filter: true),
    column("minutes", "Takes"),
    column("due", "Due"),
    column("deadline", "Firm deadline"),
    column("waits_on", "Comes after", cell_class: "wrap"),
    column("times_put_off", "Put off"),
    data_table.actions_column("Actions", width: 96),
  ]
  live table = data_table.table(@lines, line => "{line.id}", @columns, default_sort: "due")

  <div class="sheet tasks">
    <DataTable table={@table} label="Open tasks" empty="There are no tasks yet.">
      view cell(line, field) {
        match field {
          "minutes" => "{words.length(line.minutes)}"
          "due" => "{locale.date(line.due)}"
          "deadline" => if line.deadline is some(date) { "{locale.date(date)}" }
          "actions" => <span class="actions">
            <button
              class="ghost icon small"
              aria-label="Edit {line.title}"
              data-tip="Edit"
              on.click={@edited = line.id}
            >
              <Icon name={icons.pencil}/>
            </button>
            <ReviewButton id={line.id} title={line.title}/>
          </span>
          else => "{@table.cell_text(line, field)}"
        }
      }
    </DataTable>
  </div>
  if @edited is some(id) and session.reckoning.task(id) is some(task) {
    <Editor id={id} task={task} on.close={@edited = none}/>
  }
}

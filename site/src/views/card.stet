// The card of the task that's under review.
import icons { Icon }
import widgets/tabs
import ../review { Verb }
import ../rules/chains
import ../rules/tasks { Id, Task }
import ../session
import ../words
import ./editor { Editor }
import ./panels { DeferPanel, DelegatePanel, DoPanel, DropPanel }
import ./parts { DeadlineBadge }
import ./split { SplitButton }

pub view Card(id: Id, task: Task) {
  var is_editing = false

  // Picking a task to wait on isn't an input event.
  fn begin_editing() {
    review.hold()
    @is_editing = true
  }

  <article class="task-card sheet" class.on-pile={review.queue.size > 1} on.input={review.hold()}>
    <header>
      <p class="due">{due_line(task)}</p>
      <button class="ghost small" on.click={begin_editing()}>
        <Icon name={icons.pencil}/>"Edit"
      </button>
      <SplitButton id={id} task={task} class="ghost small">"Split"</SplitButton>
      <button class="ghost small" disabled={review.queue == [id]} on.click={review.skip()}>
        <Icon name={icons.skip_forward}/>
        "Skip"
      </button>
    </header>
    <h2 id="headline" tabindex="-1">{task.title}</h2>
    <Facts id={id} task={task}/>
    <div class="choices verb-{review.choice.verb.name}">
      <tabs.Tabs
        id="verbs"
        aria-label="What to do with it"
        items={Verb.all}
        selected={review.choice.verb}
        on.select={review.choose(value)}
      >
        view label(verb) { <VerbIcon verb={verb}/>{verb.label} }
      </tabs.Tabs>
      <tabs.Panel id="verbs">
        match review.choice.verb {
          :do => <DoPanel id={id} task={task}/>
          :defer => <DeferPanel id={id} task={task}/>
          :delegate => <DelegatePanel id={id} task={task}/>
          :drop => <DropPanel id={id} task={task}/>
        }
      </tabs.Panel>
    </div>
    if @is_editing {
      <Editor id={id} task={task} on.close={@is_editing = false}/>
    }
  </article>
}

fn due_line(task: Task) -> Text {
  if not task.is_overdue(session.today) { return "Planned for {words.date(task.day)}" }
  "{words.day_count(session.today - task.due())} overdue"
}

view Facts(id: Id, task: Task) {
  live awaited = session.agenda.awaited(task)
  live held_up = chains.followers(session.agenda, id).size

  <div class="facts">
    <span class="badge"><Icon name={icons.clock}/>{words.length(task.minutes)}</span>
    if task.times_put_off > 0 {
      <span class="badge" class.warning={task.is_stuck()}>
        <Icon name={icons.repeat}/>"Put off {words.times(task.times_put_off)}"
      </span>
    }
    if @held_up > 0 {
      <span class="badge">
        <Icon name={icons.link}/>"Holds up {@held_up.with_noun("task", "tasks")}"
      </span>
    }
    if task.status is :delegated(person) { <span class="badge delegated">"With {person}"</span> }
    if task.missed_day is not none and task.day >= session.today {
      <span class="badge">"Penciled in for {words.date(task.day)}"</span>
    }
    <DeadlineBadge task={task}/>
  </div>
  if not @awaited.is_empty() {
    <p class="muted">"Waits on {words.titles(@awaited, session.agenda)}."</p>
  }
  if not task.reason.is_empty() {
    <p class="muted">"You kept it because: " <q>{task.reason}</q></p>
  }
}

view VerbIcon(verb: Verb) {
  match verb {
    :do => <Icon name={icons.play}/>
    :defer => <Icon name={icons.calendar_arrow_down}/>
    :delegate => <Icon name={icons.users}/>
    :drop => <Icon name={icons.trash}/>
  }
}

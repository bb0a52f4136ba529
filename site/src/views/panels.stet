// What the card shows for each of the four verbs.
import icons { Icon }
import ../review { Aim }
import ../rules/chains
import ../rules/days { Day, FreeMinutes }
import ../rules/decisions
import ../rules/tasks { Id, Task }
import ../session
import ../words
import ./consequences { Consequences }
import ./free_time
import ./parts { TakenBack }
import ./split { SplitButton }
import ./stuck { StuckPanel }
import ./ways { Ways, WaysWhileStuck }

pub view DoPanel(id: Id, task: Task) {
  live room = session.agenda.room_for(id, session.today)
  live enough = FreeMinutes.of(session.agenda.free.on(session.today) + task.minutes - @room)

  if review.outlook is :refused(:stuck) {
    <StuckPanel id={id} task={task}/>
  } else {
    <DecisionForm task={task}>
      <p>
        "It takes {words.length(task.minutes)}, and today has {words.length(@room)} left for it."
      </p>
      <TakenBack task={task}/>
      if @room < task.minutes and @enough is some(minutes) {
        <button type="button" class="detour" on.click={free_time.set_free(session.today, minutes)}>
          "I can find {words.length(task.minutes - @room)} more today"
        </button>
      }
    </DecisionForm>
  }
  <button on.click={review.decide(:finish)}>
    <Icon name={icons.check}/>{words.confirmation(task, :finish, session.today)}
  </button>
}

// This shows a way out too, so that taking or leaving one keeps what's typed, and the focus.
pub view DeferPanel(id: Id, task: Task) {
  if review.outlook is :refused(:stuck) or (task.is_stuck() and review.proposal is none) {
    <StuckPanel id={id} task={task}/>
    <WaysWhileStuck/>
  } else if review.proposal is some(proposal) and proposal.day is some(day) {
    <DecisionForm task={task}>
      <DayStepper day={day} caption={caption_for(proposal.aim, task)}/>
      <TakenBack task={task}/>
    </DecisionForm>
  } else {
    <p class="alert warning">
      "No day in the coming year has {words.length(task.minutes)} to spare."
    </p>
    <SplitButton id={id} task={task} class="primary">"Split it into smaller steps"</SplitButton>
  }
  if review.is_on_way() {
    <button on.click={review.leave_way()}>
      <Icon name={icons.arrow_left}/>"Back to the plain offer"
    </button>
  }
}

fn caption_for(aim: Aim, task: Task) -> Text {
  match aim {
    :offer if task.is_overdue(session.today) => "Earliest day with room"
    :offer => "Next day with room"
    :day(_) => "Your choice of day"
    :way(:make_room) => "Making room"
    :way(:do_today) => "Doing it today"
  }
}

// The form stays for a stuck task, since its own day or an earlier one may need no reason.
pub view DelegatePanel(id: Id, task: Task) {
  <DecisionForm task={task}>
    <label>
      "Who will do it?"
      <input
        id="person"
        autocomplete="off"
        value={review.choice.person}
        on.input={review.set_person(value)}
      />
    </label>
    if review.proposal?.day is some(day) {
      <DayStepper day={day} caption="Expect it back by"/>
      if decisions.is_extended(task, day, session.today) {
        <p>"Giving it more time counts as putting it off."</p>
      }
    }
  </DecisionForm>
  if review.outlook is :refused(:stuck) {
    <StuckPanel id={id} task={task}/>
  }
}

pub view DropPanel(id: Id, task: Task) {
  live released = chains.followers(session.agenda, id)
    .filter(other => session.agenda.tasks[other].waits_on.has(id))

  <DecisionForm task={task}>
    <p>"That’s {words.length(task.minutes)} that you’ll never have to find."</p>
    if not @released.is_empty() {
      <p class="alert warning">
        "{words.titles(@released, session.agenda)} will go ahead without it."
      </p>
    }
  </DecisionForm>
}

view DecisionForm(task: Task, children: view()) {
  proposal = review.proposal else return

  <form on.submit={review.confirm()}>
    children()
    if review.outlook is not :refused(:stuck) {
      <Consequences
        outlook={review.outlook}
        consent={review.choice.consent}
        on.consent={review.set_consent(value)}
      >
        <Ways/>
      </Consequences>
      if review.outlook is :refused(:nowhere_to_go(other) | :too_early(other)) {
        <button type="button" class="detour" on.click={review.open(other)}>
          "Review {words.title(other, session.agenda)} first"
        </button>
      }
      <button class="primary confirm" disabled={not review.can_confirm}>
        {words.confirmation(task, proposal.decision, session.today)}
      </button>
    }
  </form>
}

view DayStepper(day: Day, caption: Str) {
  <div class="stepper">
    <p aria-live="polite">
      <small>{caption}</small>
      <strong>"{words.day_name(day, session.today)}, {words.month_and_day(day)}"</strong>
    </p>
    <button
      type="button"
      class="icon"
      aria-label="Earlier day"
      disabled={review.neighbor(-1) is none}
      on.click={review.step(-1)}
    >
      <Icon name={icons.chevron_up}/>
    </button>
    <button
      type="button"
      class="icon"
      aria-label="Later day"
      disabled={review.neighbor(1) is none}
      on.click={review.step(1)}
    >
      <Icon name={icons.chevron_down}/>
    </button>
  </div>
}

// What the card shows for each of the four verbs.
import icons { Icon }
import ../review
import ../rules/chains
import ../rules/days { Day, FreeMinutes }
import ../rules/decisions
import ../rules/tasks { Id, Task }
import ../session
import ../words
import ./consequences { Consequences }
import ./free_time
import ./parts { TakenBack }
import ./stuck { SplitButton, StuckPanel }
import ./ways { Ways, WaysWhileStuck }

pub view DoPanel(id: Id, task: Task) {
  live room = session.agenda.room_for(id, session.today)
  live enough = FreeMinutes.of(session.agenda.free.on(session.today) + task.minutes - @room)

  if review.outlook is :refused(:stuck) {
    <StuckPanel id={id} task={task} wish="go on today’s list" allowance="try"/>
  } else {
    <DecisionForm label="Put it on today’s list">
      <p>
        "It takes {words.length(task.minutes)}, and today has {words.length(@room)} left for it."
      </p>
      <TakenBack task={task}/>
      if @room < task.minutes and @enough is some(minutes) {
        <button type="button" class="detour" on.click={free_time.set_free(session.today, minutes)}>
          "I can find {words.length(task.minutes - @room)} more today"
        </button>
      }
    </DecisionForm>
  }
  <button on.click={review.decide(:finish)}><Icon name={icons.check}/>"It’s already done"</button>
}

pub view DeferPanel(id: Id, task: Task) {
  way = review.way?.way

  if review.outlook is :refused(:stuck) or (task.is_stuck() and review.day is none) {
    (wish, allowance) = if way == :do_today {
      ("go on today’s list", "try")
    } else {
      ("be deferred again", "deferral")
    }
    <StuckPanel id={id} task={task} wish={wish} allowance={allowance}/>
    <WaysWhileStuck/>
  } else if review.day is some(day) {
    offered = if task.is_overdue(session.today) {
      "Earliest day with room"
    } else {
      "Next day with room"
    }
    is_later = decisions.is_postponed(task, day, session.today)
    deferral = "{if is_later { "Defer" } else { "Move" }} to {words.date(day)}"
    caption = match way {
      some(:make_room) => "Making room"
      some(:do_today) => "Doing it today"
      none => if review.offer == day { offered } else { "Your choice of day" }
    }
    <DecisionForm label={if way == :do_today { "Put it on today’s list" } else { deferral }}>
      <DayStepper day={day} caption={caption}/>
      <TakenBack task={task}/>
    </DecisionForm>
  } else {
    <p class="alert warning">
      "No day in the coming year has {words.length(task.minutes)} to spare."
    </p>
    <SplitButton id={id} task={task} class="primary">"Split it into smaller steps"</SplitButton>
  }
  if way is not none {
    <button on.click={review.choose_way(none)}>
      <Icon name={icons.arrow_left}/>"Back to the plain offer"
    </button>
  }
}

// The form stays for a stuck task, since its own day or an earlier one may need no reason.
pub view DelegatePanel(id: Id, task: Task) {
  <DecisionForm label="Hand it over">
    <label>
      "Who will do it?"
      <input
        id="person"
        autocomplete="off"
        value={review.choice.person}
        on.input={review.set_person(value)}
      />
    </label>
    if review.day is some(day) {
      <DayStepper day={day} caption="Expect it back by"/>
      if decisions.is_extended(task, day, session.today) {
        <p>"Giving it more time counts as putting it off."</p>
      }
    }
  </DecisionForm>
  if review.outlook is :refused(:stuck) {
    <StuckPanel id={id} task={task} wish="be given more time" allowance="delay"/>
  }
}

pub view DropPanel(id: Id, task: Task) {
  live released = chains.followers(session.agenda, id)
    .filter(other => session.agenda.tasks[other].waits_on.has(id))

  <DecisionForm label="Drop it for good">
    <p>"That’s {words.length(task.minutes)} that you’ll never have to find."</p>
    if not @released.is_empty() {
      <p class="alert warning">
        "{words.titles(@released, session.agenda)} will go ahead without it."
      </p>
    }
  </DecisionForm>
}

view DecisionForm(label: Str, children: view()) {
  <form on.submit={review.confirm()}>
    children()
    if review.outlook is not :refused(:stuck) {
      <Consequences
        outlook={review.outlook}
        consent={review.choice.consent}
        on.consent={review.set_consent(value)}
      >
        <Ways/>
      </Consequences>
      if review.outlook is :refused(:nowhere_to_go(other) | :too_early(other)) {
        <button type="button" class="detour" on.click={review.open(other)}>
          "Review {words.title(other, session.agenda)} first"
        </button>
      }
      <button class="primary confirm" disabled={not review.can_confirm}>{label}</button>
    }
  </form>
}

view DayStepper(day: Day, caption: Str) {
  <div class="stepper">
    <p aria-live="polite">
      <small>{caption}</small>
      <strong>"{words.day_name(day, session.today)}, {words.month_and_day(day)}"</strong>
    </p>
    <button
      type="button"
      class="icon"
      aria-label="Earlier day"
      disabled={review.neighbor(-1) is none}
      on.click={review.step(-1)}
    >
      <Icon name={icons.chevron_up}/>
    </button>
    <button
      type="button"
      class="icon"
      aria-label="Later day"
      disabled={review.neighbor(1) is none}
      on.click={review.step(1)}
    >
      <Icon name={icons.chevron_down}/>
    </button>
  </div>
}

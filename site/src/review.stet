// The state of the review: which task is up, and what the person is thinking of doing with it.
import ./rules/agenda { days_searched }
import ./rules/consent { Consent }
import ./rules/days { Day }
import ./rules/decisions { Decision }
import ./rules/editing { Step }
import ./rules/previews { Outlook }
import ./rules/tasks { Id, Task }
import ./rules/ways_out { Way, WayOut }
import ./screens
import ./session
import ./words

pub table Verb | label: Str {
  do           | "Do"
  defer        | "Defer"
  delegate     | "Delegate"
  drop         | "Drop"
}

// `day` is none until the person picks one other than the offer.
pub data Choice {
  id: Id?,
  verb: Verb = :defer,
  day: Day? = none,
  way: Way? = none,
  person: Text = "",
  consent: Consent = Consent(),
}

// A task that the person asked for comes before the queue.
var requested: Id? = none
var skipped: List<Id> = []
var last_choice = Choice { id: none }

// The task that `hold` keeps on the card, and how many changes this tab had made by then.
var held: (Id, Int)? = none

pub live queue = session.reckoning.queue().sorted_by(id => @skipped.find(id) else -1)

live current_id = if @requested is some(id) and session.agenda.is_open(id) {
  some(id)
} else if @held is some((id, changes))
    and changes == session.changes_made
    and session.agenda.is_open(id) {
  some(id)
} else {
  copy @queue.first()
}

pub live current: (Id, Task)? = if @current_id is some(id)
    and session.reckoning.task(id) is some(task) {
  (id, task)
} else {
  none
}

// What was chosen for one task never carries over to the next.
pub live choice = if @last_choice.id == @current_id {
  @last_choice
} else {
  Choice { id: @current_id }
}

pub live offer = find_offer()
live plain_day = if @choice.day is some(picked) and is_open(picked) { some(picked) } else { @offer }

// This doesn't read the choice, so it isn't worked out again when a box is ticked.
live ways_from_offer = find_ways()

pub live ways = if @choice.verb == :defer and @plain_day == @offer {
  @ways_from_offer
} else {
  none
}

pub live way = find_way()

live way_day = if @way is some(out) and @current_id is some(id) {
  some(out.preview.after.tasks[id].day)
} else {
  none
}

pub live day = if @way is none { @plain_day } else { @way_day }
pub live outlook = outlook_on(@day)

pub live can_confirm =
  @choice.consent.allows(@outlook) and (@choice.verb != :delegate or not @choice.person.is_blank())

fn find_offer() -> Day? {
  (id, task) = try @current
  match @choice.verb {
    :defer => decisions.offer(session.agenda, id, task)
    :delegate => session.agenda.ready_from(task, max(task.day, session.today + 1))
    :do | :drop => none
  }
}

fn find_ways() -> List<WayOut>? {
  (id, task) = try @current
  if task.is_stuck() {
    return ways_out.offered(ways_out.excused(session.reckoning, id), id)
  }

  ways_out.offered(session.reckoning, id)
}

// The chosen way out, for as long as the plan still offers it.
fn find_way() -> WayOut? {
  chosen = try @choice.way
  copy (try @ways_from_offer).first_where(out => out.way == chosen)
}

// Whether the task could be deferred to this day, or be expected back on it.
pub fn is_open(day: Day) -> Bool {
  (id, task) = @current else return false
  match @choice.verb {
    :defer if day == @way_day => true
    :defer => day > session.today and decisions.can_land(session.agenda, id, task, day)
    :delegate => day >= session.agenda.ready_from(task, session.today)
    :do | :drop => false
  }
}

fn decision_on(day: Day?, person: Str) -> Decision? {
  match @choice.verb {
    :do => :do_today
    :defer => if @way is some(out) and day == @way_day { out.decision } else { :defer(try day) }
    :delegate => :delegate(person, try day)
    :drop => :drop
  }
}

// The knock-on delays don't depend on who takes the task, so they show before a name is typed.
pub fn outlook_on(day: Day?) -> Outlook {
  (id, _) = @current else return :refused(:gone)
  decision = decision_on(day, "someone") else return :refused(:nowhere_to_go(id))
  session.reckoning.outlook(id, decision)
}

// The nearest open day before the chosen one, for a direction of -1, or after it, for 1.
pub fn neighbor(direction: Int) -> Day? {
  from = try @day
  for distance in 1..=days_searched {
    other = try Day.of(from + direction * distance)
    if is_open(other) { return other }
  }

  none
}

// Keeps this task on the card until the person changes the plan or moves on. Otherwise midnight or
// another tab could reorder the queue, and take away what's being typed.
pub fn hold() { @held = @current_id.map(id => (id, session.changes_made)) }

pub fn choose(verb: Verb) {
  @last_choice = Choice { id: @current_id, verb, person: @choice.person }
}

pub fn pick(picked: Day) {
  if picked == @way_day { return }
  @last_choice = Choice { ..@choice, day: picked, way: none, consent: Consent() }
}

// Chooses a way out, or with none goes back to the plain offer. Either clears the boxes.
pub fn choose_way(chosen: Way?) {
  @last_choice = Choice { id: @current_id, way: chosen, person: @choice.person }
  Window.focus("headline")
}

pub fn step(direction: Int) { pick(neighbor(direction) else return) }

pub fn set_person(person: Str) { @last_choice = Choice { ..@choice, person } }

pub fn set_consent(given: Consent) { @last_choice = Choice { ..@choice, consent: given } }

pub fn confirm() {
  if @can_confirm { decide(decision_on(@day, @choice.person) else return) }
}

pub action decide(decision: Decision) {
  skip if running

  (id, task) = copy (@current else return)
  agreed = copy @choice.consent
  report = words.news(task, decision)
  if not session.change_as_shown(it => it.decide(id, decision, agreed), report) { return }
  move_on()

  // The second half of a double click would otherwise decide the next task, unseen.
  await sleep(400ms)
}

// Sends the task to the back of the queue. It still has to be decided.
pub fn skip() {
  passed = @current_id else return
  @skipped.retain(other => other != passed)
  @skipped.push(passed)
  move_on()
}

pub fn open(id: Id) {
  move_on()
  @requested = id
  screens.show(:review)
}

// Goes on to the first step, while the task is still in mind.
pub fn split(id: Id, steps: [Step]) -> Bool {
  first_step = copy session.reckoning.next_id
  if not session.change_as_shown(it => editing.split(edit it, id, steps)) { return false }
  open(first_step)
  true
}

pub fn reconsider(id: Id, reason: Str) {
  if session.change_as_shown(it => editing.reconsider(edit it, id, reason)) {
    Window.focus("headline")
  }
}

fn move_on() {
  @requested = none
  @held = none
  @last_choice = Choice { id: none }
  Window.focus("headline")
}

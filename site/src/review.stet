// The state of the review: which task is up, and what the person is thinking of doing with it.
import ./rules/agenda { days_searched }
import ./rules/consent { Consent }
import ./rules/days { Day }
import ./rules/decisions { Decision }
import ./rules/marking
import ./rules/previews { Outlook }
import ./rules/splitting { Step }
import ./rules/tasks { Id, Task }
import ./rules/ways_out { Way, WayOut }
import ./screens
import ./session
import ./words

pub table Verb | label: Str {
  do           | "Do"
  defer        | "Defer"
  delegate     | "Delegate"
  drop         | "Drop"
}

// Where the person would send the task: to the day that's offered, to one that they've picked, or
// by a way out of a missed deadline. The ways out are all under Defer, even Do it today.
pub type Aim = offer | day(Day) | way(Way)

pub data Choice {
  id: Id?,
  verb: Verb = :defer,
  aim: Aim = :offer,
  person: Text = "",
  consent: Consent = Consent(),
}

// A choice, worked out for the plan as it is now. `aim` is the one that's in effect, which is the
// offer if the chosen one is no longer to be had. `day` is none for the verbs Do and Drop.
pub data Proposal { aim: Aim, decision: Decision, day: Day? = none }

// The knock-on delays don't depend on who takes the task, so a proposal has this name in place of
// the one that's typed, and they show before there is one.
const anyone = "someone"

// A task that the person asked for comes before the queue.
var requested: Id? = none
var skipped: List<Id> = []
var last_choice = Choice { id: none }

// The task that `hold` keeps on the card, and how many changes this tab had made by then.
var held: (Id, Int)? = none

pub live queue = session.reckoning.queue().sorted_by(id => @skipped.find(id) else -1)

live current_id = if @requested is some(id) and session.agenda.is_open(id) {
  some(id)
} else if @held is some((id, changes))
    and changes == session.changes_made
    and session.agenda.is_open(id) {
  some(id)
} else {
  copy @queue.first()
}

pub live current: (Id, Task)? = if @current_id is some(id)
    and session.reckoning.task(id) is some(task) {
  (id, task)
} else {
  none
}

// What was chosen for one task never carries over to the next.
pub live choice = if @last_choice.id == @current_id {
  @last_choice
} else {
  Choice { id: @current_id }
}

// This is what the card stands for. It's none if there's no day to defer the task to.
pub live proposal = find_proposal()
pub live outlook = outlook_of(@proposal)

pub live can_confirm =
  @choice.consent.allows(@outlook) and (@choice.verb != :delegate or not @choice.person.is_blank())

pub live offer = find_offer()

// The ways out of deferring to the offer, or none if that misses no deadline. This doesn't read the
// choice, so it isn't worked out again when a box is ticked.
live ways_out_of_offer = find_ways()

// The ways out that can be chosen now. A day that the person has picked has none.
pub live ways = if @choice.verb == :defer and @proposal?.aim is some(:offer | :way(_)) {
  @ways_out_of_offer
} else {
  none
}

fn find_proposal() -> Proposal? {
  chosen = match @choice.aim {
    :offer => none
    :day(day) => if day == @offer { none } else { plain_proposal(day) }
    :way(way) => way_proposal(way)
  }

  chosen else proposal_of(:offer, @offer)
}

// What the verb decides, if it's given that day.
fn proposal_of(aim: Aim, day: Day?) -> Proposal? {
  decision: Decision = match @choice.verb {
    :do => :do_today
    :defer => :defer(try day)
    :delegate => :delegate(anyone, try day)
    :drop => :drop
  }

  Proposal { aim, decision, day }
}

// It's none unless the task could be deferred to this day, or be expected back on it.
fn plain_proposal(day: Day) -> Proposal? {
  (id, task) = try @current
  is_possible = match @choice.verb {
    :defer => day > session.today and decisions.can_land(session.agenda, id, task, day)
    :delegate => day >= session.agenda.ready_from(task, session.today)
    :do | :drop => false
  }

  if is_possible { proposal_of(:day(day), day) } else { none }
}

// It's none once the plan no longer offers that way.
fn way_proposal(way: Way) -> Proposal? {
  (id, _) = try @current
  out = try (try @ways_out_of_offer).first_where(out => out.way == way)
  Proposal { aim: :way(way), decision: out.decision, day: out.preview.after.tasks[id].day }
}

// What the card would stand for if this day were picked, or none if it can't be.
pub fn proposal_on(day: Day) -> Proposal? {
  if is_on_way() and @proposal?.day == day { copy @proposal } else { plain_proposal(day) }
}

pub fn is_on_way() -> Bool { @proposal?.aim is some(:way(_)) }

pub fn outlook_of(proposed: Proposal?) -> Outlook {
  (id, _) = @current else return :refused(:gone)
  session.reckoning.outlook(id, proposed?.decision else return :refused(:nowhere_to_go(id)))
}

fn find_offer() -> Day? {
  (id, task) = try @current
  match @choice.verb {
    :defer => decisions.offer(session.agenda, id, task)
    :delegate => session.agenda.ready_from(task, max(task.day, session.today + 1))
    :do | :drop => none
  }
}

fn find_ways() -> List<WayOut>? {
  (id, task) = try @current
  if task.is_stuck() {
    return ways_out.offered(ways_out.excused(session.reckoning, id), id)
  }

  ways_out.offered(session.reckoning, id)
}

// The nearest day that can be picked before the card's, for a direction of -1, or after it, for 1.
pub fn neighbor(direction: Int) -> Day? {
  from = try @proposal?.day
  for distance in 1..=days_searched {
    other = try Day.of(from + direction * distance)
    if proposal_on(other) is not none { return other }
  }

  none
}

// Keeps this task on the card until the person changes the plan or moves on. Otherwise midnight or
// another tab could reorder the queue, and take away what's being typed.
pub fn hold() { @held = @current_id.map(id => (id, session.changes_made)) }

pub fn choose(verb: Verb) {
  @last_choice = Choice { id: @current_id, verb, person: @choice.person }
}

// Picking a day clears the boxes, unless it's the day of the way that's chosen, which stays.
pub fn pick(day: Day) {
  if proposal_on(day)?.aim is some(:day(_)) {
    @last_choice = Choice { ..@choice, aim: :day(day), consent: Consent() }
  }
}

pub fn take_way(way: Way) {
  if @ways is some(offered) and offered.any(out => out.way == way) { start_over(:way(way)) }
}

pub fn leave_way() {
  if is_on_way() { start_over(:offer) }
}

// This clears the boxes. The button that was pressed goes, so the focus needs a new place.
fn start_over(aim: Aim) {
  @last_choice = Choice { id: @current_id, aim, person: @choice.person }
  Window.focus("headline")
}

pub fn step(direction: Int) { pick(neighbor(direction) else return) }

pub fn set_person(person: Str) { @last_choice = Choice { ..@choice, person } }

pub fn set_consent(given: Consent) { @last_choice = Choice { ..@choice, consent: given } }

pub fn confirm() {
  if not @can_confirm { return }
  proposed = copy (@proposal else return)
  match proposed.decision {
    :delegate(_, back) => decide(:delegate(@choice.person, back))
    else => decide(proposed.decision)
  }
}

pub action decide(decision: Decision) {
  skip if running

  (id, task) = copy (@current else return)
  agreed = copy @choice.consent
  report = words.news(task, decision)
  if not session.change_as_shown(it => it.decide(id, decision, agreed), report) { return }
  move_on()

  // The second half of a double click would otherwise decide the next task, unseen.
  await sleep(400ms)
}

// Sends the task to the back of the queue. It still has to be decided.
pub fn skip() {
  passed = @current_id else return
  @skipped.retain(other => other != passed)
  @skipped.push(passed)
  move_on()
}

pub fn open(id: Id) {
  move_on()
  @requested = id
  screens.show(:review)
}

// Goes on to the first step, while the task is still in mind.
pub fn split(id: Id, steps: [Step]) -> Bool {
  first_step = copy session.reckoning.next_id
  if not session.change_as_shown(it => splitting.split(edit it, id, steps)) { return false }
  open(first_step)
  true
}

pub fn reconsider(id: Id, reason: Str) {
  if session.change_as_shown(it => marking.reconsider(edit it, id, reason)) {
    Window.focus("headline")
  }
}

fn move_on() {
  @requested = none
  @held = none
  @last_choice = Choice { id: none }
  Window.focus("headline")
}

// The page's state: the saved reckoning, and what day it is. Every change goes through `change`.
import locale
import storage
import time
import extra/undo { History }
import widgets/toasts
import ./rules/days { Day }
import ./rules/example { example }
import ./rules/ids
import ./rules/reckoning { Reckoning }
import ./rules/refusals { Refusal }
import ./words

pub var device_day = read_day()
var history = History<Reckoning>.new(max_steps: 200)

// A sentence about this tab's last change, if that was a decision, Undo or Redo. Otherwise it's
// empty.
pub var news = ""

// How many changes this tab has made, undone or redone.
pub var changes_made = 0

live saved = storage.slot(
  "reckoning",
  example(@device_day),
  from_text: ids.read_saved,
  on.outside_change: forget_history(),
)

pub live reckoning = turned(@saved.value, @device_day)
pub live agenda = @reckoning.plan.agenda
pub live today = @agenda.today
pub live is_unreadable = @saved.is_unreadable
pub live can_undo = @history.can_undo()
pub live can_redo = @history.can_redo()

fn read_day() -> Day {
  now = Clock.now()
  (locale.local_date(now) else time.date(now)).day_number()
}

fn turned(take kept: Reckoning, day: Day) -> Reckoning {
  kept.turn_to(day)
  kept
}

task follow_the_date {
  loop {
    await sleep(1m)
    @device_day = read_day()
  }
}

// Makes a change and saves it. If the rules refuse it, this says why and returns false.
pub fn change(make: pure fn(edit Reckoning) fails Refusal, report: Str = "") -> ignorable Bool {
  day = read_day()
  @device_day = day
  before = @saved.change(it => {
    it.turn_to(day)
    newest = copy it
    make(edit it)
    newest
  }) catch refusal {
    toasts.show(words.refusal(refusal, @agenda), kind: :warning)
    return false
  }

  if @reckoning != before { @history.record(before) }
  note_change(report)
  true
}

// Makes a change, unless the plan is no longer the one that's on the screen. Midnight may have
// passed, or this tab may not have heard of another's change.
pub fn change_as_shown(
  make: pure fn(edit Reckoning) fails Refusal,
  report: Str = "",
) -> ignorable Bool {
  shown = copy @agenda
  change(
    it => if it.plan.agenda == shown { make(edit it) } else { fail Refusal.out_of_date },
    report,
  )
}

pub fn undo() {
  @saved.read_again()
  var restored = copy @saved.value
  if @history.undo(edit restored) { restore(restored, "Undone.") }
}

pub fn redo() {
  @saved.read_again()
  var restored = copy @saved.value
  if @history.redo(edit restored) { restore(restored, "Redone.") }
}

fn restore(restored: Reckoning, report: Str) {
  @saved.set(ids.carried_on(restored, @saved.value))
  note_change(report)
}

fn note_change(report: Str) {
  @changes_made += 1
  @news = report
}

// Undo would otherwise erase what another tab has done. This tab may not have heard of that yet,
// which is why Undo and Redo begin by reading again.
fn forget_history() {
  @history.clear()
  @news = ""
}

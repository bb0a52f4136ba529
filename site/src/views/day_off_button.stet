// The button under a day's list that takes the day off.
import icons { Icon }
import widgets/dialog
import widgets/toasts
import ../rules/consent { Consent }
import ../rules/day_lists
import ../rules/days { Day }
import ../rules/free_minutes
import ../rules/previews { Outlook }
import ../session
import ../words
import ./consequences { Consequences }

// There may be five moves to read.
const time_to_read = 15s

fn take_off(day: Day, take outlook: Outlook, agreed: Consent) {
  if not session.change_as_shown(it => free_minutes.take_day_off(edit it, day, agreed)) { return }
  :possible(preview) = outlook else panic("a change that's made was possible")
  toasts.show(words.day_off(day, preview), kind: :success, duration: time_to_read)

  // The button has gone, and perhaps its list too, so the focus goes to the one that's in its
  // place.
  if day_lists.listed_days(preview.after).first_where(listed => listed >= day) is some(next) {
    Window.focus("day-{next}")
  }
}

// One press does it, unless a task would miss its deadline, which has to be named first.
pub view DayOffButton(day: Day) {
  var is_asking = false

  fn press() {
    outlook = free_minutes.outlook_of_day_off(session.reckoning, day)
    @is_asking = outlook is :possible(preview) and not preview.late.is_empty()
    if not @is_asking { take_off(day, outlook, Consent()) }
  }

  <button class="ghost small" aria-label="Take the day off, {words.date(day)}" on.click={press()}>
    <Icon name={icons.calendar_off}/>"Take the day off"
  </button>
  if @is_asking { <Question day={day} on.close={@is_asking = false}/> }
}

// Once the day is off it has no button, so this goes too.
view Question(day: Day, on.close) {
  var agreed = Consent()

  live outlook = free_minutes.outlook_of_day_off(session.reckoning, day)

  heading = "Take {words.date(day)} off?"

  <dialog.AlertDialog aria-label={heading} on.close={on.close()}>
    <form on.submit={take_off(day, @outlook, @agreed)}>
      <h2>{heading}</h2>
      <Consequences outlook={@outlook} consent={@agreed} on.consent={@agreed = value}/>
      <footer>
        <button type="button" on.click={on.close()}>"Cancel"</button>
        <button class="primary" disabled={not @agreed.allows(@outlook)}>"Take the day off"</button>
      </footer>
    </form>
  </dialog.AlertDialog>
}

// The button under a day's list that takes the day off.
import icons { Icon }
import widgets/toasts
import ../rules/days { Day }
import ../rules/editing
import ../session
import ../words

// There may be five moves to read.
const time_to_read = 15s

fn take_off(day: Day) {
  outlook = editing.outlook_of_day_off(session.reckoning, day)
  if not session.change_as_shown(it => editing.take_day_off(edit it, day)) { return }
  :possible(preview) = outlook else panic("a change that's made was possible")
  toasts.show(words.day_off(day, preview), kind: :success, duration: time_to_read)
}

pub view DayOffButton(day: Day) {
  <button
    class="ghost small"
    aria-label="Take the day off, {words.date(day)}"
    on.click={take_off(day)}
  >
    <Icon name={icons.calendar_off}/>"Take the day off"
  </button>
}

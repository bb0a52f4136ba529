// Says so if the device's clock has gone back, and the plan hasn't been able to follow it.
import ../rules/agenda { Agenda }
import ../session
import ../words

pub view ClockNotice() {
  if session.today == session.device_day { return }

  <div class="alert warning" role="alert">
    <p>
      <strong>
        "The plan is on {words.full_date(session.today)}, but this device is on {words.full_date(session.device_day)}. "
      </strong>
      "The plan will go back once the overdue tasks between those dates fit their days."
      if Agenda { ..session.agenda, today: session.device_day }.overfull_day() is some(day) {
        (load, free) = (session.agenda.load(day), session.agenda.free.on(day))
        " {words.full_date(day)} has {words.length(load)} of tasks and {words.length(free)} free, so drop, finish, delegate or move some of them."
      }
    </p>
  </div>
}

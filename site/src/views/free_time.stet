// The screen for saying how many minutes each day has free.
import locale
import ../rules/days { Day, FreeMinutes }
import ../rules/free_minutes
import ../session
import ../words

fn set_usual(weekday: Int, minutes: FreeMinutes) {
  session.change(it => free_minutes.set_usually_free(edit it, weekday, minutes))
}

pub fn set_free(day: Day, minutes: FreeMinutes) {
  session.change(it => free_minutes.set_free_on(edit it, day, minutes))
}

pub view FreeTimeScreen() {
  var weeks = 4

  live monday = session.today - days.weekday(session.today)

  <header class="screen-header">
    <hgroup>
      <h2>"How much time do you really have?"</h2>
      <p>"Give the minutes that are left for these tasks, after work, meals and rest."</p>
    </hgroup>
  </header>
  <section class="sheet">
    <h3>"A usual week"</h3>
    <div class="week">
      for weekday in 0..7 {
        <label>
          <b>{locale.weekday_name(weekday + 1, short: true)}</b>
          <input
            inputmode="numeric"
            aria-label="Free minutes on a usual {locale.weekday_name(weekday + 1)}"
            value={session.agenda.free.usual[weekday]}
            on.change={set_usual(weekday, value)}
          />
        </label>
      }
    </div>
  </section>
  <section class="sheet">
    <h3>"Particular days"</h3>
    <div class="week">
      for day in @monday..@monday + @weeks * 7 { <DayField day={day}/> }
    </div>
    <button class="ghost small" on.click={@weeks += 1}>"Show another week"</button>
  </section>
}

view DayField(day: Day) {
  live load = session.agenda.load(day)

  if day < session.today {
    <div class="past"></div>
    return
  }

  <label class.unusual={session.agenda.free.exceptions.has(day)}>
    <span><b>"{words.weekday(day)} "</b><small>{words.month_and_day(day)}</small></span>
    <input
      inputmode="numeric"
      aria-label="Free minutes on {words.date(day)}"
      value={session.agenda.free.on(day)}
      on.change={set_free(day, value)}
    />
    if @load > 0 { <small class="planned">"{@load} planned"</small> }
  </label>
}

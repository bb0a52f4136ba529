import icons { Icon }
import widgets/dialog
import widgets/shortcuts
import widgets/tabs
import widgets/toasts
import widgets/tooltips
import ./commands
import ./rules/consent { Consent }
import ./rules/editing
import ./rules/example
import ./rules/free_minutes
import ./rules/marking
import ./rules/plan { Plan }
import ./rules/reckoning { Reckoning }
import ./rules/splitting
import ./screens { Screen }
import ./session
import ./views/clock_notice { ClockNotice }
import ./views/consequences
import ./views/desk { Desk }
import ./views/free_time { FreeTimeScreen }
import ./views/lists { Lists }
import ./views/starting { Starting }
import ./views/task_table { TasksScreen }
import ./views/tools { Tools }

// Only the view that names a missed deadline can give consent to it.
claim never uses Consent.toggled except [consequences.MissedDeadlines]

// No handler moves or removes a task by itself, which would go round the claims on these changes.
claim never uses Plan.remove except [Reckoning.decide]
claim never uses Plan.make_room except [Reckoning.decide]
claim never uses Plan.take_day_off except [free_minutes.take_day_off]

claim never uses Plan.put except [
  Reckoning.decide,
  editing.add,
  editing.save,
  splitting.split,
  marking.tick,
  marking.reconsider,
]

// Nor does one build a plan of its own, or win room by changing the free time.
claim never uses Plan.checked except [Plan.from_stand_in, Reckoning.turn_to, splitting.split]
claim never uses Plan.new except [example.example, example.clear]

claim never uses Plan.set_free except [
  free_minutes.set_free_on,
  free_minutes.set_usually_free,
  example.example,
]

// A change is only made to the plan that the person saw, unless it can't touch a task that's there.
claim never uses session.change except [
  session.change_as_shown,
  starting.add,
  free_time.set_free,
  free_time.set_usual,
]

// The example is only cleared unasked if there's nothing of the visitor's in it.
claim before example.clear(_, cleared) {
  example.is_untouched(cleared) returned true or dialog.confirm returned true
}

view Page() {
  var listener = shortcuts.Listener()

  <div
    class="page"
    on.keydown={
      command = @listener.press(event, commands.available) else return

      // A held key would go on to confirm the next task, unseen.
      if not (event.repeat and command == :confirm) { commands.run(command) }
    }
  >
    <header class="masthead">
      <h1><Icon name={icons.tally_5}/>"Overdue Task Reckoning"</h1>
      <tabs.Tabs
        id="screens"
        aria-label="Screens"
        items={Screen.all}
        selected={screens.shown}
        on.select={screens.show(value)}
      >
        view label(screen) { {screen.label} }
      </tabs.Tabs>
      <Tools/>
    </header>
    <main>
      <ClockNotice/>
      <Starting/>
      <tabs.Panel id="screens" class="screen">
        match screens.shown {
          :review => <Desk/>
          :lists => <Lists/>
          :tasks => <TasksScreen/>
          :free_time => <FreeTimeScreen/>
        }
      </tabs.Panel>
    </main>
    <dialog.ConfirmDialog/>
    <toasts.ToastList/>
    <tooltips.Tooltips/>
  </div>
}

// What the keyboard and the toolbar can do.
import widgets/shortcuts { Keys }
import ./review { Verb }
import ./rules/ways_out { Way }
import ./screens
import ./session

pub type Command =
  | choose(Verb)
  | step(direction: Int)
  | take_way(Way)
  | leave_way
  | confirm
  | skip
  | undo
  | redo
  | help

pub var shows_help = false

pub live available = if screens.shown == :review { everything() } else { general() }

pub fn everything() -> List<shortcuts.Command<Command>> {
  [
    bind("1", :choose(:do), "Do it"),
    bind("2", :choose(:defer), "Defer it"),
    bind("3", :choose(:delegate), "Delegate it"),
    bind("4", :choose(:drop), "Drop it"),
    bind("j", :step(1), "Try a later day"),
    bind("k", :step(-1), "Try an earlier day"),
    bind("m", :take_way(:make_room), "Make room, to save a deadline"),
    bind("t", :take_way(:do_today), "Do it today, to save a deadline"),
    bind("b", :leave_way, "Go back to the plain offer"),
    bind("mod+enter", :confirm, "Confirm"),
    bind("s", :skip, "Skip it for now"),
  ] + general()
}

fn general() -> List<shortcuts.Command<Command>> {
  [
    bind("mod+z", :undo, "Undo"), bind("mod+shift+z", :redo, "Redo"),
    bind("?", :help, "Show this help"),
  ]
}

fn bind(keys: Keys, id: Command, label: Str) -> shortcuts.Command<Command> {
  shortcuts.Command { id, label, keys }
}

pub fn run(command: Command) {
  match command {
    :choose(verb) => {
      review.choose(verb)
      if verb == :delegate { Window.focus("person") }
    }
    :step(direction) => review.step(direction)
    :take_way(way) => review.take_way(way)
    :leave_way => review.leave_way()
    :confirm => review.confirm()
    :skip => review.skip()
    :undo => session.undo()
    :redo => session.redo()
    :help => @shows_help = true
  }
}

pub fn close_help() { @shows_help = false }

// One press of a key decides at most one task, however long it's held.
import test_tabs { BrowserTab, css, wait }
import ./commands
import ./pages { dates, job, open_with, put_offs, saved_in }

with test_tabs

fn open_six() -> BrowserTab {
  open_with(List.filled_by(6, at => job("Task {at + 1}", 10, 0)))
}

// Holds the keys for two seconds, while the last of them repeats.
fn hold(tab: BrowserTab, keys: Str) {
  chord = keys.split('+').list()
  for key in chord { tab.key_down(key) }
  for _ in 0..20 {
    wait(100ms)
    tab.key_repeat(chord[chord.size - 1])
  }

  for key in reverse chord { tab.key_up(key) }
}

test "holding Ctrl+Enter defers one task, and pressing it again defers the next" {
  tab = open_six()
  hold(tab, "ctrl+enter")
  expect dates(tab) == [2, 0, 0, 0, 0, 0] and tab.is_visible("5 overdue")
  expect put_offs(tab) == [1, 0, 0, 0, 0, 0]
  tab.press("ctrl+enter")
  expect dates(tab) == [2, 2, 0, 0, 0, 0]
}

test "holding Ctrl+Enter on Drop drops one task, and defers none" {
  tab = open_six()
  tab.click("Drop")
  hold(tab, "ctrl+enter")
  expect dates(tab) == [0, 0, 0, 0, 0]
}

test "a key that only tries another day still repeats" {
  tab = open_six()
  hold(tab, "j")
  expect tab.is_visible("Defer to Tue, Mar 23")
}

fn decided_count(tab: BrowserTab) -> Int { 6 - saved_in(tab).queue().size }

test "of all the shortcuts, only Confirm decides a task when it's held, and only one" {
  set_time_limit(120s)
  command = each(commands.everything())
  tab = open_six()
  hold(tab, command.keys.replace("mod", "ctrl"))
  expect decided_count(tab) == if command.id == :confirm { 1 } else { 0 }
}

test "wherever the focus is, a held key that decides a task decides just that one" {
  set_time_limit(120s)
  (verb, control) = each(
    ("Do", "Put it on today’s list"),
    ("Do", "It’s already done"),
    ("Defer", "Defer to Tue, Mar 2"),
    ("Delegate", "Who will do it?"),
    ("Delegate", "Hand it over"),
    ("Drop", "Drop it for good"),
  )
  keys = each("ctrl+enter", "enter", "space")
  tab = open_six()
  tab.click(verb)
  if verb == "Delegate" { tab.type("Who will do it?", "Sam") }
  tab.focus(control)
  hold(tab, keys)
  expect decided_count(tab) == if (control, keys) == ("Who will do it?", "space") { 0 } else { 1 }
}

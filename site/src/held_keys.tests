// One press of a key decides at most one task, however long it's held.
import test_tabs { BrowserTab, css, wait }
import ./pages { dates, job, open_with, saved_in }

with test_tabs

fn open_six() -> BrowserTab {
  open_with(List.filled_by(6, at => job("Task {at + 1}", 10, 0)))
}

// Holds the keys for two seconds, while the last of them repeats.
fn hold(tab: BrowserTab, keys: Str) {
  chord = keys.split('+').list()
  for key in chord { tab.key_down(key) }
  for _ in 0..20 {
    wait(100ms)
    tab.key_repeat(chord[chord.size - 1])
  }

  for key in reverse chord { tab.key_up(key) }
}

test "holding Ctrl+Enter defers one task, and pressing it again defers the next" {
  tab = open_six()
  hold(tab, "ctrl+enter")
  expect dates(tab) == [2, 0, 0, 0, 0, 0] and tab.is_visible("5 overdue")
  expect saved_in(tab).plan.agenda.tasks.map((_, task) => task.times_put_off) == [1, 0, 0, 0, 0, 0]
  tab.press("ctrl+enter")
  expect dates(tab) == [2, 2, 0, 0, 0, 0]
}

test "holding it on Drop drops one task, and defers none" {
  tab = open_six()
  tab.click("Drop")
  hold(tab, "ctrl+enter")
  expect dates(tab) == [0, 0, 0, 0, 0]
}

test "a key that only tries another day still repeats" {
  tab = open_six()
  hold(tab, "j")
  expect tab.is_visible("Defer to Tue, Mar 23")
}

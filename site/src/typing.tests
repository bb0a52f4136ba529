// What's being typed outlasts midnight, and whatever another tab does meanwhile.
import test_tabs { css, open_tab, wait }
import ./pages { change_heard, job, march_first, open_with, saved_in }
import ./rules/editing
import ./rules/tasks { Task }

with test_tabs

test "a split that's half typed outlasts midnight, when another task becomes more pressing" {
  tab = open_with([job("Attic", 50, 0), job("Rent", 10, 1, deadline: 5)])
  pages.reload_just_before_midnight(tab)
  tab.click("Split")
  tab.type("Step 1", "One box")
  wait(2m)
  expect tab.value("Step 1") == "One box"
}

test "an open editor keeps its typing, and takes what another tab put in its other fields" {
  tab = open_with([job("Rent", 10, 0)])
  tab.click("Edit")
  tab.type("What needs doing?", "Pay the rent")
  other = open_tab("/")
  other.click("Edit")
  other.type("Minutes it takes", "15")
  other.click("Save")
  tab.click("Save")
  expect saved_in(tab).task(0) == job("Pay the rent", 15, 0)
}

test "free minutes that are typed as a week ends go to their own day" {
  open_with([job("Attic", 50, 0)]).close()
  wait(6 * 24h + 14h + 59m)
  tab = open_tab("/")
  tab.click("Free time")
  tab.type("Free minutes on Wed, Mar 10", "5")
  wait(2m)
  tab.press("enter")
  expect saved_in(tab).plan.agenda.free.exceptions.keys() == [march_first + 9]
}

// Each field on the card, with the button that shows it and something to type there.
table Field | button: Str | label: Str                               | typed: Str {
  title     | "Edit"      | "What needs doing?"                      | "Loft"
  minutes   | "Edit"      | "Minutes it takes"                       | "25"
  deadline  | "Edit"      | "Firm deadline, if any"                  | "2027-03-20"
  step      | "Split"     | "Step 1"                                 | "One box"
  reason    | "Defer"     | "Or say why it still deserves your time" | "It leaks"
  person    | "Delegate"  | "Who will do it?"                        | "Sam"
}

type Interruption = midnight | more_pressing_task | same_task_edited

test "no interruption empties a field on the card" {
  set_time_limit(300s)
  field = each(Field.all)
  interruption = each(Interruption.all)
  tab = open_with([
    Task { ..job("Attic", 50, 0), times_put_off: 3 },
    job("Rent", 10, 1, deadline: 5),
  ])
  if interruption == :midnight { pages.reload_just_before_midnight(tab) }
  tab.click(field.button)
  tab.type(field.label, field.typed)
  match interruption {
    :midnight => wait(2m)
    :more_pressing_task => change_heard(tab, it => _ = editing.add(edit it, job("Tax", 10, -9)))
    :same_task_edited => {
      edited = Task { ..job("Roof", 40, 0, deadline: 9), times_put_off: 3 }
      change_heard(tab, it => it.plan.put(0, edited))
    }
  }

  expect tab.value(field.label) == field.typed
}

test "saving an untouched editor undoes nothing that another tab did" {
  tab = open_with([job("Attic", 50, 0), job("Ladder", 10, 0)])
  tab.click("Edit")
  edited = job("Roof", 40, 0, waits_on: [1], deadline: 9)
  change_heard(tab, it => it.plan.put(0, edited))
  tab.click("Save")
  expect saved_in(tab).task(0) == edited
}

test "typing doesn't stop Skip or Undo from changing the card" {
  tab = open_with([job("Attic", 10, -2), job("Rent", 10, -1), job("Weed", 10, 0)])
  pages.click_and_wait(tab, "Defer to Tue, Mar 2")
  tab.click("Delegate")
  tab.type("Who will do it?", "Sam")
  (button, next) = each(("Skip", "Weed"), ("Undo", "Attic"))
  tab.click(button)
  expect tab.texts(css("#headline")) == [next]
}

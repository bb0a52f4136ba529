// What's being typed outlasts midnight, and whatever another tab does meanwhile.
import test_tabs { open_tab, wait }
import ./pages { job, march_first, open_with, saved_in }

with test_tabs

test "a split that's half typed outlasts midnight, when another task becomes more pressing" {
  tab = open_with([job("Attic", 50, 0), job("Rent", 10, 1, deadline: 5)])
  pages.reload_just_before_midnight(tab)
  tab.click("Split")
  tab.type("Step 1", "One box")
  wait(2m)
  expect tab.value("Step 1") == "One box"
}

test "an open editor keeps its typing, and takes what another tab put in its other fields" {
  tab = open_with([job("Rent", 10, 0)])
  tab.click("Edit")
  tab.type("What needs doing?", "Pay the rent")
  other = open_tab("/")
  other.click("Edit")
  other.type("Minutes it takes", "15")
  other.click("Save")
  tab.click("Save")
  expect saved_in(tab).task(0) == job("Pay the rent", 15, 0)
}

test "free minutes that are typed as a week ends go to their own day" {
  open_with([job("Attic", 50, 0)]).close()
  wait(6 * 24h + 14h + 59m)
  tab = open_tab("/")
  tab.click("Free time")
  tab.type("Free minutes on Wed, Mar 10", "5")
  wait(2m)
  tab.press("enter")
  expect saved_in(tab).plan.agenda.free.exceptions.keys() == [march_first + 9]
}

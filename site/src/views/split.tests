import test_tabs { BrowserTab, css }
import ../pages { click_and_wait, job, open_stuck, open_with }

with test_tabs

fn name_two_steps(tab: BrowserTab) {
  tab.click("Split it into smaller steps")
  tab.type("Step 1", "One shelf")
  tab.type("Step 2", "The rest")
}

test "the steps of a split are reviewed in order, and can be deferred" {
  tab = open_stuck()
  name_two_steps(tab)
  tab.type("Minutes for step 2", "49")
  expect tab.is_visible("1h 4m in all, in place of 50m")
  tab.click("Split into 2 steps")
  click_and_wait(tab, "Defer to Tue, Mar 2")
  expect tab.is_visible("Penciled in for Wed, Mar 3") and tab.is_visible("Waits on “One shelf”.")
  click_and_wait(tab, "Defer to Wed, Mar 3")
  expect tab.texts(css(".day .title")) == ["One shelf", "The rest"]
}

test "a split that's half filled or no smaller can't be made, and Cancel changes nothing" {
  tab = open_stuck()
  name_two_steps(tab)
  tab.click("Add a step")
  expect tab.is_disabled("Split into 3 steps")
  tab.click("Remove step 3")
  tab.type("Minutes for step 2", "50")
  expect tab.is_visible("Each step has to be shorter than the whole task.")
  expect tab.is_disabled("Split into 2 steps")
  tab.click("Cancel")
  expect tab.texts(css("#headline")) == ["Garage"]
}

test "a waiting task that fits no day is named, and can be split first" {
  tab = open_with([job("Buy paint", 10, -1), job("Paint", 70, 0, waits_on: [0])])
  expect tab.is_visible("No day in the coming year has room for “Paint”.")
  tab.click("Review “Paint” first")
  name_two_steps(tab)
  tab.click("Split into 2 steps")
  expect tab.is_visible("Waits on “Buy paint”.")
}

test "a long task is offered steps that each fit a day" {
  tab = open_with([job("Attic", 140, 0)])
  tab.click("Split it into smaller steps")
  expect [1, 2, 3, 4].map(step => tab.value("Minutes for step {step}")) == ["15", "41", "42", "42"]
}

test "what's left of a split task keeps its deadline and its followers, once the last step is done" {
  tab = open_with([job("Return", 40, 0, deadline: 1), job("Filing", 10, 1, waits_on: [0])])
  tab.click("Split")
  tab.type("Step 1", "Fill it in")
  tab.type("Step 2", "Find a stamp")
  tab.click("Split into 2 steps")
  tab.click("Skip")
  tab.click("Do")
  click_and_wait(tab, "It’s already done")
  expect tab.texts(css(".pushes .title")) == ["Filing"]
  expect tab.texts(css(".missed p"))
    == ["“Fill it in” is due by Mon, Mar 1, and would be 1 day late."]
}

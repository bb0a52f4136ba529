import test_tabs { BrowserTab, css }
import ../pages { job, open_with, settle }

with test_tabs

fn open_stuck() -> BrowserTab {
  open_with([Task { ..job("Garage", 50, 0), times_put_off: 3 }])
}

fn name_two_steps(tab: BrowserTab) {
  tab.click("Split it into smaller steps")
  tab.type("Step 1", "One shelf")
  tab.type("Step 2", "The rest")
}

test "a stuck task can't be deferred without a reason, which works once" {
  tab = open_stuck()
  expect tab.count(css(".confirm")) == 0 and tab.is_disabled("Keep it, and allow one more deferral")
  tab.type("Or say why it still deserves your time", "The car won’t fit")
  tab.click("Keep it, and allow one more deferral")
  settle(tab, "Defer to Tue, Mar 2")
  tab.click("Review Garage")
  expect tab.is_visible("Put off 4 times") and tab.texts(css("q")) == ["The car won’t fit"]
  expect tab.count(css(".confirm")) == 0
}

test "the steps of a split are reviewed in order, and can be deferred" {
  tab = open_stuck()
  name_two_steps(tab)
  tab.type("Minutes for step 2", "49")
  expect tab.is_visible("1h 4m in all, in place of 50m")
  tab.click("Split into 2 steps")
  settle(tab, "Defer to Tue, Mar 2")
  expect tab.is_visible("Penciled in for Wed, Mar 3") and tab.is_visible("Waits on “One shelf”.")
  settle(tab, "Defer to Wed, Mar 3")
  expect tab.texts(css(".day .title")) == ["One shelf", "The rest"]
}

test "a split that's half filled or no smaller can't be made, and Cancel changes nothing" {
  tab = open_stuck()
  name_two_steps(tab)
  tab.click("Add a step")
  expect tab.is_disabled("Split into 3 steps")
  tab.click("Remove step 3")
  tab.type("Minutes for step 2", "50")
  expect tab.is_visible("Each step has to be shorter than the whole task.")
  expect tab.is_disabled("Split into 2 steps")
  tab.click("Cancel")
  expect tab.texts(css("#headline")) == ["Garage"]
}

test "a waiting task that fits no day is named, and can be split first" {
  tab = open_with([job("Buy paint", 10, -1), job("Paint", 70, 0, waits_on: [0])])
  expect tab.is_visible("No day in the coming year has room for “Paint”.")
  tab.click("Review “Paint” first")
  name_two_steps(tab)
  tab.click("Split into 2 steps")
  expect tab.is_visible("Waits on “Buy paint”.")
}

test "a planned task can be brought forward, even if it's stuck" {
  tab = open_with([Task { ..job("Garage", 50, 5), times_put_off: 3 }])
  tab.click("Review Garage")
  tab.click(css(".day-row:nth-child(3)"))
  settle(tab, "Move to Wed, Mar 3")
  expect tab.texts(css(".day h3")) == ["Today Mar 1", "Wednesday Mar 3"]
}

test "a long task is offered steps that each fit a day" {
  tab = open_with([job("Attic", 140, 0)])
  tab.click("Split it into smaller steps")
  expect [1, 2, 3, 4].map(step => tab.value("Minutes for step {step}")) == ["15", "41", "42", "42"]
}

test "what's left of a split task keeps its deadline and its followers, once the last step is done" {
  tab = open_with([job("Return", 40, 0, deadline: 1), job("Filing", 10, 1, waits_on: [0])])
  tab.click("Split")
  tab.type("Step 1", "Fill it in")
  tab.type("Step 2", "Find a stamp")
  tab.click("Split into 2 steps")
  tab.click("Skip")
  tab.click("Do")
  settle(tab, "It’s already done")
  expect tab.texts(css(".pushes .title")) == ["Filing"]
  expect tab.texts(css(".missed p"))
    == ["“Fill it in” is due by Mon, Mar 1, and would be 1 day late."]
}

import test_tabs { BrowserTab, css, open_tab, wait }
import ../pages { click_and_wait, job, march_first, open_stuck, open_with, saved_in }

with test_tabs

test "a stuck task can't be deferred without a reason, which works once" {
  tab = open_stuck()
  expect tab.count(css(".confirm")) == 0 and tab.is_disabled("Keep it, and allow one more deferral")
  tab.type("Or say why it still deserves your time", "The car won’t fit")
  tab.click("Keep it, and allow one more deferral")
  click_and_wait(tab, "Defer to Tue, Mar 2")
  tab.click("Review Garage")
  expect tab.is_visible("Put off 4 times") and tab.texts(css("q")) == ["The car won’t fit"]
  expect tab.count(css(".confirm")) == 0
}

test "a planned task can be brought forward, even if it's stuck" {
  tab = open_with([Task { ..job("Garage", 50, 5), times_put_off: 3 }])
  tab.click("Review Garage")
  tab.click(css(".day-row:nth-child(3)"))
  click_and_wait(tab, "Move to Wed, Mar 3")
  expect tab.texts(css(".day h3")) == ["Today Mar 1", "Wednesday Mar 3"]
}

fn give_a_reason(tab: BrowserTab) {
  expect tab.count(css(".confirm")) == 0 and tab.is_visible("Split it into smaller steps")
  tab.type("Or say why it still deserves your time", "It matters")
  tab.press("enter")
}

fn next_morning(tab: BrowserTab) -> BrowserTab {
  tab.close()
  wait(24h)
  open_tab("/")
}

test "a stuck task goes on today's list unasked just once" {
  var tab = open_with([Task { ..job("Garage", 40, 0), times_put_off: 3 }])
  tab.click("Do")
  for count in [4, 5] {
    click_and_wait(tab, "Put it on today’s list")
    tab = next_morning(tab)
    tab.click("Do")
    expect tab.is_visible("Put off {count} times") and tab.is_enabled("It’s already done")
    give_a_reason(tab)
  }
}

// The quote was due back on Saturday, and is now due back on Tuesday.
fn open_quote() -> BrowserTab {
  tab = open_with([Task { ..job("Quote", 20, -1), status: :delegated("Sam"), times_put_off: 2 }])
  tab.click("Delegate")
  tab.type("Who will do it?", "Sam")
  click_and_wait(tab, "Hand it over")
  tab.click("Review Quote")
  tab.click("Delegate")
  tab
}

test "giving a delegated task a later day puts it off, whoever it goes to" {
  tab = open_quote()
  expect tab.is_visible("Put off 3 times")
  tab.type("Who will do it?", each("Sam", "Kim"))
  tab.click("Later day")
  expect tab.is_visible("Giving it more time counts as putting it off.")
  give_a_reason(tab)
  click_and_wait(tab, "Hand it over")
  quote = saved_in(tab).task(0)
  expect quote?.times_put_off == 4 and quote?.day == march_first + 2
}

test "changing only who has a task doesn't put it off, even after trying a later day" {
  tab = open_quote()
  tab.type("Who will do it?", "Kim")
  tab.click("Later day")
  tab.click("Earlier day")
  click_and_wait(tab, "Hand it over")
  expect saved_in(tab).task(0)
    == Task { ..job("Quote", 20, 2), status: :delegated("Kim"), times_put_off: 3 }
}

test "from four put-offs on, taking a delegated task back for today needs a reason" {
  count = each(3, 4)
  tab = open_with([Task { ..job("Garage", 40, 0), times_put_off: count }])
  tab.click("Delegate")
  tab.type("Who will do it?", "Sam")
  click_and_wait(tab, "Hand it over")
  tab.click("Review Garage")
  tab.click("Do")
  if count == 4 { give_a_reason(tab) }
  click_and_wait(tab, "Put it on today’s list")
  garage = saved_in(tab).task(0)
  expect garage?.status == :to_do and garage?.day == march_first and garage?.times_put_off == count
}

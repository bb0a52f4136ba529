import test_tabs { css }
import ../pages { click_and_wait, enter_free_minutes, job, open_taxes, open_with }

with test_tabs

test "more free time brings the offer forward" {
  tab = open_taxes()
  enter_free_minutes(tab, "Tue, Mar 2", "70")
  expect tab.texts(css(".planned")) == ["40 planned", "10 planned"]
  tab.click("Review")
  expect tab.is_visible("Defer to Tue, Mar 2") and tab.is_visible("Nothing else has to move.")
}

test "the usual week sets each day that has no minutes of its own" {
  tab = open_taxes()
  enter_free_minutes(tab, "Sun, Mar 14", "200")
  enter_free_minutes(tab, "a usual Sunday", "0")
  expect ["Sat, Mar 6", "Sun, Mar 7", "Sun, Mar 14"].map(day => tab.value("Free minutes on {day}"))
    == ["60", "0", "200"]
}

test "a day can't be left with fewer minutes than it has planned" {
  tab = open_taxes()
  day = each("Tue, Mar 2", "a usual Tuesday")
  enter_free_minutes(tab, day, "39")
  expect tab.is_visible("Tue, Mar 2 already has 40m planned. Move a task off it first.")
  expect tab.value("Free minutes on {day}") == "60"
}

test "what isn't a day's minutes isn't saved" {
  tab = open_taxes()
  enter_free_minutes(tab, "Fri, Mar 5", each("", "-1", "1441", "lots"))
  expect tab.is_disabled("Undo")
}

test "today can be stretched by just enough to do a task" {
  tab = open_with([job("Paint", 50, 0), job("Shop", 35, 1)])
  tab.click("Do")
  tab.click("I can find 25m more today")
  click_and_wait(tab, "Put it on today’s list")
  expect tab.texts(css(".day .load")) == ["1h 25m of 1h 25m"]
}

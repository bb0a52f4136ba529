import test_tabs { css, open_tab, wait }
import ./pages { click_and_wait, job, open_taxes, open_with }

with test_tabs

test "Undo takes back a deferral with all of its pushes, and Redo makes them again" {
  tab = open_taxes()
  tab.click("Later day")
  click_and_wait(tab, "Defer to Wed, Mar 3")
  tab.click("Day lists")
  tab.click("Undo")
  expect tab.texts(css(".day .load")) == ["0m of 1h", "40m of 1h", "10m of 1h"]
  expect tab.is_disabled("Undo")
  tab.click("Redo")
  expect tab.texts(css(".day .load")) == ["0m of 1h", "30m of 1h", "50m of 1h"]
}

test "the keys run the review, and can't get round a deadline" {
  tab = open_taxes()
  tab.press("j")
  tab.press("j")
  tab.press("ctrl+enter")
  expect tab.is_disabled("Defer to Thu, Mar 4")
  tab.press("k")
  tab.press("ctrl+enter")
  wait(1s)
  tab.press("3")
  expect tab.texts(css("#headline")) == ["Dentist"] and tab.is_focused("Who will do it?")
  tab.click("Help")
  expect tab.is_visible("Try a later day")
}

test "two tabs can't give away the same minutes, or undo each other's work" {
  one = open_with([job("Tidy", 5, -2), job("Paint", 40, -1), job("Weed", 40, 0)])
  click_and_wait(one, "Defer to Tue, Mar 2")
  one.click(css(".day-row:nth-child(2)"))
  other = open_tab("/")
  other.click("Skip")
  expect one.is_enabled("Defer to Tue, Mar 2")
  click_and_wait(other, "Defer to Tue, Mar 2")
  expect one.is_disabled("Undo")
  click_and_wait(one, "Defer to Wed, Mar 3")
  expect other.texts(css(".day .load")) == ["0m of 1h", "45m of 1h", "40m of 1h"]
}

test "every screen fits a phone" {
  set_time_limit(120s)
  tab = open_tab("/")
  tab.resize(360, 740)
  for screen in Screen.all {
    tab.click(screen.label)
    expect not tab.overflows_horizontally(css("html"))
  }
}

test "random use never breaks the page" {
  set_time_limit(300s)
  tab = if each(true, false) { open_taxes() } else { open_tab("/") }
  tab.run_random_steps(100)
}

test "every screen says that the plan is ahead of the clock, until it can go back" {
  tab = open_with([job("Mow", 60, 365), job("Weed", 60, 365)], saved_on: pages.march_first + 365)
  dates = "The plan is on February 29, 2028, but this device is on March 1, 2027."
  for screen in Screen.all {
    tab.click(screen.label)
    expect tab.has_text(css("main"), dates)
    expect tab.has_text(css("main"), "February 28, 2028 has 2h of tasks and 1h free")
  }

  tab.click("Review")
  tab.click("Drop")
  click_and_wait(tab, "Drop it for good")
  tab.reload()
  expect tab.texts(css(".today h3")) == ["Today Mar 1"] and tab.count(css(".alert")) == 0
}

test "whichever way the clock has gone, today is the device's day or the page says that it isn't" {
  set_time_limit(120s)
  ahead = each(-2, 0, 1, 40)
  (minutes, age) = each((30, 1), (31, 1), (31, 2), (31, 50))
  jobs = List.filled(2, job("Mow", minutes, 1 + ahead - age))
  tab = open_with(jobs, saved_on: pages.march_first + ahead)
  tab.click("Day lists")
  is_stranded = minutes > 30 and age <= ahead
  expect (tab.texts(css(".today h3")) != ["Today Mar 1"]) == is_stranded
  expect tab.has_text(css("main"), "this device is on March 1, 2027.") == is_stranded
}

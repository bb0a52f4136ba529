import test_tabs { css, open_tab }
import ../pages { job, march_first, open_taxes, open_with }

with test_tabs

fn in_march(date: Int, selector: Str = "") -> Text { css(".day-row:nth-child({date}) {selector}") }

test "each day shows the room that it would have left, and what picking it would cost" {
  tab = open_taxes()
  tab.click(in_march(3))
  expect tab.texts(css(".left"))[..5] == ["1h left", "1h left", "30m left", "10m left", "1h left"]
  expect tab.texts(css(".cost"))[..3] == ["pushes 1", "pushes 2", "1 too late"]
  expect tab.texts(in_march(2, ".kind-vacated")) == ["Return"]
  expect tab.texts(in_march(3, ".kind-chosen")) == ["Receipts"]
  expect tab.texts(in_march(4, ".kind-pushed")) == ["Return", "Filing"]
  expect tab.name_of(in_march(4, ".flag")) == "Firm deadline of “Filing”"
}

test "a curve leads from the middle of each vacated block to the middle of the new one" {
  tab = open_taxes()
  tab.click(in_march(3))
  expect tab.attribute(css("g:nth-child(1) .curve"), "d") == "M 20 76 C 20 105 20 105 20 134"
  expect tab.attribute(css("g:nth-child(2) .curve"), "d") == "M 35 118 C 35 126 45 126 45 134"
}

test "a block's place and width are its share of the day" {
  tab = open_taxes()
  tab.click(in_march(3))
  track = tab.bounding_box(in_march(4, ".track"))
  filing = tab.bounding_box(in_march(4, ".block:nth-child(2)"))
  expect ((filing.x - track.x) / track.width * 60.0).round() == 40.0
  expect (filing.width / track.width * 60.0).round() == 10.0
}

test "only a day with room can be picked" {
  tab = open_taxes()
  expect tab.is_enabled(in_march(2))
  pages.change_heard(tab, it => {
    it.plan.put(0, job("Receipts", 41, -2))
    it.plan.put(3, job("Dentist", 20, 2))
  })

  expect tab.is_disabled(in_march(1)) and tab.is_disabled(in_march(2))
  tab.click(in_march(4))
  expect tab.is_visible("Defer to Thu, Mar 4")
    and tab.texts(in_march(5, ".kind-late")) == ["Filing"]
}

test "a day that's too full says so" {
  tab = open_with([job("Paint", 30, 0), job("Shop", 31, 2), job("Cook", 30, 3)])
  expect tab.texts(css(".cost"))[..2] == ["no room", "fits"]
  expect tab.texts(css(".left"))[1..3] == ["29m left", "Full"]
}

test "the days run on as far as the last push, or as far as is asked for" {
  tab = open_taxes()
  tab.click(in_march(14))
  expect tab.count(css(".day-row")) == 15
  tab.click("Show another week")
  expect tab.count(css(".day-row")) == 21
}

test "a task that's centuries away is shown among its own days" {
  tab = open_taxes()
  tab.click("Tasks")
  tab.click("Add a task")
  tab.type("What needs doing?", "Open the time capsule")
  tab.type("Due on", "9999-12-30")
  tab.click("Save")
  tab.click("Review Open the time capsule")
  expect tab.texts(css(".day-row[aria-pressed=true] .date")) == ["Fri Dec 31"]
  expect tab.count(css(".day-row")) <= 28
}

test "a day's track is as long as its free time" {
  tab = open_taxes()
  tab.click("Free time")
  tab.type("Free minutes on Sat, Mar 6", "180")
  tab.click("Review")
  widths = tab.bounding_boxes(css(".track")).map(box => box.width)
  expect (widths[5] / widths[4] * 60.0).round() == 180.0
}

test "a delegated task is marked on the day that it's due back, and holds up what waits on it" {
  tab = open_with([
    tasks.Task { ..job("Quote", 10, 3), status: :delegated("Sam") },
    tasks.Task { ..job("Order", 10, 3, waits_on: [0]), missed_day: march_first - 1 },
    tasks.Task { ..job("Fit", 10, 4, waits_on: [1]), missed_day: march_first - 1 },
  ])
  expect tab.name_of(in_march(3, ".back")) == "“Quote” due back"
  expect tab.texts(css(".cost"))[..4] == ["too early", "fits", "fits", "pushes 1"]
  expect tab.texts(in_march(4, ".kind-penciled")) == ["Fit"]
}

test "a task's old place has a label only if nothing is drawn over it" {
  tab = open_tab("/")
  expect tab.texts(css(".kind-vacated")) == ["", ""]
  tab.click(in_march(4))
  expect tab.texts(css(".kind-vacated"))
    == ["Fill in the tax return", "Call the accountant", "File the tax return"]
}

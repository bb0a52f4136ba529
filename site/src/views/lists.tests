import test_tabs { BrowserTab, css, wait }
import ../pages { job, open_with }

with test_tabs

fn open_lists() -> BrowserTab {
  tab = open_with([
    job("Paint", 25, 1, waits_on: [1]),
    job("Sand", 20, 1),
    job("Invoice", 15, 4, deadline: 5),
    Task { ..job("Mow", 50, 4), status: :delegated("Sam") },
    job("Overdue", 10, 0),
  ])
  tab.click("Day lists")
  tab
}

test "each day lists its tasks in a workable order, with its total" {
  tab = open_lists()
  expect tab.texts(css(".day h3")) == ["Today Mar 1", "Thursday Mar 4"]
  expect tab.texts(css(".day .title")) == ["Sand", "Paint", "Invoice", "Mow"]
  expect tab.texts(css(".day .length")) == ["20m", "25m", "15m"]
  expect tab.texts(css(".day .load")) == ["45m of 1h", "15m of 1h"]
  expect tab.texts(css(".day .badge")) == ["Firm deadline Fri, Mar 5", "Due back from Sam"]
  expect tab.is_visible("after “Sand”")
}

test "a tick is saved, and its minutes stay spent" {
  tab = open_lists()
  tab.click("Sand")
  tab.reload()
  tab.click("Day lists")
  expect tab.is_checked("Sand") and tab.texts(css(".today .load")) == ["45m of 1h"]
}

test "a list keeps its order as it's ticked off" {
  tab = open_lists()
  tab.click("Sand")
  tab.click("Paint")
  expect tab.texts(css(".today .title")) == ["Sand", "Paint"]
}

test "a page that's left open turns to the next day" {
  tab = open_lists()
  wait(16h)
  expect tab.texts(css(".day h3")) == ["Today Mar 2", "Thursday Mar 4"]
  expect tab.is_visible("Nothing is planned.")
}

test "the lists can be copied as text" {
  tab = open_lists()
  tab.click("Sand")
  tab.click("Copy as text")
  expect tab.copied() == """
    Mon, Mar 1 (45m of 1h)
    - [x] Sand (20m)
    - [ ] Paint (25m)

    Thu, Mar 4 (15m of 1h)
    - [ ] Invoice (15m)
    - [ ] Mow (due back from Sam)

    """
}

test "a day's gauge is as full as the day" {
  tab = open_lists()
  share =
    tab.bounding_box(css(".today .gauge div")).width / tab.bounding_box(css(".today .gauge")).width
  expect (share * 60.0).round() == 45.0
}

test "a tick can't be taken back if that would move another task" {
  jobs = [
    Task { ..job("Sand", 10, 1), status: :ticked },
    job("Paint", each(55, 90), 0, waits_on: [0]),
  ]
  tab = open_with(jobs)
  tab.click("Day lists")
  tab.click("Sand")
  expect pages.saved_in(tab).plan.agenda.tasks.values() == jobs
  expect tab.is_visible("Taking that tick back would move “Paint”.")
  expect tab.is_checked("Sand") and tab.is_disabled("Undo")
}

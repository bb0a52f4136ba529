import test_tabs { css, open_tab }
import ../pages { click_and_wait, job, open_with }

with test_tabs

test "the pile shrinks with each decision, and the summary adds them up" {
  tab = open_with([job("Paint", 45, -2), job("Weed", 20, -1), job("Knit", 5, 0)])
  expect tab.texts(css(".owed")) == ["3 overdue That’s 1h 10m of work, and tomorrow has 1h left."]
  click_and_wait(tab, "Defer to Tue, Mar 2")
  expect tab.texts(css(".owed")) == ["2 overdue That’s 25m of work, and tomorrow has 15m left."]
  expect tab.texts(css(".news")) == ["“Paint” is now on Tue, Mar 2."]
  click_and_wait(tab, "Defer to Wed, Mar 3")
  tab.click("Drop")
  click_and_wait(tab, "Drop it for good")
  expect tab.is_focused(css("#headline", text: "Nothing is overdue"))
  tab.reload()
  expect tab.texts(css(".summary dt, .summary dd")) == ["Deferred", "2 1h 5m", "Dropped", "1 5m"]
}

test "the whole example can be reckoned with, and miss no deadline" {
  set_time_limit(120s)
  tab = open_tab("/")
  for _ in 0..40 {
    if tab.count(css(".stuck")) > 0 { tab.click("Drop") }
    click_and_wait(tab, css(".confirm"))
  }

  expect tab.is_visible("Nothing is overdue") and tab.count(css(".day li")) == 47
  expect tab.count(css(".deadline")) == 4 and tab.count(css(".deadline.danger")) == 0
}

test "each task's piece of the strip is as wide as the task is long" {
  tab = open_with([job("Paint", 60, -1), job("Weed", 20, 0)])
  click_and_wait(tab, "Defer to Tue, Mar 2")
  expect tab.has_text(css(".owed"), "tomorrow is full.")
  decided = tab.bounding_box(css(".strip .verdict-deferred")).width
  expect (decided / tab.bounding_box(css(".strip .current")).width * 20.0).round() == 60.0
}

test "the keyboard can find out which task was dropped" {
  tab = open_with([job("Paint", 45, -2), job("Weed", 20, -1), job("Knit", 5, 0)])
  tab.click("Drop")
  click_and_wait(tab, "Drop it for good")
  click_and_wait(tab, "Defer to Tue, Mar 2")
  tab.press_in("Decided so far", "enter")
  expect tab.is_visible("Dropped: Paint")
}

test "every kind of decision that the strip shows to a mouse is listed for the keyboard" {
  tab = open_with(List.filled_by(6, at => job("Chore {at}", 10, 0)))
  pages.change_heard(tab, it => {
    it.decide(0, :do_today)
    it.decide(1, :defer(it.today() + 1))
    it.decide(2, :delegate("Sam", it.today()))
    it.decide(3, :drop)
    it.decide(4, :finish)
  })

  tips = Verdict.all.filter_map(
    verdict => tab.attribute(css(".strip .verdict-{verdict.name}"), "data-tip")
  )
  tab.press_in("Decided so far", "enter")
  expect tab.texts(css(".decided li")) == tips and tips.size == Verdict.all.size
}

test "the page says what each decision, Undo and Redo did" {
  tab = open_with([
    job("Mow", 10, -3), job("Weed", 10, -2), job("Knit", 10, -1), job("Iron", 10, 0),
  ])
  tab.click("Do")
  click_and_wait(tab, "Put it on today’s list")
  expect tab.texts(css(".news")) == ["“Mow” is on today’s list."]
  tab.click("Delegate")
  tab.type("Who will do it?", "Sam")
  click_and_wait(tab, "Hand it over")
  expect tab.texts(css(".news")) == ["“Weed” is with Sam."]
  tab.click("Drop")
  click_and_wait(tab, "Drop it for good")
  expect tab.texts(css(".news")) == ["“Knit” is dropped."]
  tab.click("Undo")
  expect tab.texts(css(".news, #headline")) == ["Undone.", "Knit"]
  tab.click("Redo")
  expect tab.texts(css(".news, #headline")) == ["Redone.", "Iron"]
  tab.click("Day lists")
  expect tab.is_visible("These will change, with 1 overdue task still to review.")
}

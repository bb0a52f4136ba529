import test_tabs { BrowserTab, css, wait }
import ../pages { click_and_wait, dates, job, march_first, open_with, put_offs, saved_in }
import ../rules/editing
import ../rules/tasks { Task }

with test_tabs

// Monday has an hour's work that was chosen with Do. It comes last, after `jobs`.
fn open_with_monday_taken(jobs: [Task]) -> BrowserTab {
  open_with(jobs + [Task { ..job("Work", 60, 1), is_promised: true }])
}

fn tax_photos_and_shed(due_by: Int = 3) -> List<Task> {
  [job("Tax", 40, 0, deadline: due_by), job("Photos", 45, 2), job("Shed", 40, 3)]
}

fn passport() -> Task { job("Passport", 30, 5, waits_on: [1], deadline: 12) }

fn offers(tab: BrowserTab) -> List<Text> { tab.texts(css(".ways button, .ways small")) }

fn listed(tab: BrowserTab) -> List<Text> {
  tab.texts(css(".pushes .title, .pushes .badge, .pushes .move"))
}

test "making room is shown first, can be left, and is taken back by one Undo" {
  tab = open_with_monday_taken(tax_photos_and_shed())
  before = saved_in(tab)
  expect tab.texts(css(".missed p")) == ["“Tax” is due by Wed, Mar 3, and would be 1 day late."]
  expect offers(tab) == ["Make room", "Tue, Mar 2. 1 other task moves. Nothing is late."]
  tab.click("Make room")
  expect listed(tab) == ["Photos", "gives way", "Tue, Mar 2 → Thu, Mar 4"]
  expect tab.count(css(".missed")) == 0
  tab.click("Back to the plain offer")
  expect tab.is_disabled("Defer to Thu, Mar 4") and listed(tab) == [] and saved_in(tab) == before

  tab.click("Make room")
  click_and_wait(tab, "Defer to Tue, Mar 2")
  expect dates(tab) == [2, 4, 3, 1] and put_offs(tab) == [1, 0, 0, 0]
  tab.click("Undo")
  expect saved_in(tab) == before and tab.is_disabled("Defer to Thu, Mar 4")
}

test "doing it today makes room only if it has to" {
  minutes = each(60, 20)
  tab = open_with([
    job("Tax", 40, 0, deadline: 1),
    Task { ..job("Mow", minutes, 1), times_put_off: 1 },
  ])
  others = if minutes == 60 { "1 other task moves." } else { "Nothing else moves." }
  expect offers(tab) == ["Do it today", "Mon, Mar 1. {others} Nothing is late."]
  tab.click("Do it today")
  click_and_wait(tab, "Put it on today’s list")
  expect dates(tab) == [1, if minutes == 60 { 2 } else { 1 }] and put_offs(tab) == [0, 1]
  expect saved_in(tab).task(0)?.is_promised == true
}

test "a task that's ticked off, or was chosen with Do, doesn't give way" {
  mow = job("Mow", 60, 1)
  tab = open_with([
    job("Tax", 40, 0, deadline: 1),
    each(Task { ..mow, status: :ticked }, Task { ..mow, is_promised: true }),
  ])
  expect offers(tab) == ["Making room won’t help."]
}

test "the most often put off stay, and giving way is no put-off" {
  (iron, sweep, leaver) = each((0, 0, "Iron"), (4, 3, "Sweep"))
  tab = open_with_monday_taken([
    job("Tax", 20, 0, deadline: 2),
    job("Call", 10, 2),
    Task { ..job("Iron", 20, 2), times_put_off: iron },
    Task { ..job("Sweep", 30, 2), times_put_off: sweep },
  ])
  tab.click("Make room")
  expect listed(tab) == [leaver, "gives way", "Tue, Mar 2 → Wed, Mar 3"]
  click_and_wait(tab, "Defer to Tue, Mar 2")
  expect dates(tab) == if leaver == "Iron" { [2, 2, 3, 2, 1] } else { [2, 2, 2, 3, 1] }
  expect put_offs(tab) == [1, 0, iron, sweep, 0]
}

fn open_receipts() -> BrowserTab {
  open_with_monday_taken([
    job("Receipts", 40, 0),
    job("Return", 40, 2, waits_on: [0], deadline: 3),
    job("Sand", 50, 3),
    job("Paint", 50, 4, waits_on: [2]),
  ])
}

test "room is made for a pushed task too, and only those that don't wait on it are marked" {
  tab = open_receipts()
  expect listed(tab) == ["Return", "Tue, Mar 2 → Fri, Mar 5"]
  expect offers(tab) == ["Make room", "Tue, Mar 2. 3 other tasks move. Nothing is late."]
  tab.click("Make room")
  expect tab.texts(css(".pushes h3")) == ["This moves 3 other tasks"]
  expect listed(tab)[..2] == ["Return", "Tue, Mar 2 → Wed, Mar 3"]
  expect listed(tab)[2..5] == ["Sand", "gives way", "Wed, Mar 3 → Thu, Mar 4"]
  expect listed(tab)[5..] == ["Paint", "gives way", "Thu, Mar 4 → Fri, Mar 5"]
  click_and_wait(tab, "Defer to Tue, Mar 2")
  expect dates(tab) == [2, 3, 4, 5, 1]
}

test "the chart draws the way that's chosen" {
  tab = open_receipts()
  tab.click("Make room")
  expect tab.texts(css(".block.kind-pushed")) == ["Return", "Sand", "Paint"]
  expect tab.texts(css(".left"))[..5] == ["Full", "20m left", "20m left", "10m left", "10m left"]
  expect tab.texts(css("[aria-pressed=true] .cost")) == ["pushes 3"]
    and tab.count(css(".curve")) == 3
}

test "a task can't wait if one with a deadline waits on it" {
  tab = open_with_monday_taken(tax_photos_and_shed() + [passport()])
  tab.click("Make room")
  expect listed(tab) == ["Shed", "gives way", "Wed, Mar 3 → Thu, Mar 4"]
  click_and_wait(tab, "Defer to Wed, Mar 3")
  expect dates(tab) == [3, 2, 4, 5, 1]
}

test "a task can't wait if it has a deadline of its own, however far off" {
  var jobs = tax_photos_and_shed() + [passport()]
  jobs[2] = job("Shed", 40, 3, deadline: 12)
  expect offers(open_with_monday_taken(jobs)) == ["Making room won’t help."]
}

test "what's still late needs its box ticked afresh, and so does going back" {
  tab = open_with_monday_taken(tax_photos_and_shed(due_by: 2) + [passport()])
  expect tab.texts(css(".missed p")) == ["“Tax” is due by Tue, Mar 2, and would be 2 days late."]
  expect offers(tab) == ["Make room", "Wed, Mar 3. 1 other task moves. “Tax” is still late."]
  for button in ["Make room", "Back to the plain offer", "Make room"] {
    tab.click("Let “Tax” be late")
    tab.click(button)
    expect not tab.is_checked("Let “Tax” be late") and tab.is_disabled(css(".confirm"))
  }

  expect tab.texts(css(".missed p")) == ["“Tax” is due by Tue, Mar 2, and would be 1 day late."]
  tab.click("Let “Tax” be late")
  click_and_wait(tab, "Defer to Wed, Mar 3")
  expect dates(tab) == [3, 2, 4, 5, 1]
}

test "a box is cleared even if its task would be late on the same day" {
  tab = open_with_monday_taken([
    job("Draft", 40, 0, deadline: 1),
    job("Send", 40, 2, waits_on: [0], deadline: 3),
    job("Sand", 50, 3),
  ])
  tab.click("Let “Draft” be late")
  tab.click("Make room")
  expect not tab.is_checked("Let “Draft” be late") and tab.is_disabled("Defer to Tue, Mar 2")
}

test "a way doesn't say that nothing is late if a task already was" {
  tab = open_with_monday_taken(tax_photos_and_shed() + [job("Rent", 10, 3, deadline: 2)])
  expect offers(tab) == ["Make room", "Tue, Mar 2. 1 other task moves. “Rent” was late already."]
}

test "picking another day or verb leaves the way, and only the plain offer has ways out" {
  tab = open_with_monday_taken(tax_photos_and_shed())
  tab.click("Make room")
  tab.click(css(".day-row:nth-child(2)"))
  expect tab.is_enabled("Defer to Tue, Mar 2")
  tab.click(css(".day-row:nth-child(5)"))
  expect tab.is_disabled("Defer to Fri, Mar 5") and listed(tab) == [] and offers(tab) == []
  tab.click("Earlier day")
  tab.click("Make room")
  tab.click("Do")
  expect tab.is_disabled("Put it on today’s list") and listed(tab) == []
  tab.click("Defer")
  expect tab.is_disabled("Defer to Thu, Mar 4")
}

test "a task that isn't overdue can have room made, but isn't offered today" {
  tab = open_with([job("Tax", 40, 2, deadline: 3), job("Shed", 40, 3)])
  tab.click("Review Tax")
  expect tab.is_disabled("Defer to Thu, Mar 4")
  expect offers(tab) == ["Make room", "Wed, Mar 3. 1 other task moves. Nothing is late."]
  tab.click("Make room")
  click_and_wait(tab, "Defer to Wed, Mar 3")
  expect dates(tab) == [3, 4] and put_offs(tab) == [1, 0]
}

test "each way needs a reason just when deferring or doing would" {
  count = each(2, 3, 4)
  (way, limit, button, counted) = each(
    ("Make room", 3, "Defer to Tue, Mar 2", 1),
    ("Do it today", 4, "Put it on today’s list", 0),
  )
  tab = open_with([
    Task { ..job("Tax", 40, 0, deadline: 2), times_put_off: count },
    job("Mow", 60, 1),
    job("Shed", 40, 2),
  ])
  tab.click(way)
  if count >= limit {
    expect tab.is_visible("“{way}” needs a split or a reason first.")
    tab.press("ctrl+enter")
    expect tab.count(css(".confirm")) == 0 and dates(tab) == [0, 1, 2]
    tab.type("Or say why it still deserves your time", "There’s a fine")
    tab.press("enter")
  }

  expect listed(tab)[0] == if way == "Make room" { "Shed" } else { "Mow" }
  click_and_wait(tab, button)
  expect put_offs(tab) == [count + counted, 0, 0]
}

test "the keys choose a way, leave it and confirm it" {
  tab = open_with_monday_taken(tax_photos_and_shed())
  tab.click("Let “Tax” be late")
  for key in ["t", "b"] { tab.press(key) }
  expect tab.is_enabled("Defer to Thu, Mar 4")
  tab.press("m")
  expect tab.is_enabled("Defer to Tue, Mar 2") and tab.is_focused(css("#headline"))
  tab.press(each("b", "j"))
  expect tab.is_disabled("Defer to Thu, Mar 4")
  tab.press_in("Make room", "enter")
  tab.press("enter")
  expect dates(tab) == [0, 2, 3, 1]
  tab.press("ctrl+enter")
  expect dates(tab) == [2, 4, 3, 1]
}

test "no task gives way unseen if another tab has changed the plan" {
  tab = open_with_monday_taken(tax_photos_and_shed())
  tab.click("Make room")
  pages.change_unheard(tab, it => { editing.add(edit it, job("Album", 10, 3, waits_on: [1])) })
  click_and_wait(tab, "Defer to Tue, Mar 2")
  expect tab.is_visible("The date or the plan has changed. Look again before you confirm.")
  expect dates(tab) == [0, 2, 3, 1, 3] and tab.texts(css(".pushes .title")) == ["Photos", "Album"]
}

test "no task gives way unseen if midnight has passed" {
  tab = open_with([job("Tax", 40, 0, deadline: 2), job("Mow", 60, 1), job("Shed", 40, 2)])
  pages.reload_just_before_midnight(tab)
  tab.click("Do it today")
  wait(40s)
  click_and_wait(tab, "Put it on today’s list")
  expect dates(tab) == [0, 1, 2] and listed(tab)[0] == "Shed"
}

test "the card goes back to the plain offer if the way no longer helps" {
  tab = open_with_monday_taken(tax_photos_and_shed())
  tab.click("Make room")
  pages.change_heard(tab, it => it.decide(2, :drop))
  expect tab.is_enabled("Defer to Wed, Mar 3") and listed(tab) == []
}

test "the ways out fit a phone" {
  set_time_limit(120s)
  title = "Photograph" + "s".repeat(60)
  tab = open_with([job(title, 40, 0, deadline: 0), job(title, 60, 1), job(title, 40, 2)])
  tab.resize(320, 740)
  for button in ["Make room", "Back to the plain offer", "Do it today"] {
    tab.click(button)
    expect not tab.overflows_horizontally(css("html"))
  }
}

test "a double click on a way out doesn't confirm it" {
  set_time_limit(120s)
  tab = open_with_monday_taken([
    job("Tax", 60, 0, deadline: 2),
    job("Iron", 20, 2),
    job("Sweep", 30, 2),
  ])
  tab.resize(1280, 1000)
  wait(1s)
  way = tab.bounding_box("Make room")
  tab.double_click("Make room")
  confirm = tab.bounding_box("Defer to Tue, Mar 2")
  expect confirm.y < way.y + way.height / 2.0 < confirm.y + confirm.height
  expect dates(tab) == [0, 2, 2, 1]
}

test "room can be made among 200 tasks, even if they all have to move" {
  set_time_limit(120s)
  chores =
    List.filled_by(198, at => job("Chore {at}", 60, at + 2, waits_on: List.filled(min(at, 1), at)))
  tab = open_with_monday_taken([job("Tax", 40, 0, deadline: 2)] + chores)
  expect offers(tab) == ["Make room", "Tue, Mar 2. 198 other tasks move. Nothing is late."]
  tab.click("Make room")
  expect tab.count(css(".pushes .badge")) == 198
  click_and_wait(tab, "Defer to Tue, Mar 2")
  expect dates(tab) == List.filled_by(199, at => at + 2) + [1]
}

test "a stuck task is warned of its deadline before any reason, and can be done today without one" {
  tab = open_with([Task { ..job("Tax", 40, 0, deadline: 1), times_put_off: 3 }])
  expect tab.is_visible("Deferring it to Tue, Mar 2 would miss a firm deadline.")
  expect tab.texts(css(".ways button")) == ["Do it today"]
  tab.click("Do it today")
  expect tab.is_visible("Doing it today")
  click_and_wait(tab, "Put it on today’s list")
  expect dates(tab) == [1] and put_offs(tab) == [3]
}

test "a way that leaves two tasks late counts them, and needs both of their boxes" {
  tab = open_with([
    job("Tax", 40, 0, deadline: 1),
    job("Send", 10, 0, waits_on: [0], deadline: 1),
    job("Work", 60, 1, deadline: 1),
    job("Shed", 40, 2),
  ])
  expect tab.texts(css(".missed h3, .missed p")) == [
    "This misses 2 firm deadlines",
    "“Tax” is due by Mon, Mar 1, and would be 2 days late.",
    "“Send” is due by Mon, Mar 1, and would be 2 days late.",
  ]
  expect offers(tab) == ["Make room", "Tue, Mar 2. 2 other tasks move. 2 tasks are still late."]
  tab.click("Make room")
  expect tab.is_visible("Making room")
  tab.click("Let “Tax” be late")
  expect tab.is_disabled("Defer to Tue, Mar 2")
  tab.click("Let “Send” be late")
  click_and_wait(tab, "Defer to Tue, Mar 2")
  expect dates(tab) == [2, 2, 1, 3]
}

test "a reason that's half typed outlasts choosing a way and leaving it" {
  tab = open_with([
    Task { ..job("Tax", 40, 0, deadline: 2), times_put_off: 4 },
    job("Mow", 60, 1),
    job("Shed", 40, 2),
  ])
  tab.type("Or say why it still deserves your time", "There’s a")
  for (button, wish, allowance) in [
    ("Do it today", "go on today’s list", "try"),
    ("Back to the plain offer", "be deferred again", "deferral"),
    ("Make room", "be deferred again", "deferral"),
  ] {
    tab.click(button)
    expect tab.value("Or say why it still deserves your time") == "There’s a"
    expect tab.has_text(css(".stuck"), "Before it can {wish}, split it or reconsider it.")
    expect tab.is_enabled("Keep it, and allow one more {allowance}")
  }
}

test "picking a way's own day keeps its boxes, and stepping off it keeps the focus" {
  tab = open_with_monday_taken(tax_photos_and_shed(due_by: 2) + [passport()])
  tab.click("Make room")
  tab.click("Let “Tax” be late")
  tab.click(css(".day-row:nth-child(3)"))
  expect tab.is_visible("Making room") and tab.is_checked("Let “Tax” be late")
  tab.press_in("Later day", "enter")
  expect tab.is_visible("Earliest day with room") and tab.is_focused("Later day")
}

test "a task that's dated in time is called late once its deadline has gone by, and needs no box" {
  tab = open_with_monday_taken(tax_photos_and_shed() + [job("Rent", 10, -1, deadline: 0)])
  expect tab.is_visible("Past its deadline of Sun, Feb 28")
  tab.click("Skip")
  expect offers(tab) == ["Make room", "Tue, Mar 2. 1 other task moves. “Rent” was late already."]
  tab.click("Make room")
  expect tab.is_enabled("Defer to Tue, Mar 2")
}

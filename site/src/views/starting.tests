import test_tabs { css, open_tab }
import ../pages { click_and_wait, enter_free_minutes, fill_in_list, open_saved, paste_list }

with test_tabs

test "a visitor clears the example, pastes their own tasks and reviews them" {
  tab = open_tab("/")
  tab.click("Clear it and use my own tasks")
  expect tab.is_disabled("Add 0 tasks")
  tab.type("One task on each line", "Sand 1h 15m\nthen Paint")
  expect tab.texts(css(".pasted li")) == ["Sand 1h 15m", "↳ Paint 30m, at a guess"]
  tab.click("Add 2 tasks")
  tab.click("Review 2 overdue")
  expect tab.texts(css(".pushes .move")) == ["Overdue → Wed, Mar 3"]
  click_and_wait(tab, "Defer to Tue, Mar 2")
  click_and_wait(tab, "Defer to Wed, Mar 3")
  tab.reload()
  expect tab.texts(css(".day .title")) == ["Sand", "Paint"] and tab.count(css(".example")) == 0
}

test "each screen has something to say with no tasks, and Undo brings back the example" {
  tab = open_tab("/")
  tab.click("Clear it and use my own tasks")
  tab.click("Cancel")
  expect tab.is_visible("There are no tasks yet.")
  tab.click("Day lists")
  expect tab.is_visible("Nothing is planned.")
  tab.click("Review")
  expect tab.is_visible("What have you been putting off?")
  tab.click("Undo")
  expect tab.is_visible("40 overdue")
}

test "clearing the example asks first if that would lose the visitor's own tasks" {
  tab = open_tab("/")
  paste_list(tab, ["Sand", "Paint"])
  tab.click("Clear it and use my own tasks")
  expect tab.has_text(css("dialog"), "The 2 tasks that you added to it will go too.")
  tab.click("Cancel")
  expect tab.is_visible("Review 42 overdue")
}

test "clearing the example doesn't ask if the visitor's own tasks have been undone" {
  tab = open_tab("/")
  paste_list(tab, ["Sand"])
  tab.click("Undo")
  tab.click("Clear it and use my own tasks")
  expect tab.is_visible("Paste your overdue tasks")
}

test "saved text that can't be read is reported, and set aside" {
  tab = open_saved("damaged")
  expect tab.has_text(css(".alert"), "couldn’t be read")
  click_and_wait(tab, css(".confirm"))
  expect tab.stored(:local, "reckoning.unread") == "damaged"
}

test "clearing the example asks first if that would lose free time or an edit" {
  tab = open_tab("/")
  if each(true, false) {
    enter_free_minutes(tab, "a usual Sunday", "45")
  } else {
    tab.click("Edit")
    tab.type("What needs doing?", "Renew my visa")
    tab.click("Save")
  }

  entered = tab.stored(:local, "reckoning")
  tab.click("Clear it and use my own tasks")
  expect tab.stored(:local, "reckoning") == entered and tab.is_visible("Clear the example?")
  tab.click("Clear it")
  expect tab.is_visible("Paste your overdue tasks")
}

test "README's example runs as shown" {
  tab = open_tab("/")
  tab.click("Clear it and use my own tasks")
  fill_in_list(tab, [
    "Book the dentist 10m",
    "Get passport photos 30m",
    "then Send the form 1h 15m",
  ])
  tab.click("Review 3 overdue")
  expect tab.texts(css("#headline")) == ["Get passport photos"]
  expect tab.texts(css(".pushes .title, .pushes .move, .pushes .delay"))
    == ["Send the form", "Overdue → Wed, Mar 3", "still to review"]
  click_and_wait(tab, "Defer to Tue, Mar 2")
  expect tab.texts(css("#headline")) == ["Book the dentist"]
  click_and_wait(tab, "Defer to Tue, Mar 2")
  expect tab.texts(css("#headline")) == ["Send the form"]
  click_and_wait(tab, "Defer to Wed, Mar 3")
  expect tab.is_visible("Nothing is overdue")
  expect tab.texts(css(".day h3")) == ["Today Mar 1", "Tomorrow Mar 2", "Wednesday Mar 3"]
  expect tab.texts(css(".day .load")) == ["0m of 1h 30m", "40m of 1h 30m", "1h 15m of 1h 30m"]
  expect tab.texts(css(".day .title"))
    == ["Book the dentist", "Get passport photos", "Send the form"]
}

import test_tabs { css, role }
import ../pages { job, open_taxes, open_with }

with test_tabs

test "a shorter estimate gets an earlier offer" {
  tab = open_taxes()
  tab.click("Edit")
  tab.type("Minutes it takes", "20")
  tab.click("Save")
  expect tab.is_visible("Defer to Tue, Mar 2") and tab.is_visible("3 days overdue")
}

test "a half filled form can't be saved, and Cancel forgets it" {
  tab = open_taxes()
  tab.click("Edit")
  tab.type(each("What needs doing?", "Minutes it takes"), " ")
  expect tab.is_disabled("Save")
  tab.click("Cancel")
  tab.click("Edit")
  expect tab.value("What needs doing?") == "Receipts" and tab.value("Minutes it takes") == "30"
}

test "a task can be made to wait, but not on itself or its followers" {
  tab = open_taxes()
  tab.click("Edit")
  tab.type("Waits on", "i")
  expect tab.texts(role(:option)) == ["Dentist"]
  tab.click(role(:option, "Dentist"))
  tab.click("Save")
  expect tab.texts(css("#headline")) == ["Dentist"] and tab.is_visible("Holds up 3 tasks")
}

test "an edit that would cost a deadline names it too" {
  tab = open_with([job("Draft", 10, 2), job("Send", 30, 2, waits_on: [0], deadline: 2)])
  tab.click("Review Draft")
  tab.click("Edit")
  tab.type("Minutes it takes", "31")
  expect tab.has_text(css("dialog .alert"), "It will go on Wed, Mar 3,")
  expect tab.texts(css("dialog .missed p"))
    == ["“Send” is due by Tue, Mar 2, and would be 2 days late."]
  expect tab.is_disabled("Save")
  tab.click(css("dialog .missed input"))
  tab.click("Save")
  tab.click("Day lists")
  expect tab.texts(css(".day .load")) == ["0m of 1h", "31m of 1h", "30m of 1h"]
}

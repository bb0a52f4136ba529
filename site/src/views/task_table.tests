import test_tabs { css, role }
import ../pages { open_taxes }

with test_tabs

test "the table has every task, with the oldest first" {
  tab = open_taxes()
  tab.click("Tasks")
  expect tab.texts(css("tbody tr > :first-child")) == ["Receipts", "Dentist", "Return", "Filing"]
  expect tab.texts(css("tbody tr > :nth-child(2)")) == ["Overdue", "Overdue", "Planned", "Planned"]
  expect tab.texts(css("tbody tr:last-child > *"))[2..7]
    == ["10m", "Mar 3, 2027", "Mar 4, 2027", "Return", "0"]
}

test "a new task is never put before what it waits on, or on a full day" {
  tab = open_taxes()
  tab.click("Tasks")
  tab.click("Add a task")
  tab.type("What needs doing?", "Shred")
  tab.type("Due on", "2027-03-01")
  tab.type("Waits on", "ret")
  tab.click(role(:option, "Return"))
  tab.click("Save")
  tab.click("Review Shred")
  expect tab.is_visible("Planned for Wed, Mar 3")
}

test "a new task can arrive already stuck" {
  tab = open_taxes()
  tab.click("Tasks")
  tab.click("Add a task")
  tab.type("What needs doing?", "Attic")
  tab.type("Times put off so far", "3")
  tab.click("Save")
  tab.click("Edit Attic")
  expect not tab.is_visible("Times put off so far")
  tab.type("What needs doing?", "Loft")
  tab.click("Save")
  tab.click("Review Loft")
  expect tab.is_visible("1 day overdue") and tab.is_visible("Split it into smaller steps")
}

test "the page opens the day after a broken promise, even with the largest count of put-offs" {
  tab = open_taxes()
  tab.click("Tasks")
  tab.click("Add a task")
  tab.type("What needs doing?", "Attic")
  tab.type("Times put off so far", "72057594037927936")
  tab.click("Save")
  tab.click("Review Attic")
  tab.click("Do")
  tab.type("Or say why it still deserves your time", "It leaks")
  tab.click("Keep it, and allow one more try")
  pages.click_and_wait(tab, "Put it on today’s list")
  tab.close()
  test_tabs.wait(24h)

  morning = test_tabs.open_tab("/")
  morning.click("Tasks")
  morning.click("Review Attic")
  expect morning.is_visible("Split it into smaller steps")
}

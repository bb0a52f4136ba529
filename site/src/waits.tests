// A task waits on just what the person asked for, whatever another tab does meanwhile.
import test_tabs { BrowserTab, css, open_blank_tab, open_tab, role }
import ./pages { job, open_with, saved_in }

with test_tabs

fn paste(tab: BrowserTab, list: Str) {
  tab.click("Tasks")
  tab.click("Paste a list")
  tab.type("One task on each line", list)
  tab.click("Add 1 task")
}

fn pick_wait(tab: BrowserTab, title: Str) {
  tab.type("Waits on", title)
  tab.click(role(:option, title))
}

// The titles of the tasks that this one waits on, as it's saved.
fn awaited_by(tab: BrowserTab, title: Str) -> List<Text> {
  week = saved_in(tab).plan.agenda
  task = week.tasks.values().first_where(task => task.title == title) else panic("it isn't saved")
  week.awaited(task).map(id => week.tasks[id].title)
}

// Paint's editor is left open in the first tab, and the task that it picked is undone in the other.
fn pick_a_task_that_is_undone() -> (BrowserTab, BrowserTab) {
  tab = open_with([job("Paint", 30, 0)])
  other = open_tab("/")
  paste(other, "Oops")
  tab.click("Edit")
  pick_wait(tab, "Oops")
  other.click("Undo")
  (tab, other)
}

// What the page saved after those steps, while Undo still gave a task's id out again.
const saved_with_stray_wait = `{"plan":{"today":20878,"free":{"usual":[60,60,60,60,60,60,60],"exceptions":[]},"tasks":[[0,{"title":"Paint","minutes":30,"day":20877,"waits_on":[1],"status":"to_do","times_put_off":0,"is_promised":false,"reason":"","is_reconsidered":false}]]},"next_id":1,"log":[],"is_example":false}`

type Arrival = at_once | after_reload | from_old_save

fn after_saving_that_wait(arrival: Arrival) -> BrowserTab {
  if arrival == :from_old_save {
    fresh = open_blank_tab()
    fresh.store(:local, "reckoning", saved_with_stray_wait)
    fresh.visit("/")
    return fresh
  }

  (tab, _) = pick_a_task_that_is_undone()
  tab.click("Save")
  if arrival == :after_reload { tab.reload() }
  tab
}

test "a wait on a task that was undone doesn't pass to the next new task" {
  tab = after_saving_that_wait(each(Arrival.all))
  paste(tab, "Dentist 10m")
  expect awaited_by(tab, "Paint") == []
}

test "nor does it stop a split" {
  tab = after_saving_that_wait(each(Arrival.all))
  tab.click("Split")
  tab.type("Step 1", "Walls")
  tab.type("Step 2", "Trim")
  tab.click("Split into 2 steps")
  expect awaited_by(tab, "Walls") == [] and awaited_by(tab, "Trim") == ["Walls"]
}

test "nor does it pass to a task that's added while the editor is still open" {
  (tab, other) = pick_a_task_that_is_undone()
  paste(other, "Dentist 10m")
  tab.click("Save")
  expect awaited_by(tab, "Paint") == []
}

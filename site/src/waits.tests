// A task waits on just what the person asked for, whatever another tab does meanwhile.
import random
import test_tabs { BrowserTab, css, open_tab, role }
import ./pages { click_and_wait, job, open_saved, open_with, paste_list, saved_in }

with test_tabs

fn pick_wait(tab: BrowserTab, title: Str) {
  tab.type("Waits on", title)
  tab.click(role(:option, title))
}

// The titles of the tasks that this one waits on, as it's saved.
fn awaited_by(tab: BrowserTab, title: Str) -> List<Text> {
  agenda = saved_in(tab).plan.agenda
  task = agenda.tasks.values().first_where(task => task.title == title) else panic("it isn't saved")
  agenda.awaited(task).map(id => agenda.tasks[id].title)
}

// Paint's editor is left open in the first tab, and the task that it picked is undone in the other.
fn pick_a_task_that_is_undone() -> (BrowserTab, BrowserTab) {
  tab = open_with([job("Paint", 30, 0)])
  other = open_tab("/")
  paste_list(other, ["Oops"])
  tab.click("Edit")
  pick_wait(tab, "Oops")
  other.click("Undo")
  (tab, other)
}

// What the page saved after those steps, while Undo still gave a task's id out again.
const saved_with_stray_wait = `{"plan":{"today":20878,"free":{"usual":[60,60,60,60,60,60,60],"exceptions":[]},"tasks":[[0,{"title":"Paint","minutes":30,"day":20877,"waits_on":[1],"status":"to_do","times_put_off":0,"is_promised":false,"reason":"","is_reconsidered":false}]]},"next_id":1,"log":[],"is_example":false}`

type Arrival = at_once | after_reload | from_old_save

fn after_saving_that_wait(arrival: Arrival) -> BrowserTab {
  if arrival == :from_old_save { return open_saved(saved_with_stray_wait) }

  (tab, _) = pick_a_task_that_is_undone()
  tab.click("Save")
  if arrival == :after_reload { tab.reload() }
  tab
}

test "a wait on a task that was undone doesn't pass to the next new task" {
  tab = after_saving_that_wait(each(Arrival.all))
  paste_list(tab, ["Dentist 10m"])
  expect awaited_by(tab, "Paint") == []
}

test "a wait on a task that was undone doesn't stop a split" {
  tab = after_saving_that_wait(each(Arrival.all))
  tab.click("Split")
  tab.type("Step 1", "Walls")
  tab.type("Step 2", "Trim")
  tab.click("Split into 2 steps")
  expect awaited_by(tab, "Walls") == [] and awaited_by(tab, "Trim") == ["Walls"]
}

test "a wait on a task that was undone doesn't pass to one that's added while the editor is open" {
  (tab, other) = pick_a_task_that_is_undone()
  paste_list(other, ["Dentist 10m"])
  tab.click("Save")
  expect awaited_by(tab, "Paint") == []
}

test "a picked wait isn't saved if the stored plan goes back to before its task, ids and all" {
  tab = open_with([job("Paint", 30, 0)])
  earlier = tab.stored(:local, "reckoning")
  paste_list(tab, ["Oops"])
  tab.click("Edit Paint")
  pick_wait(tab, "Oops")
  tab.store(:local, "reckoning", earlier)
  tab.click("Save")
  paste_list(tab, ["Dentist 10m"])
  expect awaited_by(tab, "Paint") == []
}

test "a wait that was saved comes back with its task, if dropping that is undone" {
  tab = open_with([job("Sand", 10, 0), job("Paint", 30, 9, waits_on: [0])])
  other = open_tab("/")
  other.click("Drop")
  click_and_wait(other, "Drop it for good")
  tab.click("Tasks")
  tab.click("Edit Paint")
  tab.click("Save")
  other.click("Undo")
  expect awaited_by(tab, "Paint") == ["Sand"]
}

// The first tab edits Paint. The other changes the rest of the plan.
type Step = pick | save | reload | add | undo | redo | drop

fn other_titles(tab: BrowserTab) -> List<Text> {
  saved_in(tab).plan.agenda.tasks.map((_, task) => task.title).filter(title => title != "Paint")
}

fn click_if_enabled(tab: BrowserTab, button: Str) {
  if tab.is_enabled(button) { tab.click(button) }
}

test "whatever two tabs do, a task waits on just those that were picked and are still there" {
  set_time_limit(120s)
  var rng = random.new(each(0..8))
  steps = List.filled_by(25, _ => Step.all[rng.below(Step.all.size)])
  tab = open_with([job("Paint", 30, 9)])
  tab.click("Tasks")
  tab.click("Edit Paint")
  other = open_tab("/")
  var picked = List<Text>(), asked_for = List<Text>()
  for at, step in [Step.add, :pick] + steps + [Step.save, :add] {
    titles = other_titles(tab)
    match step {
      :pick => if titles.last_where(title => not (picked + asked_for).has(title)) is some(title) {
        pick_wait(tab, title)
        picked.push(title)
      }
      :save => {
        tab.click("Save")
        asked_for += picked.filter(title => titles.has(title))
        picked.clear()
        tab.click("Edit Paint")
      }
      :reload => {
        tab.reload()
        picked.clear()
        tab.click("Tasks")
        tab.click("Edit Paint")
      }
      :add => paste_list(other, ["Errand {at.zero_pad(2)}"])
      :undo => click_if_enabled(other, "Undo")
      :redo => click_if_enabled(other, "Redo")
      :drop => if not titles.is_empty() {
        other.click("Review")
        other.click("Drop")
        click_and_wait(other, "Drop it for good")
      }
    }

    expect awaited_by(tab, "Paint") == asked_for.filter(title => other_titles(tab).has(title))
  }
}

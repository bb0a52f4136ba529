// How the page words lengths of time, days and refusals.
import locale
import time { Date }
import ./rules/agenda { Agenda }
import ./rules/day_lists
import ./rules/days { Day }
import ./rules/decisions { Decision }
import ./rules/previews { Preview }
import ./rules/refusals { Refusal }
import ./rules/tasks { Id, Task }

const most_moves_named = 5

pub fn length(minutes: Int) -> Text {
  if minutes < 60 { return "{minutes}m" }
  if minutes % 60 == 0 { "{minutes / 60}h" } else { "{minutes / 60}h {minutes % 60}m" }
}

expect [0, 59, 60, 135].map(length) == ["0m", "59m", "1h", "2h 15m"]

pub fn month_and_day(day: Day) -> Text { locale.date(Date.from_day_number(day), :month_and_day) }

pub fn weekday(day: Day) -> Text { locale.date(Date.from_day_number(day), :short_weekday) }

// As in "Wed, Mar 3".
pub fn date(day: Day) -> Text { "{weekday(day)}, {month_and_day(day)}" }

// As in "March 3, 2027".
pub fn full_date(day: Day) -> Text { locale.date(Date.from_day_number(day), :long) }

// As in "Tomorrow" or "Wednesday".
pub fn day_name(day: Day, today: Day) -> Text {
  match day - today {
    0 => "Today"
    1 => "Tomorrow"
    else => locale.date(Date.from_day_number(day), :weekday)
  }
}

pub fn titles(ids: [Id], agenda: Agenda) -> Text { locale.list(ids.map(id => title(id, agenda))) }

// A task that's still being entered isn't in the agenda yet.
pub fn title(id: Id, agenda: Agenda) -> Text {
  if agenda.tasks.get(id) is some(task) { "“{task.title}”" } else { "this task" }
}

pub fn refusal(why: Refusal, agenda: Agenda) -> Text {
  match why {
    :no_room(day, _) => "There isn’t room for that on {date(day)}."
    :too_early(awaited) => "It can’t come before {title(awaited, agenda)}, which it waits on."
    :nowhere_to_go(id) => "No day in the coming year has room for {title(id, agenda)}."
    :waits_on_itself => "A task can’t wait on itself, even by way of others."
    :misses_deadline => "That would miss a firm deadline that you haven’t agreed to miss."
    :would_move(ids) => "Taking that tick back would move {titles(ids, agenda)}."
    :ticked_off(id) => "{title(id, agenda)} is ticked off on that day, so its minutes are spent."
    :stuck => "It has been put off too often. Split it or reconsider it first."
    :too_soon => "Choose a later day."
    :not_smaller => "Each step has to be shorter than the whole task."
    :left_blank => "Something has been left blank."
    :gone => "That task is no longer in the plan."
    :out_of_date => "The date or the plan has changed. Look again before you confirm."
    :overfull(day, planned) =>
      "{date(day)} already has {length(planned)} planned. Move a task off it first."
  }
}

pub fn times(count: Int) -> Text {
  match count {
    1 => "once"
    2 => "twice"
    else => "{count} times"
  }
}

pub fn day_count(count: Int) -> Text { count.with_noun("day", "days") }

// What the button that makes a decision says.
pub fn confirmation(task: Task, decision: Decision, today: Day) -> Text {
  match decision {
    :do_today | :do_making_room => "Put it on today’s list"
    :defer(day) | :defer_making_room(day) =>
      "{if decisions.is_postponed(task, day, today) { "Defer" } else { "Move" }} to {date(day)}"
    :delegate(_, _) => "Hand it over"
    :drop => "Drop it for good"
    :finish => "It’s already done"
  }
}

pub fn news(task: Task, decision: Decision) -> Text {
  match decision {
    :do_today | :do_making_room => "“{task.title}” is on today’s list."
    :defer(day) | :defer_making_room(day) => "“{task.title}” is now on {date(day)}."
    :delegate(person, _) => "“{task.title}” is with {person.trim()}."
    :drop => "“{task.title}” is dropped."
    :finish => "“{task.title}” is done."
  }
}

pub fn day_off(day: Day, preview: Preview) -> Text {
  (moved, after) = (preview.pushed, preview.after)
  outcome = if moved.is_empty() {
    "Nothing had to move."
  } else if moved.size > most_moves_named {
    "{moved.size} tasks moved to later days."
  } else {
    moved.map(id => "{title(id, after)} is now on {date(after.tasks[id].day)}.").join(" ")
  }

  "{date(day)} is off. {outcome}"
}

// The lists as plain text, to paste somewhere else.
pub fn checklist(agenda: Agenda) -> Text {
  sections = day_lists.listed_days(agenda).map(day => {
    lines = day_lists.list_for(agenda, day).map(id => checklist_line(agenda.tasks[id]))
    "{date(day)} ({length(agenda.load(day))} of {length(agenda.free.on(day))})\n{lines.join("")}"
  })

  sections.join("\n")
}

fn checklist_line(task: Task) -> Text {
  match task.status {
    :to_do => "- [ ] {task.title} ({length(task.minutes)})\n"
    :ticked => "- [x] {task.title} ({length(task.minutes)})\n"
    :delegated(person) => "- [ ] {task.title} (due back from {person})\n"
  }
}

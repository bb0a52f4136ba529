// Ticking a task off, and giving a reason to keep one. Neither has a preview, so neither may move a
// task.
import unicode
import ./consent { Consent }
import ./knock_on
import ./plan { has_consent }
import ./pushes { moves_no_other }
import ./reckoning { Reckoning }
import ./refusals { Refusal }
import ./tasks { Id, Task }

pub fn tick(edit reckoning: Reckoning, id: Id, is_done: Bool) {
  claim if fails { identical(reckoning, old reckoning) }
  claim reckoning.plan.agenda.has_calendar_of(old reckoning.plan.agenda)
  claim moves_no_other(old reckoning.plan.agenda, reckoning.plan.agenda, id)
  claim has_consent(old reckoning.plan.agenda, reckoning.plan.agenda, Consent())
  claim if succeeds {
    (old reckoning).task(id) is some(was)
      and reckoning.task(id) == Task { ..was, status: if is_done { :ticked } else { :to_do } }
  }

  task = reckoning.task(id) else fail Refusal.gone
  changed = Task { ..task, status: if is_done { :ticked } else { :to_do } }
  shown = knock_on.preview(reckoning.plan.agenda, id, changed) catch :nowhere_to_go(other) {
    fail Refusal.would_move([other])
  }

  if not shown.pushed.is_empty() { fail Refusal.would_move(shown.pushed) }
  reckoning.plan.put(id, changed)
}

pub fn reconsider(edit reckoning: Reckoning, id: Id, typed: Str) {
  claim if fails { identical(reckoning, old reckoning) }
  claim reckoning.plan.agenda.has_calendar_of(old reckoning.plan.agenda)
  claim moves_no_other(old reckoning.plan.agenda, reckoning.plan.agenda, id)

  // It takes a reason, and leaves the task's day and its count of put-offs as they were.
  claim if succeeds {
    (old reckoning).task(id) is some(was)
      and reckoning.task(id) is some(now)
      and now == Task { ..was, reason: now.reason, is_reconsidered: true }
      and now.reason == unicode.trim(typed)
      and not now.reason.is_blank()
  }

  task = reckoning.task(id) else fail Refusal.gone
  reason = unicode.trim(typed)
  if reason.is_blank() { fail Refusal.left_blank }
  reckoning.plan.put(id, Task { ..task, reason, is_reconsidered: true })
}

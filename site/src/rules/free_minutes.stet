// Changing how much time is free: on one day, on a usual weekday, or by taking a day off. Only a
// day off moves tasks, and day_off.stet works out where they go.
import ./consent { Consent }
import ./day_off
import ./days { Day, FreeMinutes }
import ./plan { has_consent }
import ./previews { Outlook }
import ./reckoning { Reckoning }

pub fn set_free_on(edit reckoning: Reckoning, day: Day, minutes: FreeMinutes) {
  spec before = (old reckoning).plan.agenda
  claim identical(reckoning.plan.agenda.tasks, before.tasks)
  claim every other: Day {
    reckoning.plan.agenda.free.on(other)
      == if succeeds and other == day { minutes } else { before.free.on(other) }
  }

  var free = copy reckoning.plan.agenda.free
  free.set(day, minutes)
  reckoning.plan.set_free(free)
}

pub fn set_usually_free(edit reckoning: Reckoning, weekday: Int, minutes: FreeMinutes) {
  spec before = (old reckoning).plan.agenda
  claim identical(reckoning.plan.agenda.tasks, before.tasks)
  claim every day: Day {
    is_set = succeeds and days.weekday(day) == weekday and not before.free.exceptions.has(day)
    reckoning.plan.agenda.free.on(day) == if is_set { minutes } else { before.free.on(day) }
  }

  var free = copy reckoning.plan.agenda.free
  free.usual[weekday] = minutes
  reckoning.plan.set_free(free)
}

// What taking a day off would do, without taking it.
pub fn outlook_of_day_off(reckoning: Reckoning, day: Day) -> Outlook {
  claim never panics
  claim if result is :refused(why) { day_off.is_cause(reckoning.plan.agenda, day, why) }

  :possible(day_off.preview(reckoning.plan.agenda, day) catch why { return :refused(why) })
}

pub fn take_day_off(edit reckoning: Reckoning, day: Day, agreed: Consent = Consent()) {
  spec before = (old reckoning).plan.agenda
  claim never panics
  claim identical(reckoning, Reckoning { ..old reckoning, plan: reckoning.plan })
  claim if fails { identical(reckoning, old reckoning) }
  claim has_consent(before, reckoning.plan.agenda, agreed)

  // What happens is just what was previewed, and nothing else stops it.
  claim match outlook_of_day_off(old reckoning, day) {
    :possible(shown) if agreed.covers(shown) =>
      succeeds and identical(reckoning.plan.agenda, shown.after)
    else => fails
  }

  // Nothing is left for the person to do on that day, and no other day's free time changes.
  claim if succeeds {
    day_off.is_off(before, reckoning.plan.agenda, day)
      and every _, now in reckoning.plan.agenda.tasks {
        now.day != day or now.status is :delegated(_)
      }
  }

  // No task is lost, altered, counted as put off, or let out of the review.
  claim every id, was in before.tasks {
    reckoning.task(id) is some(now)
      and now.is_same_work(was)
      and now.status == was.status
      and now.times_put_off == was.times_put_off
      and now.is_reconsidered == was.is_reconsidered
      and now.is_overdue(before.today) == was.is_overdue(before.today)
  }

  reckoning.plan.take_day_off(day, agreed)
}

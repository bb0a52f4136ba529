// Why a day off leaves a delegated task alone: it needs no room, so it can only be too early.
part of day_off

proof fn delegated_ones_only_follow(before: Agenda, after: Agenda, day: Day) {
  require before.is_in_order(),
    only_cleared(before, after, day),
    pushes.pushes_are_least(before, after, none)
  claim delegated_stay(before, after)
}

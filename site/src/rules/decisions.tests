import ./drawn { crowded }
import ./fixtures { monday }
import ./knock_on
import ./model

test "the offer skips no day that the deferral would leave with room" (seed: u32) {
  agenda = crowded(seed).agenda
  for id, task in agenda.tasks {
    if task.status != :to_do { continue }
    offer = offer(agenda, id, task) else panic("every task here fits an empty day")
    after = knock_on.preview(agenda, id, Task { ..task, day: offer }).after
    for day in max(task.day, monday) + 1..offer { expect not model.suits(after, id, task, day) }
  }
}

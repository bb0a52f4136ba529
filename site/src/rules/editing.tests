import ./fixtures { chore, monday, reckoning_of }

test "a task that has grown is fitted to the next day with room" {
  agenda = reckoning_of([chore(30, monday), chore(20, monday)]).plan.agenda
  expect fitted(agenda, 0, chore(40, monday)).day == monday
  expect fitted(agenda, 0, chore(41, monday)).day == monday + 1
}

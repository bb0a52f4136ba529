import ./fixtures { chore, monday, plan_of }

test "a task is listed after what it waits on, even if a ticked one closes a circle" {
  var plan = plan_of([
    chore(5, monday),
    Task { ..chore(5, monday, waits_on: [0]), status: :ticked },
    chore(5, monday, waits_on: [1]),
  ])
  plan.put(0, chore(5, monday, waits_on: [2]))
  expect list_for(plan.agenda, monday) == [1, 2, 0]
}

import ./editing
import ./example
import ./fixtures { chore, monday, reckoning_of }

test "a task that's added after clearing the example doesn't get one of its ids" {
  tried = example.example(monday)
  var reckoning = copy tried
  example.clear(edit reckoning, tried)
  expect editing.add(edit reckoning, chore(10, monday)) == tried.next_id
}

test "reading counts an id as given out if a task has it, or waits on it" {
  (awaited, wanted) = each((0, 2), (5, 6))
  saved = reckoning_of([chore(10, monday), chore(10, monday, waits_on: [awaited])])
  expect read_saved(json.encode(Reckoning { ..saved, next_id: 0 }))
    == Reckoning { ..saved, next_id: wanted }
}

test "a length can be written in the usual ways" {
  line = each(
    "Café 90m",
    "Café 90 minutes",
    "Café 1h30m",
    "Café 1 hr 30 min",
    "Café\t1.5h",
    "- [ ] Café (1h 30m)",
  )
  expect read_list(line) == [Pasted { title: "Café", minutes: 90, follows: false }]
}

test "what isn't a length stays in the title" {
  line = each("Call Tom", "Room 12", "Sleep 25h", "Nap 0m", "Form B12h", "45m", "Call (by 5m)")
  expect read_list(line) == [Pasted { title: line, minutes: none, follows: false }]
}

test "only a line that has one before it can follow" {
  found = read_list("then Read chapter 3 20m\n\n * Then write 2h\nThenceforth")
  expect found.map(pasted => pasted.title) == ["Read chapter 3", "write", "Thenceforth"]
  expect found.map(pasted => pasted.follows) == [false, true, false]
}

test "no text gives a task without a title" (text: Text) {
  expect read_list(text + each("", "5m", " 1h)")).all(pasted => not pasted.title.is_blank())
}

test "a zero-width character makes no task, and doesn't hide a wait or a length" {
  mark = each("\u{200b}", "\u{200d}", "\u{2060}")
  expect read_list("Sand 5m{mark}\n{mark}\n- {mark}\n{mark}then Paint") == [
    Pasted { title: "Sand", minutes: 5, follows: false },
    Pasted { title: "Paint", minutes: none, follows: true },
  ]
}

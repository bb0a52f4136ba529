// Reads a pasted list, which has a task on each line, as in "then Send the form 1h 30m".
import unicode
import ./editing
import ./reckoning { Reckoning }
import ./tasks { Id, Minutes, Task, usual_minutes }

// A task that `follows` waits on the one before it. `minutes` is none if the line gives no length.
pub data Pasted { title: Text, minutes: Minutes?, follows: Bool }

const bullets: List<Text> = ["- [ ]", "[ ]", "-", "*", "•"]
const minute_units: List<Text> = ["minutes", "minute", "mins", "min", "m"]
const hour_units: List<Text> = ["hours", "hour", "hrs", "hr", "h"]

pub fn read_list(text: Str) -> List<Pasted> {
  var found = List<Pasted>()
  for line in text.lines() {
    bare = without_bullet(trim_blanks(line.replace("\t", " ")))
    if bare.is_empty() { continue }
    after_then = bare.strip_prefix("then ") else bare.strip_prefix("Then ")
    (title, minutes) = cut_length(trim_blanks(after_then else bare))
    found.push(Pasted { title, minutes, follows: after_then is not none and not found.is_empty() })
  }

  found
}

// `unicode.trim` would leave the zero-width characters that copied text often has.
fn trim_blanks(text: Str) -> Str { unicode.trim_where(text, char => "{char}".is_blank()) }

fn without_bullet(line: Str) -> Text {
  for bullet in bullets {
    if line.strip_prefix(bullet) is some(rest) { return trim_blanks(rest) }
  }

  line
}

// If the end of the line doesn't read as a task's length, it stays in the title.
fn cut_length(line: Str) -> (Text, Minutes?) {
  unclosed = line.strip_suffix(")") else line
  (before_minutes, minutes) = cut_amount(unclosed, minute_units)
  (before, hours) = cut_amount(before_minutes, hour_units)
  title = before.strip_suffix(if unclosed == line { " " } else { "(" }) else ""
  total = Minutes.of((hours * 60.0 + minutes).round().to_int() else 0)
  if title.is_blank() or total is none { return (line, none) }
  (title.trim(), total)
}

// Cuts a number and one of these units from the end of the text. The number is 0 if it has none.
fn cut_amount(text: Str, units: [Text]) -> (Text, F64) {
  for unit in units {
    numbered = (text.trim().strip_suffix(unit) else continue).trim()
    start =
      (numbered.bytes.find_last_where(byte => not byte.is_digit() and byte != '.') else -1) + 1
    if numbered[start..].to_float() is some(amount) { return (numbered[..start], amount) }
  }

  (text, 0.0)
}

// Adds them as tasks that were due yesterday.
pub fn add_all(edit reckoning: Reckoning, list: [Pasted]) {
  var above = List<Id>()
  for pasted in list {
    task = Task {
      title: pasted.title,
      minutes: pasted.minutes else usual_minutes,
      day: reckoning.today() - 1,
      waits_on: if pasted.follows { above } else { [] },
    }

    above = [editing.add(edit reckoning, task)]
  }
}

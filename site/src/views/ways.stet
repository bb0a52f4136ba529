// The ways out that the warning of a missed deadline offers.
import ../review
import ../rules/previews { Preview }
import ../rules/tasks { Id }
import ../session
import ../words

pub view Ways() {
  ways = review.ways else return
  (id, _) = review.current else return

  if review.is_on_way() { return }
  <div class="ways">
    if ways.is_empty() { <small>"Making room won’t help."</small> }
    for out in ways {
      <div class="way">
        <button
          type="button"
          aria-describedby="way-{out.way.name}"
          on.click={review.take_way(out.way)}
        >
          {out.way.label}
        </button>
        <small id="way-{out.way.name}">
          <b>"{words.date(out.preview.after.tasks[id].day)}. "</b>
          "{moves(out.preview.pushed.size)} {lateness(out.preview)}"
        </small>
      </div>
    }
  </div>
}

// A stuck task has no preview, and so no warning. It gets this, since Do may need no reason.
pub view WaysWhileStuck() {
  offer = review.offer else return

  if review.proposal?.aim is some(:way(way)) {
    <p class="alert warning">"“{way.label}” needs a split or a reason first."</p>
  } else if review.ways is not none {
    <div class="forewarning">
      <p>"Deferring it to {words.date(offer)} would miss a firm deadline."</p>
      <Ways/>
    </div>
  }
}

fn moves(count: Int) -> Text {
  if count == 0 { return "Nothing else moves." }
  "{count.with_noun("other task moves", "other tasks move")}."
}

// A task that was already late, and doesn't move, gets no box. It's still late, so that's said.
fn lateness(preview: Preview) -> Text {
  already = preview.after.tasks.keys().filter(id => {
    task = preview.after.tasks[id]
    task.is_open() and not preview.late.has(id) and task.misses_deadline(session.today)
  })

  var said = List<Text>()
  if not preview.late.is_empty() {
    said.push("{subject(preview.late, "is", "are")} still late.")
  }

  if not already.is_empty() { said.push("{subject(already, "was", "were")} late already.") }
  if said.is_empty() { "Nothing is late." } else { said.join(" ") }
}

fn subject(ids: [Id], verb_for_one: Str, verb_for_many: Str) -> Text {
  match ids {
    [id] => "{words.title(id, session.agenda)} {verb_for_one}"
    else => "{ids.size} tasks {verb_for_many}"
  }
}

import ./days { Day }
import ./previews { Outlook, Preview }
import ./tasks { Id }

// The deadlines that the person has agreed to miss. Each is kept with the day that they were shown,
// so agreeing to be one day late isn't agreeing to be a week late.
pub type Consent { given: List<(Id, Day)> }

pub fn Consent.new() -> Consent {
  claim every id: Id {
    every day: Day { not result.has(id, day) }
  }

  Consent { given: [] }
}

pub fn Consent.has(self, id: Id, day: Day) -> Bool { @given.has((id, day)) }

pub fn Consent.toggled(take self, id: Id, day: Day) -> Consent {
  // A box stands for one task on one day, and unticking it takes the consent back.
  claim result.has(id, day) == not @has(id, day)
  claim every other: Id {
    every other_day: Day {
      (other, other_day) == (id, day) or result.has(other, other_day) == @has(other, other_day)
    }
  }

  if @has(id, day) { @given.retain(other => other != (id, day)) } else { @given.push((id, day)) }
  self
}

pub fn Consent.covers(self, preview: Preview) -> Bool {
  preview.late.all(id => preview.after.tasks.get(id) is some(task) and @has(id, task.day))
}

pub fn Consent.allows(self, outlook: Outlook) -> Bool {
  claim result
    == (outlook is :possible(shown) and every id in shown.late {
      shown.after.tasks.get(id) is some(task) and @has(id, task.day)
    })

  outlook is :possible(preview) and @covers(preview)
}

import ./days { Day }
import ./knock_on { Outlook }
import ./tasks { Id }

// The deadlines that the person has agreed to miss. Each is kept with the day that they were shown,
// so agreeing to be one day late isn't agreeing to be a week late.
pub type Consent { given: List<(Id, Day)> }

pub fn Consent.new() -> Consent { Consent { given: [] } }

pub fn Consent.has(self, id: Id, day: Day) -> Bool { @given.has((id, day)) }

pub fn Consent.toggled(take self, id: Id, day: Day) -> Consent {
  if @has(id, day) { @given.retain(other => other != (id, day)) } else { @given.push((id, day)) }
  self
}

pub fn Consent.accepted(self, outlook: Outlook) -> List<Id> {
  :possible(preview) = outlook else return []
  preview.late.filter(id => @has(id, preview.after.tasks[id].day))
}

pub fn Consent.allows(self, outlook: Outlook) -> Bool {
  outlook is :possible(preview) and @accepted(outlook) == preview.late
}

import ./days { Day }
import ./tasks { Id }

// Why a change wasn't made.
pub type Refusal =
  | no_room(day: Day, room: Int)
  | too_early(awaited: Id)
  | nowhere_to_go(id: Id)
  | waits_on_itself
  | misses_deadline
  | would_move(ids: List<Id>)
  | ticked_off(id: Id)
  | stuck
  | too_soon
  | not_smaller
  | left_blank
  | gone
  | out_of_date
  | overfull(day: Day, planned: Int)

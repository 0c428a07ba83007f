// Where a promoter may be placed.
import error
import ./calendar { Slot }
import ./geography { Area, Position, are_neighbors }
import ./state { Spot, State }

pub table Refusal | reason: error.Sentence {
  shift_over      | "That shift has ended."
  already_placed  | "You already have a pitch in that shift."
  other_area      | "That spot isn't in your area."
  closed          | "That spot is closed."
  taken           | "Someone has that spot, or one beside it, in that shift."
}

// What decides where one promoter may go in one slot.
pub type Situation {
  area: Area,
  is_over: Bool,
  is_placed: Bool,
  taken: List<Position>,  // in every area, since neighbors may be on either side of a boundary
}

pub fn Situation.new(
  state: State,
  promoter_id: Str,
  area: Area,
  slot: Slot,
  now: Moment,
) -> Situation {
  pitches = state.pitches.all_with_key(it => it.slot, slot.key()).values()
  Situation {
    area,
    is_over: now >= slot.ends(),
    is_placed: pitches.any(pitch => pitch.promoter_id == promoter_id),
    taken: pitches.map(pitch => pitch.position),
  }
}

pub fn Situation.refusal(self, spot: Spot) -> Refusal? {
  if @is_over { return :shift_over }
  if @is_placed { return :already_placed }
  if spot.area != @area { return :other_area }
  if not spot.is_open { return :closed }
  if @taken.any(position => are_neighbors(position, spot.position)) { return :taken }
  none
}

// Where a promoter may be placed.
import error
import ./calendar { Shift, Slot }
import ./geography { Area, Position, are_neighbors }
import ./state { Pitch, Spot, State }

pub table Refusal | reason: error.Sentence {
  no_terms        | "The office hasn't set its terms."
  shift_over      | "That shift has ended."
  claims_closed   | "Claims closed an hour after that shift began."
  already_placed  | "You already have a pitch in that shift."
  other_area      | "That spot isn't in your area."
  closed          | "That spot is closed."
  off_hours       | "That spot isn't open for that shift."
  taken           | "Someone has that spot, or one beside it, in that shift."
  reserved        | "This shift is reserved for an untried spot."
}

// What decides where one promoter may go in one slot.
pub type Situation {
  area: Area,
  shift: Shift,
  has_terms: Bool,
  is_over: Bool,
  is_too_late: Bool,
  is_placed: Bool,
  taken: List<Position>,  // in every area, since neighbors may be on either side of a boundary
  pub readonly is_reserved: Bool = false,
}

pub fn Situation.new(
  state: State,
  promoter_id: Str,
  area: Area,
  slot: Slot,
  now: Moment,
) -> Situation {
  pitches = state.pitches.all_with_key(it => it.slot, slot.key()).values()
  var situation = Situation {
    area,
    shift: slot.shift,
    has_terms: state.terms is not none,
    is_over: now >= slot.ends(),
    is_too_late: now >= slot.claims_close(),
    is_placed: pitches.any(pitch => pitch.promoter_id == promoter_id),
    taken: pitches.map(pitch => pitch.position) + corrected_places(state, pitches),
  }

  // With no untried spot to go to, the promoter works as usual, and their turn waits.
  situation.is_reserved = is_due_to_explore(state, promoter_id)
    and state.spots.all_with_key(it => it.area, area).to_list().any(((id, spot)) => {
      state.is_untried(id) and situation.refusal(spot, is_untried: true) is none
    })

  situation
}

// A correction leaves behind a pitch whose shift has ended. If the clock is then set back into that
// shift, the pitch holds its spot's new position too.
fn corrected_places(state: State, pitches: [Pitch]) -> List<Position> {
  claim every position in result {
    any pitch in pitches { state.spots.row(pitch.spot_id)?.position == position }
  }

  claim every pitch in pitches {
    if state.spots.row(pitch.spot_id) is some(spot) {
      spot.position == pitch.position or result.has(spot.position)
    }
  }

  pitches.filter_map(pitch => {
    position = try state.spots.get(pitch.spot_id)?.position
    if position == pitch.position { none } else { position }
  })
}

// So one shift in five is exploratory. Each promoter has their own turn, so that nobody can wait
// for a colleague to take it.
const max_regular_run = 4

fn is_due_to_explore(state: State, promoter_id: Str) -> Bool {
  latest = state.latest_pitches(promoter_id, max_regular_run)
  latest.size == max_regular_run and latest.all(((_, pitch)) => not pitch.is_exploratory)
}

// Whether the promoter has claimed another pitch since this exploratory one. If they could still
// cancel it, they could claim and cancel their way past every reserved shift.
pub fn is_turn_spent(state: State, id: Str, pitch: Pitch) -> Bool {
  pitch.is_exploratory
    and state.latest_pitches(pitch.promoter_id, 1).any(((latest, _)) => latest != id)
}

pub fn Situation.refusal(self, spot: Spot, is_untried: Bool) -> Refusal? {
  if not @has_terms { return :no_terms }
  if @is_over { return :shift_over }
  if @is_too_late { return :claims_closed }
  if @is_placed { return :already_placed }
  if spot.area != @area { return :other_area }
  if not spot.is_open { return :closed }
  if not spot.shifts.has(@shift) { return :off_hours }
  if @taken.any(position => are_neighbors(position, spot.position)) { return :taken }
  if @is_reserved and not is_untried { return :reserved }
  none
}

// Until an hour into a shift, a promoter who has no pitch in it is never turned away from a spot in
// their area that's open for it and that nobody's near, unless there's an untried one that they
// could have.
pub proof fn free_spot_is_offered(
  state: State,
  promoter_id: Str,
  slot: Slot,
  now: Moment,
  spot: Spot,
  is_untried: Bool,
) {
  require state.terms is not none,
    now < slot.starts() + 1h,
    spot.is_open,
    spot.shifts.has(slot.shift)
  require every id: Text {
    if state.pitches.row(id) is some(pitch) and pitch.slot == slot {
      pitch.promoter_id != promoter_id
        and not are_neighbors(pitch.position, spot.position)
        and if state.spots.row(pitch.spot_id) is some(own) {
          not are_neighbors(own.position, spot.position)
        }
    }
  }

  spec situation = Situation.new(state, promoter_id, spot.area, slot, now)
  claim situation.refusal(spot, is_untried) is none or (situation.is_reserved and not is_untried)
  claim if situation.is_reserved {
    any id: Text {
      state.spots.row(id) is some(other)
        and state.is_untried(id)
        and other.shifts.has(slot.shift)
        and situation.refusal(other, true) is none
    }
  }
}

// Nobody is given a pitch, and so a guarantee, that they couldn't work, or that's an hour or more
// into its shift. Nor can a reserved shift be spent at a spot that's been tried.
pub proof fn offered_spot_can_be_worked(
  state: State,
  promoter_id: Str,
  area: Area,
  slot: Slot,
  now: Moment,
  spot: Spot,
  is_untried: Bool,
) {
  spec situation = Situation.new(state, promoter_id, area, slot, now)
  claim if situation.refusal(spot, is_untried) is none {
    now < slot.starts() + 1h
      and spot.is_open
      and spot.shifts.has(slot.shift)
      and spot.area == area
      and (is_untried or not situation.is_reserved)
      and every id: Text {
        if state.pitches.row(id) is some(pitch) and pitch.slot == slot {
          pitch.promoter_id != promoter_id
        }
      }
  }
}

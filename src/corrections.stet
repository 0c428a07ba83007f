// What becomes of a spot's pitches when the office corrects its position.
import error
import ./calendar { Shift }
import ./geography { Position, are_neighbors }
import ./state { Pitch, State }

// Fails with 409 `taken`, and moves none, if that would put two promoters side by side.
pub fn take_pitches_along(edit state: State, spot_id: Str, position: Position, now: Moment) {
  if crowded_shift(state, spot_id, position, now) is some(shift) {
    fail error.conflict(
      "That would put two promoters side by side in the {shift} shift.",
      code: "taken",
    )
  }

  move_pitches(edit state, spot_id, position, now)
}

// Returns a shift that hasn't ended, in which this spot's promoter would be beside a colleague if
// the spot were at `position`. A correction cancels nobody's pitch, so it then has to be refused.
fn crowded_shift(state: State, spot_id: Str, position: Position, now: Moment) -> Shift? {
  claim (result is none) == every id: Text, other_id: Text {
    if id != other_id
        and state.pitches.row(id) is some(pitch)
        and state.pitches.row(other_id) is some(other)
        and pitch.spot_id == spot_id
        and now < pitch.slot.ends()
        and other.slot == pitch.slot {
      other.spot_id != spot_id and not are_neighbors(other.position, position)
    }
  }

  rows = state.pitches.all_with_key(it => it.spot, spot_id).to_list()
  prove every (_, pitch) in rows { pitch.spot_id == spot_id }
  (crowded_id, crowded) = try rows.first_where(((id, pitch)) => {
    now < pitch.slot.ends() and not has_room(state, id, pitch, position)
  })

  prove state.pitches.row(crowded_id) == crowded and crowded.spot_id == spot_id
  prove now < crowded.slot.ends() and not has_room(state, crowded_id, crowded, position)
  crowded.slot.shift
}

// Whether a pitch would be clear of the others in its shift if its spot were at `position`.
fn has_room(state: State, id: Str, pitch: Pitch, position: Position) -> Bool {
  claim result == every other_id: Text {
    if other_id != id and state.pitches.row(other_id) is some(other) and other.slot == pitch.slot {
      other.spot_id != pitch.spot_id and not are_neighbors(other.position, position)
    }
  }

  state.pitches.all_with_key(it => it.slot, pitch.slot.key()).to_list().all(((other_id, other)) => {
    other_id == id
      or (other.spot_id != pitch.spot_id and not are_neighbors(other.position, position))
  })
}

// Takes a corrected spot's pitches to its new position, except for those whose shifts have ended.
fn move_pitches(edit state: State, spot_id: Str, position: Position, now: Moment) {
  claim every id: Text {
    state.pitches.row(id) == once_moved((old state).pitches.row(id), spot_id, position, now)
  }

  claim state.is_untried(spot_id) == (old state).is_untried(spot_id)
  claim state.pitches.sum_change((old state).pitches, pitch => pitch.paid) == 0
  claim identical(state, State { ..old state, pitches: state.pitches })

  ids = state.pitches.all_with_key(it => it.spot, spot_id).keys()
  for done, id in ids {
    invariant every other: Text {
      was = (old state).pitches.row(other)
      state.pitches.row(other)
        == if ids[..done].has(other) { once_moved(was, spot_id, position, now) } else { was }
    }

    invariant state.pitches.rows_with(it => it.spot, spot_id).size()
      == (old state).pitches.rows_with(it => it.spot, spot_id).size()

    pitch = state.pitches.get(id) else panic("the index has just listed it")
    if now < pitch.slot.ends() { state.pitches.put(id, Pitch { ..pitch, position }) }
  }
}

spec fn once_moved(row: Pitch?, spot_id: Str, position: Position, now: Moment) -> Pitch? {
  pitch = try row
  if pitch.spot_id == spot_id and now < pitch.slot.ends() {
    Pitch { ..pitch, position }
  } else {
    pitch
  }
}

import ../calendar { Shift }
import ./samples { pitch_in, slot_on, stop }

// The stop's history, once these pitches have been claimed in this order.
fn history_after(pitches: [Pitch], slot: Slot, now: Moment = slot_on(999).starts()) -> List<Visit> {
  var state = State {}
  for at, pitch in pitches { state.pitches.insert(at.zero_pad(3), pitch) }
  history(state, "stop", stop(), slot, now)
}

test "only the latest 300 shifts say what a spot brings, and one under way isn't evidence yet" {
  pitches = List.filled_by(500, day_number => pitch_in(slot_on(day_number), 5))
  visits = history_after(pitches, slot_on(500), now: slot_on(499).starts())
  expect visits.size == 500 and visits[0].starts == slot_on(0).starts()
  expect visits[..200].all(visit => visit.evidence == :old(5))
  expect visits[200..499].all(visit => visit.evidence == :recent(Counts { sign_ups: 5 }))
  expect visits[499].evidence is :nothing
}

test "each of today's shifts has the same evidence, whichever of them are claimed" {
  earlier = List.filled_by(500, day_number => pitch_in(slot_on(day_number), 5))
  pitches = earlier + [pitch_in(slot_on(500, each(Shift.all)), none)]
  [morning, afternoon, evening] = Shift.all.map(shift => {
    history_after(pitches, slot_on(500, shift), now: slot_on(500).starts())
      .filter(visit => visit.evidence is :recent(_))
  }) else panic("there are three")

  expect morning.size == 299 and afternoon == morning and evening == morning
}

test "a partly judged pitch's pending lines aren't lost" {
  (kept, lost) = (each(0, 3), each(0, 2))
  expect history_after([pitch_in(slot_on(1), 10, kept, lost)], slot_on(50)) == [
    Visit {
      starts: slot_on(1).starts(),
      shift: :morning,
      is_market_day: false,
      evidence: :recent(Counts { sign_ups: 10, kept: u16(kept), lost: u16(lost) }),
    },
  ]
}

test "an empty report is evidence from the end of its shift, and a missing one never is" {
  pitches = [pitch_in(slot_on(1), none), pitch_in(slot_on(2), 0)]
  ends = slot_on(2).ends()
  expect history_after(pitches, slot_on(3), ends).map(visit => visit.evidence)
    == [:nothing, :recent(Counts { sign_ups: 0 })]
  expect history_after(pitches, slot_on(3), ends - 1ms).all(visit => visit.evidence is :nothing)
}

test "a past shift has the market day of its own date" {
  pitches = [3, 4, 5].map(day_number => pitch_in(slot_on(day_number), 5))
  expect history_after(pitches, slot_on(each(8, 9))).map(visit => visit.is_market_day)
    == [false, true, false]
}

test "a history has the earlier shifts in order of time, however they were claimed" {
  slots = [
    slot_on(1, :evening),
    slot_on(1),
    slot_on(1, :afternoon),
    slot_on(2, :evening),
    slot_on(2),
    slot_on(2, :afternoon),
  ]
  visits = history_after(slots.map(slot => pitch_in(slot, none)), slot_on(2, :afternoon))
  expect visits.map(visit => visit.starts) == [1, 2, 0, 4].map(at => slots[at].starts())
  expect visits.map(visit => visit.shift) == [:morning, :afternoon, :evening, :morning]
}

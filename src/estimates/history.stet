// Reads a spot's stored pitches as the visits that its estimates are made from.
import ../calendar { is_market_day, Slot }
import ../state { Pitch, Spot, State }
import ./visits { Counts, Evidence, Visit }

// Places change, so only a spot's latest shifts say what it brings and how many of those last.
// That's over three months of them even at three a day, which leaves time for results to arrive.
// Older ones say only how it wears and recovers.
const remembered_shifts = 300

// Returns a spot's shifts before this slot, oldest first. One that's claimed for earlier today
// counts as wear, even if it hasn't been worked yet.
pub fn history(state: State, spot_id: Str, spot: Spot, slot: Slot, now: Moment) -> List<Visit> {
  // Each visit is a true account of an earlier shift at this spot.
  claim every visit in result {
    any id: Text {
      state.pitches.row(id) is some(pitch)
        and pitch.spot_id == spot_id
        and pitch.slot.starts() < slot.starts()
        and is_account_of(visit, pitch, spot, now)
    }
  }

  claim every at in 1..result.size { result[at - 1].starts <= result[at].starts }

  var visits = List<Visit>()
  latest = state.pitches.all_with_key(it => it.spot, spot_id).reversed()
  for newer_claims, row in latest {
    pitch = row.value()
    starts = pitch.slot.starts()
    if starts >= slot.starts() { continue }

    visits.push(Visit {
      starts,
      shift: pitch.slot.shift,
      is_market_day: is_market_day(spot.market_days, pitch.slot.date),
      evidence: evidence_from(pitch, newer_claims, now),
    })
  }

  visits.reverse()
  visits.sort_by(visit => visit.starts)  // A day's shifts may be claimed in any order.
  visits
}

// `newer_claims` includes those for later shifts, so that the same reports are old for all of
// today's.
fn evidence_from(pitch: Pitch, newer_claims: Int, now: Moment) -> Evidence {
  // Until a shift has ended, its report may be only part of the count.
  if not pitch.is_reported or now < pitch.slot.ends() { return :nothing }
  if newer_claims >= remembered_shifts { return :old(u16(pitch.sign_ups)) }
  :recent(Counts { sign_ups: u16(pitch.sign_ups), kept: u16(pitch.kept), lost: u16(pitch.lost) })
}

// A visit either has no counts, or just those of a shift that's over and reported. So the only
// lines that it calls lost are those that the office has posted as lapsed.
spec fn is_account_of(visit: Visit, pitch: Pitch, spot: Spot, now: Moment) -> Bool {
  visit.starts == pitch.slot.starts()
    and visit.shift == pitch.slot.shift
    and visit.is_market_day == is_market_day(spot.market_days, pitch.slot.date)
    and match visit.evidence {
      :nothing => true
      :old(sign_ups) =>
        pitch.is_reported and now >= pitch.slot.ends() and sign_ups == pitch.sign_ups
      :recent(counts) => pitch.is_reported
        and now >= pitch.slot.ends()
        and counts.sign_ups == pitch.sign_ups
        and counts.kept == pitch.kept
        and counts.lost == pitch.lost
    }
}

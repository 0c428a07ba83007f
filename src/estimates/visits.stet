// The past shifts that an estimate is made from, and the one that it's for.
import ../calendar { Shift }

// A shift at a spot. It wears the spot, whatever its evidence.
pub data Visit { starts: Moment, shift: Shift, is_market_day: Bool, evidence: Evidence }

pub type Evidence =
  | nothing   // It wasn't reported, or isn't over.
  | old(u16)  // Its sign-ups show how the spot wears, but no longer what it brings.
  | recent(Counts)

// The sign-ups that are neither kept nor lost are pending.
pub data Counts { sign_ups: u16, kept: u16 = 0, lost: u16 = 0 }

internal fn Visit.recent_counts(self) -> Counts? {
  if @evidence is :recent(counts) { counts } else { none }
}

internal fn Visit.is_recent_report_from(self, is_market_day: Bool) -> Bool {
  @evidence is :recent(_) and @is_market_day == is_market_day
}

// The shift that an estimate is for.
internal data Occasion { starts: Moment, shift: Shift, is_market_day: Bool }

// Helpers that the tests of the estimates share.
import time { Date }
import ../calendar { Cycle, Shift, Slot }
import ../geography { Position }
import ../pay { Terms }
import ../state { Pitch, Spot }

pub fn slot_on(day_number: Int, shift: Shift = :morning) -> Slot {
  Slot { date: Date.from_day_number(day_number), shift }
}

// Its market meets on days 0, 4, 8 and so on.
pub fn stop() -> Spot {
  Spot {
    name: "Stop",
    area: "ikeja",
    position: Position.at(6.6, 3.35),
    market_days: [Cycle { every_days: 4, from: Date.from_day_number(0) }],
  }
}

// A pitch at the stop. With no `sign_ups`, it hasn't been reported.
pub fn pitch_in(slot: Slot, sign_ups: Int?, kept: Int = 0, lost: Int = 0) -> Pitch {
  Pitch {
    promoter_id: "ada",
    spot_id: "stop",
    position: stop().position,
    slot,
    terms: Terms { commission_per_line: 1, guarantee: 1 },
    is_exploratory: false,
    is_reported: sign_ups is not none,
    sign_ups: sign_ups else 0,
    kept,
    lost,
  }
}

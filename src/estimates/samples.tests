// Helpers that the tests of the estimates share.
import time { Date }
import ../calendar { Cycle, Shift, Slot }
import ../geography { Position }
import ../pay { Terms }
import ../state { Pitch, Spot }
import ./estimate { estimate, Estimate }
import ./priors { Prior, priors_of }
import ./visits { Counts, Visit }

pub fn start_of(day: Int, shift: Shift = :morning) -> Moment {
  Moment.epoch() + 24h * day + 4h * Int(shift)
}

pub fn is_within_a_quarter(shown: F64, truth: F64) -> Bool { (shown - truth).abs() <= truth / 4.0 }

// ## Visits

// A recent visit. With no `sign_ups`, it wasn't reported.
pub fn visit_in(
  shift: Shift,
  day: Int,
  sign_ups: u16?,
  is_market_day: Bool = false,
  kept: u16 = 0,
  lost: u16 = 0,
) -> Visit {
  Visit {
    starts: start_of(day, shift),
    shift,
    is_market_day,
    evidence: if sign_ups is some(count) {
      :recent(Counts { sign_ups: count, kept, lost })
    } else {
      :nothing
    },
  }
}

// The same, in the morning.
pub fn visit(
  day: Int,
  sign_ups: u16?,
  is_market_day: Bool = false,
  kept: u16 = 0,
  lost: u16 = 0,
) -> Visit {
  visit_in(:morning, day, sign_ups, is_market_day, kept, lost)
}

pub fn sign_ups_of(reported: Visit) -> u16 {
  reported.recent_counts()?.sign_ups else panic("that visit has a recent report")
}

// ## Areas

pub const usual = Prior { sign_ups: 10.0, retention: 0.5 }

// The prior for a new spot, in an area whose spots are all of its kind.
pub fn prior_beside(histories: List<List<Visit>>) -> Prior {
  priors_of([List<Visit>()] + histories, List.filled(1 + histories.size, false))[0]
}

// ## Generated histories

pub type Count = u16 where it <= 1_000

pub data Step {
  rest_in_shifts: u8,
  shift: Shift,
  is_market_day: Bool,
  kept: Count,
  lost: Count,
  pending: Count,
}

pub fn visits_of(steps: [Step], has_pending: Bool) -> List<Visit> {
  var starts = Moment.epoch(), visits = List<Visit>()
  for step in steps {
    starts = starts + 4h * (1 + Int(step.rest_in_shifts))
    sign_ups = step.kept + step.lost + (if has_pending { step.pending } else { 0 })
    visits.push(Visit {
      starts,
      shift: step.shift,
      is_market_day: step.is_market_day,
      evidence: :recent(Counts { sign_ups, kept: step.kept, lost: step.lost }),
    })
  }

  visits
}

pub fn estimate_next(visits: List<Visit>, shift: Shift = :morning) -> Estimate {
  estimate(
    visits,
    prior_beside([visits]),
    (visits.last()?.starts else Moment.epoch()) + 4h,
    shift,
    true,
  )
}

// ## One spot, beside a stop that always brings ten

pub const stop_sign_ups = 10

// Sign-ups that are well over the stop's.
pub type Good = Int where 25 <= it <= 500

// Its market, if it has one, meets on the days that `cycle` divides.
pub data LoneSpot { cycle: Int? = none, visits: List<Visit> = [] }

pub fn LoneSpot.has_market(self, day: Int) -> Bool { @cycle is some(days) and day % days == 0 }

pub fn LoneSpot.work(edit self, day: Int, shift: Shift, sign_ups: Int) {
  @visits.push(visit_in(shift, day, u16(sign_ups), @has_market(day)))
}

pub fn LoneSpot.expected_sign_ups(self, day: Int, shift: Shift) -> F64 {
  shown = estimate(@visits, usual, start_of(day, shift), shift, @has_market(day))
  shown.expected_customers / shown.retention
}

pub fn LoneSpot.leads(self, day: Int, shift: Shift) -> Bool {
  @expected_sign_ups(day, shift) > F64(stop_sign_ups)
}

// ## Pitches

pub fn slot_on(day_number: Int, shift: Shift = :morning) -> Slot {
  Slot { date: Date.from_day_number(day_number), shift }
}

// Its market meets on days 0, 4, 8 and so on.
pub fn stop() -> Spot {
  Spot {
    name: "Stop",
    area: "ikeja",
    position: Position.at(6.6, 3.35),
    market_days: [Cycle { every_days: 4, from: Date.from_day_number(0) }],
  }
}

// A pitch at the stop. With no `sign_ups`, it hasn't been reported.
pub fn pitch_in(slot: Slot, sign_ups: Int?, kept: Int = 0, lost: Int = 0) -> Pitch {
  Pitch {
    promoter_id: "ada",
    spot_id: "stop",
    position: stop().position,
    slot,
    terms: Terms { commission_per_line: 1, guarantee: 1 },
    is_exploratory: false,
    is_reported: sign_ups is not none,
    sign_ups: sign_ups else 0,
    kept,
    lost,
  }
}

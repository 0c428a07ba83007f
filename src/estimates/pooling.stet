// Which of a spot's shifts pool their reports.
//
// The shifts in a group share a rate, which each multiplies by its usual busyness. So those that
// look alike pool their reports, and one with no reports leans partly on the spot's other shifts,
// and partly on its area.
import ../calendar { Shift }
import ./markets { DayFactors }
import ./priors { Prior }
import ./visits { Visit }
import ./wear { Tallies }

const groupings: List<List<List<Shift>>> = [
  [[:morning, :afternoon, :evening]],
  [[:morning], [:afternoon, :evening]],
  [[:afternoon], [:morning, :evening]],
  [[:evening], [:morning, :afternoon]],
  [[:morning], [:afternoon], [:evening]],
]

// How much evidence the area's rate counts as, beside a group's own.
const prior_sign_ups = 2.0

// Returns the groups of each grouping.
internal fn groupings_of(visits: [Visit], prior: Prior) -> List<List<Group>> {
  var sign_ups_by_shift = [0; 3]
  for visit in visits {
    if visit.evidence is :recent(counts) { sign_ups_by_shift[Int(visit.shift)] += counts.sign_ups }
  }

  groupings.map(grouping => grouping.map(shifts => Group.of(shifts, sign_ups_by_shift, prior)))
}

// Shifts that share a rate. That has a gamma prior, so it needn't be searched for. These are the
// parts of its posterior that don't depend on wear or market days.
internal data Group {
  shifts: List<Shift>,
  busyness: [F64; 3],
  shape: F64,
  prior_exposure: F64,
  log_scale: F64,
}

fn Group.of(shifts: List<Shift>, sign_ups_by_shift: [Int; 3], prior: Prior) -> Group {
  sign_ups = shifts.sum(shift => sign_ups_by_shift[Int(shift)])
  shape = prior_sign_ups + F64(sign_ups)
  prior_exposure = prior_sign_ups / prior.sign_ups
  log_scale = shape.ln_gamma() - prior_sign_ups.ln_gamma() + prior_sign_ups * prior_exposure.ln()
  Group { shifts, busyness: prior.busyness, shape, prior_exposure, log_scale }
}

// How many fresh, ordinary shifts the group's reports and its prior amount to. Its rate is its
// `shape` over this.
internal fn Group.exposure(self, reports: Tallies, factors: DayFactors) -> F64 {
  var exposure = @prior_exposure
  for shift in @shifts {
    at = Int(shift)
    exposure += @busyness[at] * (
      factors.ordinary * reports.ordinary.exposure[at]
        + factors.market * reports.market.exposure[at]
    )
  }

  exposure
}

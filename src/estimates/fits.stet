// Tries every combination of wear, boost and grouping of shifts, and averages their answers by how
// well each explains a spot's reports.
import ./markets { day_factors_for, DayFactors, SeenOnSeveralDates }
import ./pooling { Group, groupings_of }
import ./priors { Prior }
import ./visits { Occasion, Visit }
import ./wear { Replay, replays_of, Wear }

internal data Forecast {
  expected_sign_ups: F64,
  fresh_sign_ups: F64,  // were the spot fresh and the day an ordinary one
  freshness: F64,
  recovery_days: F64,
  market_boost: F64,
  likeliest_wear: Wear,  // This is the best fit's, and not an average.
}

internal fn average_of_fits(visits: [Visit], prior: Prior, asked: Occasion) -> Forecast {
  fits = all_fits(visits, prior, asked)
  best = fits.max_by(fit => fit.log_likelihood) else panic("there's always a candidate")

  // Each is relative to the best fit, so that they can't all round to zero.
  weights = fits.map(fit => (fit.log_likelihood - best.log_likelihood).exp())
  Forecast {
    expected_sign_ups: average(fits, weights, fit => fit.expected_sign_ups),
    fresh_sign_ups: average(fits, weights, fit => fit.fresh_sign_ups),
    freshness: average(fits, weights, fit => fit.freshness),
    // The candidates double, so a plain average would lean toward the longest.
    recovery_days: average(fits, weights, fit => fit.wear.recovery_days.ln()).exp(),
    market_boost: average(fits, weights, fit => fit.boost),
    likeliest_wear: best.wear,
  }
}

fn average(fits: [Fit], weights: [F64], value: fn(Fit) -> F64) -> F64 {
  var total = 0.0
  for at, fit in fits { total += weights[at] * value(fit) }
  total / weights.sum()
}

// What one combination predicts, and how well it explains the reports.
data Fit {
  log_likelihood: F64,
  fresh_sign_ups: F64,
  expected_sign_ups: F64,
  freshness: F64,
  wear: Wear,
  boost: F64,
}

fn all_fits(visits: [Visit], prior: Prior, asked: Occasion) -> List<Fit> {
  groupings = groupings_of(visits, prior)
  seen = SeenOnSeveralDates.of(visits)
  var fits = List<Fit>()
  for replay in replays_of(visits, asked.starts) {
    for factors in day_factors_for(replay.recent, prior, seen) {
      for groups in groupings { fits.push(Fit.of(replay, factors, groups, asked)) }
    }
  }

  fits
}

// Terms that are the same for every combination are left out of the likelihood.
fn Fit.of(replay: Replay, factors: DayFactors, groups: [Group], asked: Occasion) -> Fit {
  var fresh_sign_ups = 0.0
  var log_likelihood = replay.log_likelihood
    + replay.recent.ordinary.sign_ups.sum() * factors.ordinary.ln()
    + replay.recent.market.sign_ups.sum() * factors.market.ln()
  for group in groups {
    exposure = group.exposure(replay.recent, factors)
    log_likelihood += group.log_scale - group.shape * exposure.ln()
    if group.shifts.has(asked.shift) {
      fresh_sign_ups = factors.ordinary * group.busyness[Int(asked.shift)] * group.shape / exposure
    }
  }

  boost_that_day = if asked.is_market_day { factors.boost() } else { 1.0 }
  Fit {
    log_likelihood,
    fresh_sign_ups,
    expected_sign_ups: fresh_sign_ups * replay.freshness * boost_that_day,
    freshness: replay.freshness,
    wear: replay.wear,
    boost: factors.boost(),
  }
}

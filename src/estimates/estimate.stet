// What a spot is worth, worked out from its past shifts.
//
// A spot has a crowd of people who might sign up. Each shift uses up a share of those who are left,
// and the crowd then grows back. A shift's sign-ups are taken to be a Poisson draw around
//
//     the spot's rate in that shift when fresh × the share that's left × its boost on a market day
//
// We try every combination of wear, recovery time, boost and grouping of shifts from the lists
// below, and average their answers by how well each explains the reports. Sign-ups are known the
// same day, so wear shows weeks before results do. The share of lines that last is estimated
// separately. A spot may also stop behaving as it did, so a slump puts a ceiling on the answer.
import ../calendar { Shift }
import ./markets { DayFactors, day_factors_for, SeenOnSeveralDates, usual_boost }
import ./pooling { Group, groupings_of }
import ./priors { Prior }
import ./retention { kept_in, lost_in, prior_judged_lines, retention_of }
import ./slump
import ./visits { Visit }
import ./wear { Replay, replays_of, Wear }

pub data Estimate {
  expected_customers: F64,  // lasting customers from the shift that was asked about
  worth: F64,               // the same, were the spot fresh and the day an ordinary one
  retention: F64,           // the share of lines that last
  freshness: F64,           // the share of the crowd that's left for that shift
  recovery_days: F64,
  market_boost: F64,
}

// To two places, for showing.
pub fn Estimate.rounded(self) -> Estimate {
  Estimate {
    expected_customers: to_hundredths(@expected_customers),
    worth: to_hundredths(@worth),
    retention: to_hundredths(@retention),
    freshness: to_hundredths(@freshness),
    recovery_days: to_hundredths(@recovery_days),
    market_boost: to_hundredths(@market_boost),
  }
}

fn to_hundredths(value: F64) -> F64 { (value * 100.0).round() / 100.0 }

// Estimates a shift that begins at `starts`, from the visits before it, oldest first.
pub fn estimate(
  visits: [Visit],
  prior: Prior,
  starts: Moment,
  shift: Shift,
  is_market_day: Bool,
) -> Estimate {
  // Retention is the share of judged lines that were kept, leaning on the area's.
  claim identical(
    result.retention,
    (F64(kept_in(visits)) + prior.retention * prior_judged_lines)
      / (F64(kept_in(visits) + lost_in(visits)) + prior_judged_lines),
  )

  candidates = groupings_of(visits, prior)
  seen = SeenOnSeveralDates.of(visits)
  var fits = List<Fit>()
  for replay in replays_of(visits, starts) {
    for factors in day_factors_for(replay.recent, prior, seen) {
      for groups in candidates {
        fits.push(Fit.of(replay, factors, groups, shift, is_market_day))
      }
    }
  }

  best = fits.max_by(fit => fit.log_likelihood) else panic("there's always a candidate")
  weights = weights_of(fits, best)
  var expected_sign_ups = average(fits, weights, fit => fit.expected_sign_ups)
  var fresh_sign_ups = average(fits, weights, fit => fit.fresh_sign_ups)

  found = best.wear.freshness_found(visits, starts)
  if slump.ceiling(reports_from(visits, found, shift, is_market_day), starts) is some(most) {
    expected_sign_ups = min(expected_sign_ups, most)
  }

  if slump.ceiling(reports_from(visits, found, shift, false), starts) is some(most) {
    fresh_sign_ups = min(fresh_sign_ups, most)
  }

  // Other days can't say what a market day brings, so until one is reported it's at least as good
  // as an untried market's.
  freshness = average(fits, weights, fit => fit.freshness)
  if is_market_day and not visits.any(visit => visit.is_recent_report_from(is_market_day)) {
    untried = prior.sign_ups * prior.busyness[Int(shift)] * usual_boost
    expected_sign_ups = max(expected_sign_ups, untried * freshness)
  }

  retention = retention_of(visits, prior)
  Estimate {
    expected_customers: retention * expected_sign_ups,
    worth: retention * fresh_sign_ups,
    retention,
    freshness,
    // The candidates double, so a plain average would lean toward the longest.
    recovery_days: average(fits, weights, fit => fit.wear.recovery_days.ln()).exp(),
    market_boost: average(fits, weights, fit => fit.boost),
  }
}

// The reports from one shift on one kind of day, given the freshness that each visit found.
fn reports_from(
  visits: [Visit],
  found: [F64],
  shift: Shift,
  is_market_day: Bool,
) -> List<slump.Report> {
  var reports = List<slump.Report>()
  for at, visit in visits {
    if visit.shift == shift
        and visit.is_market_day == is_market_day
        and visit.evidence is :recent(counts) {
      reports.push(slump.Report {
        starts: visit.starts,
        sign_ups: F64(counts.sign_ups),
        freshness: found[at],
      })
    }
  }

  reports
}

// What one combination predicts, and how well it explains the reports.
data Fit {
  log_likelihood: F64,
  fresh_sign_ups: F64,
  expected_sign_ups: F64,
  freshness: F64,
  wear: Wear,
  boost: F64,
}

// Terms that are the same for every combination are left out of the likelihood.
fn Fit.of(
  replay: Replay,
  factors: DayFactors,
  groups: [Group],
  asked: Shift,
  is_market_day: Bool,
) -> Fit {
  boost = factors.boost()
  var fresh_sign_ups = 0.0
  var log_likelihood = replay.log_likelihood
    + replay.recent.ordinary.sign_ups.sum() * factors.ordinary.ln()
    + replay.recent.market.sign_ups.sum() * factors.market.ln()
  for group in groups {
    var exposure = group.prior_exposure
    for shift in group.shifts {
      at = Int(shift)
      exposure += group.busyness[at] * (
        factors.ordinary * replay.recent.ordinary.exposure[at]
          + factors.market * replay.recent.market.exposure[at]
      )
    }

    log_likelihood += group.log_scale - group.shape * exposure.ln()
    if group.shifts.has(asked) {
      fresh_sign_ups = factors.ordinary * group.busyness[Int(asked)] * group.shape / exposure
    }
  }

  Fit {
    log_likelihood,
    fresh_sign_ups,
    expected_sign_ups: fresh_sign_ups * replay.freshness
      * (if is_market_day { boost } else { 1.0 }),
    freshness: replay.freshness,
    wear: replay.wear,
    boost,
  }
}

// Each is relative to the best fit, so that they can't all round to zero.
fn weights_of(fits: [Fit], best: Fit) -> List<F64> {
  fits.map(fit => (fit.log_likelihood - best.log_likelihood).exp())
}

fn average(fits: [Fit], weights: [F64], value: fn(Fit) -> F64) -> F64 {
  var total = 0.0
  for at, fit in fits { total += weights[at] * value(fit) }
  total / weights.sum()
}

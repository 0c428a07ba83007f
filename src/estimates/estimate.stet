// What a spot is worth, worked out from its past shifts. A shift's sign-ups are taken to be a
// Poisson draw around
//
//     the spot's rate in that shift × its freshness × its boost on a market day
//
// - The rate comes from the spot's recent reports, and shifts that look alike pool theirs
//   (pooling.stet). With few reports, it leans on the area's averages (priors.stet).
// - Freshness falls with each shift, and comes back with rest (wear.stet). Reports that are too old
//   to say what the spot brings (history.stet) still count toward how it wears.
// - The boost is one from a short list, or the one that the spot's own reports show (markets.stet).
//
// Every combination of those is tried, and their answers are averaged (fits.stet). Two things then
// override that average. A slump puts a ceiling on it (slump.stet), and a market day has a floor
// until one is reported (markets.stet). Last, the share of lines that last turns sign-ups into
// customers (retention.stet).
import ../calendar { Shift }
import ./fits { average_of_fits }
import ./markets { floor_unseen_market_day }
import ./priors { Prior }
import ./retention { kept_in, lost_in, prior_judged_lines, retention_of }
import ./slump { cap_by_slump }
import ./visits { Occasion, Visit }

pub data Estimate {
  expected_customers: F64,  // lasting customers from the shift that was asked about
  worth: F64,               // the same, were the spot fresh and the day an ordinary one
  retention: F64,           // the share of lines that last
  freshness: F64,           // the share of the crowd that's left for that shift
  recovery_days: F64,
  market_boost: F64,
}

// To two places, for showing.
pub fn Estimate.rounded(self) -> Estimate {
  Estimate {
    expected_customers: to_hundredths(@expected_customers),
    worth: to_hundredths(@worth),
    retention: to_hundredths(@retention),
    freshness: to_hundredths(@freshness),
    recovery_days: to_hundredths(@recovery_days),
    market_boost: to_hundredths(@market_boost),
  }
}

fn to_hundredths(value: F64) -> F64 { (value * 100.0).round() / 100.0 }

// Estimates a shift that begins at `starts`, from the visits before it, oldest first.
pub fn estimate(
  visits: [Visit],
  prior: Prior,
  starts: Moment,
  shift: Shift,
  is_market_day: Bool,
) -> Estimate {
  // Retention is the share of judged lines that were kept, leaning on the area's.
  claim identical(
    result.retention,
    (F64(kept_in(visits)) + prior.retention * prior_judged_lines)
      / (F64(kept_in(visits) + lost_in(visits)) + prior_judged_lines),
  )

  asked = Occasion { starts, shift, is_market_day }
  forecast = average_of_fits(visits, prior, asked)

  found = forecast.likeliest_wear.freshness_found(visits, starts)
  if_ordinary = Occasion { ..asked, is_market_day: false }
  fresh_sign_ups = cap_by_slump(forecast.fresh_sign_ups, visits, found, if_ordinary)
  capped = cap_by_slump(forecast.expected_sign_ups, visits, found, asked)
  expected_sign_ups = floor_unseen_market_day(capped, forecast.freshness, visits, prior, asked)

  retention = retention_of(visits, prior)
  Estimate {
    expected_customers: retention * expected_sign_ups,
    worth: retention * fresh_sign_ups,
    retention,
    freshness: forecast.freshness,
    recovery_days: forecast.recovery_days,
    market_boost: forecast.market_boost,
  }
}

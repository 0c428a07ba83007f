// How much busier a spot is on its market days.
import ../calendar
import ./priors { Prior }
import ./visits { Occasion, Visit }
import ./wear { Tallies }

// These are tried at every spot, along with whatever boost its own reports show.
const market_boosts = [1.0, 1.5, 2.0, 3.0, 5.0]

// What a market is expected to have until its own shifts say otherwise.
const usual_boost = market_boosts.sum() / F64(market_boosts.size)

// In an area's averages, a shift on a market day counts as several ordinary ones, since an estimate
// adds the boost back.
internal fn ordinary_shifts_in(visit: Visit) -> F64 {
  if visit.is_market_day { usual_boost } else { 1.0 }
}

// What a spot's rate is multiplied by on each kind of day.
internal data DayFactors { ordinary: F64, market: F64 }

internal fn DayFactors.boost(self) -> F64 { @market / @ordinary }

// Whether each kind of day has reports from more than one date, so that rain can't explain them.
internal data SeenOnSeveralDates { ordinary: Bool, market: Bool }

internal fn SeenOnSeveralDates.of(visits: [Visit]) -> SeenOnSeveralDates {
  SeenOnSeveralDates { ordinary: spans_dates(visits, false), market: spans_dates(visits, true) }
}

fn spans_dates(visits: [Visit], is_market_day: Bool) -> Bool {
  first = visits.first_where(visit => visit.is_recent_report_from(is_market_day)) else return false
  date = calendar.date_at(first.starts)
  visits.any(
    visit => visit.is_recent_report_from(is_market_day) and calendar.date_at(visit.starts) != date
  )
}

// The factors to try at a spot. Its own boost is among them once the quieter kind of day has been
// seen on several dates.
internal fn day_factors_for(
  reports: Tallies,
  prior: Prior,
  seen: SeenOnSeveralDates,
) -> List<DayFactors> {
  var candidates = market_boosts.map(boost => DayFactors { ordinary: 1.0, market: boost })
  if own_boost(reports, prior) is some(boost)
      and (if boost > 1.0 { seen.ordinary } else { seen.market }) {
    // A boost beyond the list's is taken to mean that the other days are empty. Otherwise, a shift
    // with no reports would be expected to bring that many times its area's average.
    market = min(boost, market_boosts[market_boosts.size - 1])
    candidates.push(DayFactors { ordinary: market / boost, market })
  }

  candidates
}

// How many times busier the reported market days were than the others. Each kind of day is given
// one more sign-up, since it may have had none.
fn own_boost(reports: Tallies, prior: Prior) -> F64? {
  var ordinary = 0.0, market = 0.0
  for at, busyness in prior.busyness {
    ordinary += busyness * reports.ordinary.exposure[at]
    market += busyness * reports.market.exposure[at]
  }

  if ordinary == 0.0 or market == 0.0 { return none }
  ((reports.market.sign_ups.sum() + 1.0) / market)
    / ((reports.ordinary.sign_ups.sum() + 1.0) / ordinary)
}

// Other days can't say what a market day brings, so until one is reported, it's expected to bring
// at least what an untried market would at that freshness.
internal fn floor_unseen_market_day(
  sign_ups: F64,
  freshness: F64,
  visits: [Visit],
  prior: Prior,
  asked: Occasion,
) -> F64 {
  if not asked.is_market_day { return sign_ups }
  if visits.any(visit => visit.is_recent_report_from(is_market_day: true)) { return sign_ups }
  untried = prior.sign_ups * prior.busyness[Int(asked.shift)] * usual_boost
  max(sign_ups, untried * freshness)
}

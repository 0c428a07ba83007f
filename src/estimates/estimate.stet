// What a spot is worth, worked out from its past shifts.
//
// A spot has a crowd of people who might sign up. Each shift uses up a share of those who are left,
// and the crowd then grows back. A shift's sign-ups are taken to be a Poisson draw around
//
//     the spot's rate in that shift when fresh × the share that's left × its boost on a market day
//
// We try every combination of wear, recovery time, boost and grouping of shifts from the lists
// below, and average their answers by how well each explains the reports. Sign-ups are known the
// same day, so wear shows weeks before results do. The share of lines that last is estimated
// separately. A spot may also stop behaving as it did, so a slump puts a ceiling on the answer.
import ../calendar { Shift }
import ./pooling { Group, groupings_of }
import ./priors { Prior }
import ./retention { kept_in, lost_in, prior_judged_lines, retention_of }
import ./slump
import ./visits { Visit }

const wear_per_shift = [0.02, 0.1, 0.2, 0.35, 0.5]

// The days of rest that bring back nine tenths of what was used up.
const recovery_days = [2.0, 4.0, 7.0, 14.0, 28.0, 56.0]

// These are tried at every spot, along with whatever boost its own reports show.
const market_boosts = [1.0, 1.5, 2.0, 3.0, 5.0]

// What a market is expected to have until its own shifts say otherwise.
internal const usual_boost = market_boosts.sum() / F64(market_boosts.size)

pub data Estimate {
  expected_customers: F64,  // lasting customers from the shift that was asked about
  worth: F64,               // the same, were the spot fresh and the day an ordinary one
  retention: F64,           // the share of lines that last
  freshness: F64,           // the share of the crowd that's left for that shift
  recovery_days: F64,
  market_boost: F64,
}

// To two places, for showing.
pub fn Estimate.rounded(self) -> Estimate {
  Estimate {
    expected_customers: to_hundredths(@expected_customers),
    worth: to_hundredths(@worth),
    retention: to_hundredths(@retention),
    freshness: to_hundredths(@freshness),
    recovery_days: to_hundredths(@recovery_days),
    market_boost: to_hundredths(@market_boost),
  }
}

fn to_hundredths(value: F64) -> F64 { (value * 100.0).round() / 100.0 }

// Estimates a shift that begins at `starts`, from the visits before it, oldest first.
pub fn estimate(
  visits: [Visit],
  prior: Prior,
  starts: Moment,
  shift: Shift,
  is_market_day: Bool,
) -> Estimate {
  // Retention is the share of judged lines that were kept, leaning on the area's.
  claim identical(
    result.retention,
    (F64(kept_in(visits)) + prior.retention * prior_judged_lines)
      / (F64(kept_in(visits) + lost_in(visits)) + prior_judged_lines),
  )

  candidates = groupings_of(visits, prior)
  settled = Settled.of(visits)
  var fits = List<Fit>()
  for days in recovery_days {
    unrecovered = unrecovered_after(visits, days, starts)
    for wear in wear_per_shift {
      replayed = Replay.of(visits, wear, unrecovered)
      for rhythm in replayed.rhythms(prior, settled) {
        for groups in candidates {
          fits.push(replayed.fit(groups, days, rhythm, shift, is_market_day))
        }
      }
    }
  }

  best = fits.max_by(fit => fit.log_likelihood) else panic("there's always a candidate")
  weights = weights_of(fits, best)
  var expected_sign_ups = average(fits, weights, fit => fit.expected_sign_ups)
  var fresh_sign_ups = average(fits, weights, fit => fit.fresh_sign_ups)

  found = freshness_through(unrecovered_after(visits, best.recovery_days, starts), best.wear)
  if slump.ceiling(reports_from(visits, found, shift, is_market_day), starts) is some(most) {
    expected_sign_ups = min(expected_sign_ups, most)
  }

  if slump.ceiling(reports_from(visits, found, shift, false), starts) is some(most) {
    fresh_sign_ups = min(fresh_sign_ups, most)
  }

  // Other days can't say what a market day brings, so until one is reported it's at least as good
  // as an untried market's.
  freshness = average(fits, weights, fit => fit.freshness)
  if is_market_day and not visits.any(visit => visit.is_recent_report_from(is_market_day)) {
    untried = prior.sign_ups * prior.busyness[Int(shift)] * usual_boost
    expected_sign_ups = max(expected_sign_ups, untried * freshness)
  }

  retention = retention_of(visits, prior)
  Estimate {
    expected_customers: retention * expected_sign_ups,
    worth: retention * fresh_sign_ups,
    retention,
    freshness,
    // The candidates double, so a plain average would lean toward the longest.
    recovery_days: average(fits, weights, fit => fit.recovery_days.ln()).exp(),
    market_boost: average(fits, weights, fit => fit.boost),
  }
}

// The reports from one shift on one kind of day, given the freshness that each visit found.
fn reports_from(
  visits: [Visit],
  found: [F64],
  shift: Shift,
  is_market_day: Bool,
) -> List<slump.Report> {
  var reports = List<slump.Report>()
  for at, visit in visits {
    if visit.shift == shift
        and visit.is_market_day == is_market_day
        and visit.evidence is :recent(counts) {
      reports.push(slump.Report {
        starts: visit.starts,
        sign_ups: F64(counts.sign_ups),
        freshness: found[at],
      })
    }
  }

  reports
}

// Reports from one kind of day, by shift. An exposure is the sum of the freshness that they found.
data Tally { sign_ups: [F64; 3] = [0.0; 3], exposure: [F64; 3] = [0.0; 3] }

data Tallies { ordinary: Tally = Tally {}, market: Tally = Tally {} }

fn Tallies.add(edit self, visit: Visit, sign_ups: u16, freshness: F64) {
  edit tally = if visit.is_market_day { @market } else { @ordinary }
  tally.sign_ups[Int(visit.shift)] += F64(sign_ups)
  tally.exposure[Int(visit.shift)] += freshness
}

// A spot's history under one guess at its wear and recovery time.
type Replay {
  wear: F64,
  freshness: F64,
  recent: Tallies,
  log_likelihood: F64,  // the part that depends on nothing but that guess
}

// For each visit, the share of what's been used up that's still missing after the rest that
// follows.
fn unrecovered_after(visits: [Visit], days: F64, until: Moment) -> List<F64> {
  recovery_per_second = F64(10).ln() / (days * 86_400.0)
  List.filled_by(visits.size, at => {
    rest = (visits.get(at + 1)?.starts else until) - visits[at].starts
    (-rest.float_seconds() * recovery_per_second).exp()
  })
}

// The share of the crowd that each visit found, and then the share that's left after the last one's
// rest.
fn freshness_through(unrecovered: [F64], wear: F64) -> List<F64> {
  var found = List.filled(unrecovered.size + 1, 1.0), freshness = 1.0
  for at, missing in unrecovered {
    freshness = 1.0 - missing + missing * (1.0 - wear) * freshness
    found[at + 1] = freshness
  }

  found
}

// Under steady work, a large crowd that's worn out brings just what a small, fresh one does. Only
// the reports from when it was rested tell them apart, so old ones count toward this guess for
// good.
fn Replay.of(visits: [Visit], wear: F64, unrecovered: [F64]) -> Replay {
  found = freshness_through(unrecovered, wear)
  logs = found.map(share => share.ln())  // These are quicker in a loop of their own.
  var recent = Tallies {}, older = Tallies {}, log_likelihood = 0.0
  for at, visit in visits {
    match visit.evidence {
      :nothing => {}
      :old(sign_ups) => {
        older.add(visit, sign_ups, found[at])
        log_likelihood += F64(sign_ups) * logs[at]
      }
      :recent(counts) => {
        recent.add(visit, counts.sign_ups, found[at])
        log_likelihood += F64(counts.sign_ups) * logs[at]
      }
    }
  }

  log_likelihood += recent.ordinary.support_from(older.ordinary)
    + recent.market.support_from(older.market)
  Replay { wear, freshness: found[visits.size], recent, log_likelihood }
}

// What old reports add to the log-likelihood, with each shift at whatever rate suits it best. That
// rate is then forgotten, so they favor a wear and a recovery time, but no worth.
fn Tally.support_from(self, older: Tally) -> F64 {
  var support = 0.0
  for at in 0..3 {
    support += at_best_rate(@sign_ups[at] + older.sign_ups[at], @exposure[at] + older.exposure[at])
      - at_best_rate(@sign_ups[at], @exposure[at])
  }

  support
}

fn at_best_rate(sign_ups: F64, exposure: F64) -> F64 {
  if sign_ups > 0.0 { -sign_ups * exposure.ln() } else { 0.0 }
}

// What a spot's rate is multiplied by on each kind of day.
data Rhythm { ordinary: F64, market: F64 }

// Whether each kind of day has reports from more than one date, so that rain can't explain them.
data Settled { ordinary: Bool, market: Bool }

fn Settled.of(visits: [Visit]) -> Settled {
  Settled { ordinary: spans_dates(visits, false), market: spans_dates(visits, true) }
}

fn spans_dates(visits: [Visit], is_market_day: Bool) -> Bool {
  first = visits.first_where(visit => visit.is_recent_report_from(is_market_day)) else return false
  date = calendar.date_at(first.starts)
  visits.any(
    visit => visit.is_recent_report_from(is_market_day) and calendar.date_at(visit.starts) != date
  )
}

fn Replay.rhythms(self, prior: Prior, settled: Settled) -> List<Rhythm> {
  var rhythms = market_boosts.map(boost => Rhythm { ordinary: 1.0, market: boost })
  if @own_boost(prior) is some(boost)
      and (if boost > 1.0 { settled.ordinary } else { settled.market }) {
    // A boost beyond the list's is taken to mean that the other days are empty. Otherwise, a shift
    // with no reports would be expected to bring that many times its area's average.
    market = min(boost, market_boosts[market_boosts.size - 1])
    rhythms.push(Rhythm { ordinary: market / boost, market })
  }

  rhythms
}

// How many times busier the reported market days were than the others. Each kind of day is given
// one more sign-up, since it may have had none.
fn Replay.own_boost(self, prior: Prior) -> F64? {
  var ordinary = 0.0, market = 0.0
  for at, busyness in prior.busyness {
    ordinary += busyness * @recent.ordinary.exposure[at]
    market += busyness * @recent.market.exposure[at]
  }

  if ordinary == 0.0 or market == 0.0 { return none }
  ((@recent.market.sign_ups.sum() + 1.0) / market)
    / ((@recent.ordinary.sign_ups.sum() + 1.0) / ordinary)
}

// What one combination predicts, and how well it explains the reports.
data Fit {
  log_likelihood: F64,
  fresh_sign_ups: F64,
  expected_sign_ups: F64,
  freshness: F64,
  wear: F64,
  recovery_days: F64,
  boost: F64,
}

// Terms that are the same for every combination are left out of the likelihood.
fn Replay.fit(
  self,
  groups: [Group],
  days: F64,
  rhythm: Rhythm,
  asked: Shift,
  is_market_day: Bool,
) -> Fit {
  boost = rhythm.market / rhythm.ordinary
  var fresh_sign_ups = 0.0
  var log_likelihood = @log_likelihood
    + @recent.ordinary.sign_ups.sum() * rhythm.ordinary.ln()
    + @recent.market.sign_ups.sum() * rhythm.market.ln()
  for group in groups {
    var exposure = group.prior_exposure
    for shift in group.shifts {
      at = Int(shift)
      exposure += group.busyness[at] * (
        rhythm.ordinary * @recent.ordinary.exposure[at]
          + rhythm.market * @recent.market.exposure[at]
      )
    }

    log_likelihood += group.log_scale - group.shape * exposure.ln()
    if group.shifts.has(asked) {
      fresh_sign_ups = rhythm.ordinary * group.busyness[Int(asked)] * group.shape / exposure
    }
  }

  Fit {
    log_likelihood,
    fresh_sign_ups,
    expected_sign_ups: fresh_sign_ups * @freshness * (if is_market_day { boost } else { 1.0 }),
    freshness: @freshness,
    wear: @wear,
    recovery_days: days,
    boost,
  }
}

// Each is relative to the best fit, so that they can't all round to zero.
fn weights_of(fits: [Fit], best: Fit) -> List<F64> {
  fits.map(fit => (fit.log_likelihood - best.log_likelihood).exp())
}

fn average(fits: [Fit], weights: [F64], value: fn(Fit) -> F64) -> F64 {
  var total = 0.0
  for at, fit in fits { total += weights[at] * value(fit) }
  total / weights.sum()
}

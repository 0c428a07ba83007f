// What a spot is worth, worked out from its past shifts.
//
// A spot has a crowd of people who might sign up. Each shift uses up a share of those who are left,
// and the crowd then grows back. A shift's sign-ups are taken to be a Poisson draw around
//
//     the spot's rate in that shift when fresh × the share that's left × its boost on a market day
//
// We try every combination of wear, recovery time, boost and grouping of shifts from the lists
// below, and average their answers by how well each explains the reports. Sign-ups are known the
// same day, so wear shows weeks before results do. The share of lines that last is estimated
// separately. A spot may also stop behaving as it did, so a slump puts a ceiling on the answer.
import ../calendar { Shift }
import ./slump
import ./visits { Visit }

const wear_per_shift = [0.02, 0.1, 0.2, 0.35, 0.5]

// The days of rest that bring back nine tenths of what was used up.
const recovery_days = [2.0, 4.0, 7.0, 14.0, 28.0, 56.0]

// These are tried at every spot, along with whatever boost its own reports show.
const market_boosts = [1.0, 1.5, 2.0, 3.0, 5.0]

// The shifts in a group share a rate, which each multiplies by its usual busyness. So those that
// look alike pool their reports, and one with no reports leans partly on the spot's other shifts,
// and partly on its area.
const groupings: List<List<List<Shift>>> = [
  [[:morning, :afternoon, :evening]],
  [[:morning], [:afternoon, :evening]],
  [[:afternoon], [:morning, :evening]],
  [[:evening], [:morning, :afternoon]],
  [[:morning], [:afternoon], [:evening]],
]

// What a market is expected to have until its own shifts say otherwise.
const usual_boost = market_boosts.sum() / F64(market_boosts.size)

// How much evidence the area's averages count as, beside a spot's own.
const prior_sign_ups = 2.0
const prior_judged_lines = 10.0

// A shift on a market day counts as several ordinary ones, since an estimate adds the boost back.
fn ordinary_shifts_in(visit: Visit) -> F64 {
  if visit.is_market_day { usual_boost } else { 1.0 }
}

// What to expect of a spot that has no history, on an ordinary day. `busyness` multiplies
// `sign_ups` in each shift.
pub data Prior { sign_ups: F64, retention: F64, busyness: [F64; 3] = [1.0; 3] }

// Returns a prior for each of an area's spots. Those that have market days tend to be busy at other
// hours than those that don't, so each kind has its own busyness.
pub fn priors_of(histories: [List<Visit>], are_markets: [Bool]) -> List<Prior> {
  require are_markets.size == histories.size

  at_markets = usual_busyness(histories, at => are_markets[at])
  elsewhere = usual_busyness(histories, at => not are_markets[at])
  patterns = are_markets.map(is_market => if is_market { at_markets } else { elsewhere })
  area = Prior.of(histories, patterns)
  patterns.map(busyness => Prior { ..area, busyness })
}

// Each shift begins as if it had brought this many, and so had the day's average shift.
const even_sign_ups = 10.0

// This much of a day is always taken to be even. So even if a shift is dead at a thousand spots, a
// few reports can show that it's busy at one.
const even_share = 0.2

// A spot's shifts are compared only with each other, and each spot counts once however often it's
// worked. Otherwise a shift would look busy just because it's the one that a good spot is worked
// in.
fn usual_busyness(histories: [List<Visit>], is_included: fn(Int) -> Bool) -> [F64; 3] {
  var brought = [even_sign_ups; 3], if_alike = [even_sign_ups; 3]
  for at, visits in histories {
    if not is_included(at) { continue }
    averages = shift_averages(visits)
    if averages.size < 2 { continue }
    for (shift, sign_ups) in averages {
      brought[Int(shift)] += sign_ups
      if_alike[Int(shift)] += averages.sum(((_, other)) => other) / F64(averages.size)
    }
  }

  var busyness = [even_share; 3]
  for shift in 0..3 {
    busyness[shift] += (1.0 - even_share) * brought[shift] / if_alike[shift]
  }

  busyness
}

// A spot's sign-ups on an ordinary day, in each shift that has reports.
fn shift_averages(visits: [Visit]) -> List<(Shift, F64)> {
  var sign_ups = [0.0; 3], shifts = [0.0; 3]
  for visit in visits {
    if visit.evidence is :recent(counts) {
      sign_ups[Int(visit.shift)] += F64(counts.sign_ups)
      shifts[Int(visit.shift)] += ordinary_shifts_in(visit)
    }
  }

  Shift.all
    .filter(shift => shifts[Int(shift)] > 0.0)
    .map(shift => (shift, sign_ups[Int(shift)] / shifts[Int(shift)]))
}

// Returns an area's averages, which begin at ten sign-ups a shift, half of which last. Each spot's
// busyness is taken out, since an estimate adds that back too.
fn Prior.of(histories: [List<Visit>], busyness: [[F64; 3]]) -> Prior {
  // Retention is the share of judged lines that were kept.
  spec all_kept = 1 + histories.sum(visits => kept_in(visits))
  spec all_lost = 1 + histories.sum(visits => lost_in(visits))
  claim identical(result.retention, F64(all_kept) / F64(all_kept + all_lost))

  var shifts = 1.0, sign_ups = 10, kept = 1, lost = 1
  for done, visits in histories {
    // Both counts are the starting line plus those of the spots so far.
    invariant kept == 1 + histories[..done].sum(past => kept_in(past))
    invariant lost == 1 + histories[..done].sum(past => lost_in(past))

    for at, visit in visits {
      invariant kept == 1 + histories[..done].sum(past => kept_in(past)) + kept_in(visits[..at])
      invariant lost == 1 + histories[..done].sum(past => lost_in(past)) + lost_in(visits[..at])

      if visit.evidence is :recent(counts) {
        shifts += ordinary_shifts_in(visit) * busyness[done][Int(visit.shift)]
        sign_ups += counts.sign_ups
        kept += counts.kept
        lost += counts.lost
      }
    }
  }

  Prior { sign_ups: F64(sign_ups) / shifts, retention: F64(kept) / F64(kept + lost) }
}

pub data Estimate {
  expected_customers: F64,  // lasting customers from the shift that was asked about
  worth: F64,               // the same, were the spot fresh and the day an ordinary one
  retention: F64,           // the share of lines that last
  freshness: F64,           // the share of the crowd that's left for that shift
  recovery_days: F64,
  market_boost: F64,
}

// To two places, for showing.
pub fn Estimate.rounded(self) -> Estimate {
  Estimate {
    expected_customers: to_hundredths(@expected_customers),
    worth: to_hundredths(@worth),
    retention: to_hundredths(@retention),
    freshness: to_hundredths(@freshness),
    recovery_days: to_hundredths(@recovery_days),
    market_boost: to_hundredths(@market_boost),
  }
}

fn to_hundredths(value: F64) -> F64 { (value * 100.0).round() / 100.0 }

// Estimates a shift that begins at `starts`, from the visits before it, oldest first.
pub fn estimate(
  visits: [Visit],
  prior: Prior,
  starts: Moment,
  shift: Shift,
  is_market_day: Bool,
) -> Estimate {
  // Retention is the share of judged lines that were kept, leaning on the area's.
  claim identical(
    result.retention,
    (F64(kept_in(visits)) + prior.retention * prior_judged_lines)
      / (F64(kept_in(visits) + lost_in(visits)) + prior_judged_lines),
  )

  candidates = groupings.map(grouping => grouping.map(shifts => Group.of(shifts, visits, prior)))
  settled = Settled.of(visits)
  var fits = List<Fit>()
  for days in recovery_days {
    unrecovered = unrecovered_after(visits, days, starts)
    for wear in wear_per_shift {
      replayed = Replay.of(visits, wear, unrecovered)
      for rhythm in replayed.rhythms(prior, settled) {
        for groups in candidates {
          fits.push(replayed.fit(groups, days, rhythm, shift, is_market_day))
        }
      }
    }
  }

  best = fits.max_by(fit => fit.log_likelihood) else panic("there's always a candidate")
  weights = weights_of(fits, best)
  var expected_sign_ups = average(fits, weights, fit => fit.expected_sign_ups)
  var fresh_sign_ups = average(fits, weights, fit => fit.fresh_sign_ups)

  found = freshness_through(unrecovered_after(visits, best.recovery_days, starts), best.wear)
  if slump.ceiling(reports_from(visits, found, shift, is_market_day), starts) is some(most) {
    expected_sign_ups = min(expected_sign_ups, most)
  }

  if slump.ceiling(reports_from(visits, found, shift, false), starts) is some(most) {
    fresh_sign_ups = min(fresh_sign_ups, most)
  }

  // Other days can't say what a market day brings, so until one is reported it's at least as good
  // as an untried market's.
  freshness = average(fits, weights, fit => fit.freshness)
  if is_market_day and not visits.any(visit => visit.is_recent_report_from(is_market_day)) {
    untried = prior.sign_ups * prior.busyness[Int(shift)] * usual_boost
    expected_sign_ups = max(expected_sign_ups, untried * freshness)
  }

  retention = retention_of(visits, prior)
  Estimate {
    expected_customers: retention * expected_sign_ups,
    worth: retention * fresh_sign_ups,
    retention,
    freshness,
    // The candidates double, so a plain average would lean toward the longest.
    recovery_days: average(fits, weights, fit => fit.recovery_days.ln()).exp(),
    market_boost: average(fits, weights, fit => fit.boost),
  }
}

// The reports from one shift on one kind of day, given the freshness that each visit found.
fn reports_from(
  visits: [Visit],
  found: [F64],
  shift: Shift,
  is_market_day: Bool,
) -> List<slump.Report> {
  var reports = List<slump.Report>()
  for at, visit in visits {
    if visit.shift == shift
        and visit.is_market_day == is_market_day
        and visit.evidence is :recent(counts) {
      reports.push(slump.Report {
        starts: visit.starts,
        sign_ups: F64(counts.sign_ups),
        freshness: found[at],
      })
    }
  }

  reports
}

// Only lines that have a verdict count, so a pending one is neither kept nor lost.
fn retention_of(visits: [Visit], prior: Prior) -> F64 {
  kept = visits.sum(visit => Int(visit.recent_counts()?.kept else 0))
  lost = visits.sum(visit => Int(visit.recent_counts()?.lost else 0))
  (F64(kept) + prior.retention * prior_judged_lines) / (F64(kept + lost) + prior_judged_lines)
}

// Reports from one kind of day, by shift. An exposure is the sum of the freshness that they found.
data Tally { sign_ups: [F64; 3] = [0.0; 3], exposure: [F64; 3] = [0.0; 3] }

data Tallies { ordinary: Tally = Tally {}, market: Tally = Tally {} }

fn Tallies.add(edit self, visit: Visit, sign_ups: u16, freshness: F64) {
  edit tally = if visit.is_market_day { @market } else { @ordinary }
  tally.sign_ups[Int(visit.shift)] += F64(sign_ups)
  tally.exposure[Int(visit.shift)] += freshness
}

// A spot's history under one guess at its wear and recovery time.
type Replay {
  wear: F64,
  freshness: F64,
  recent: Tallies,
  log_likelihood: F64,  // the part that depends on nothing but that guess
}

// For each visit, the share of what's been used up that's still missing after the rest that
// follows.
fn unrecovered_after(visits: [Visit], days: F64, until: Moment) -> List<F64> {
  recovery_per_second = F64(10).ln() / (days * 86_400.0)
  List.filled_by(visits.size, at => {
    rest = (visits.get(at + 1)?.starts else until) - visits[at].starts
    (-rest.float_seconds() * recovery_per_second).exp()
  })
}

// The share of the crowd that each visit found, and then the share that's left after the last one's
// rest.
fn freshness_through(unrecovered: [F64], wear: F64) -> List<F64> {
  var found = List.filled(unrecovered.size + 1, 1.0), freshness = 1.0
  for at, missing in unrecovered {
    freshness = 1.0 - missing + missing * (1.0 - wear) * freshness
    found[at + 1] = freshness
  }

  found
}

// Under steady work, a large crowd that's worn out brings just what a small, fresh one does. Only
// the reports from when it was rested tell them apart, so old ones count toward this guess for
// good.
fn Replay.of(visits: [Visit], wear: F64, unrecovered: [F64]) -> Replay {
  found = freshness_through(unrecovered, wear)
  logs = found.map(share => share.ln())  // These are quicker in a loop of their own.
  var recent = Tallies {}, older = Tallies {}, log_likelihood = 0.0
  for at, visit in visits {
    match visit.evidence {
      :nothing => {}
      :old(sign_ups) => {
        older.add(visit, sign_ups, found[at])
        log_likelihood += F64(sign_ups) * logs[at]
      }
      :recent(counts) => {
        recent.add(visit, counts.sign_ups, found[at])
        log_likelihood += F64(counts.sign_ups) * logs[at]
      }
    }
  }

  log_likelihood += recent.ordinary.support_from(older.ordinary)
    + recent.market.support_from(older.market)
  Replay { wear, freshness: found[visits.size], recent, log_likelihood }
}

// What old reports add to the log-likelihood, with each shift at whatever rate suits it best. That
// rate is then forgotten, so they favor a wear and a recovery time, but no worth.
fn Tally.support_from(self, older: Tally) -> F64 {
  var support = 0.0
  for at in 0..3 {
    support += at_best_rate(@sign_ups[at] + older.sign_ups[at], @exposure[at] + older.exposure[at])
      - at_best_rate(@sign_ups[at], @exposure[at])
  }

  support
}

fn at_best_rate(sign_ups: F64, exposure: F64) -> F64 {
  if sign_ups > 0.0 { -sign_ups * exposure.ln() } else { 0.0 }
}

// What a spot's rate is multiplied by on each kind of day.
data Rhythm { ordinary: F64, market: F64 }

// Whether each kind of day has reports from more than one date, so that rain can't explain them.
data Settled { ordinary: Bool, market: Bool }

fn Settled.of(visits: [Visit]) -> Settled {
  Settled { ordinary: spans_dates(visits, false), market: spans_dates(visits, true) }
}

fn spans_dates(visits: [Visit], is_market_day: Bool) -> Bool {
  first = visits.first_where(visit => visit.is_recent_report_from(is_market_day)) else return false
  date = calendar.date_at(first.starts)
  visits.any(
    visit => visit.is_recent_report_from(is_market_day) and calendar.date_at(visit.starts) != date
  )
}

fn Replay.rhythms(self, prior: Prior, settled: Settled) -> List<Rhythm> {
  var rhythms = market_boosts.map(boost => Rhythm { ordinary: 1.0, market: boost })
  if @own_boost(prior) is some(boost)
      and (if boost > 1.0 { settled.ordinary } else { settled.market }) {
    // A boost beyond the list's is taken to mean that the other days are empty. Otherwise, a shift
    // with no reports would be expected to bring that many times its area's average.
    market = min(boost, market_boosts[market_boosts.size - 1])
    rhythms.push(Rhythm { ordinary: market / boost, market })
  }

  rhythms
}

// How many times busier the reported market days were than the others. Each kind of day is given
// one more sign-up, since it may have had none.
fn Replay.own_boost(self, prior: Prior) -> F64? {
  var ordinary = 0.0, market = 0.0
  for at, busyness in prior.busyness {
    ordinary += busyness * @recent.ordinary.exposure[at]
    market += busyness * @recent.market.exposure[at]
  }

  if ordinary == 0.0 or market == 0.0 { return none }
  ((@recent.market.sign_ups.sum() + 1.0) / market)
    / ((@recent.ordinary.sign_ups.sum() + 1.0) / ordinary)
}

// Shifts that share a rate. That has a gamma prior, so it needn't be searched for. These are the
// parts of its posterior that don't depend on wear or market days.
data Group {
  shifts: List<Shift>,
  busyness: [F64; 3],
  shape: F64,
  prior_exposure: F64,
  log_scale: F64,
}

fn Group.of(shifts: List<Shift>, visits: [Visit], prior: Prior) -> Group {
  sign_ups = visits.sum(visit => if shifts.has(visit.shift) {
    Int(visit.recent_counts()?.sign_ups else 0)
  } else {
    0
  })

  shape = prior_sign_ups + F64(sign_ups)
  prior_exposure = prior_sign_ups / prior.sign_ups
  log_scale = shape.ln_gamma() - prior_sign_ups.ln_gamma() + prior_sign_ups * prior_exposure.ln()
  Group { shifts, busyness: prior.busyness, shape, prior_exposure, log_scale }
}

// What one combination predicts, and how well it explains the reports.
data Fit {
  log_likelihood: F64,
  fresh_sign_ups: F64,
  expected_sign_ups: F64,
  freshness: F64,
  wear: F64,
  recovery_days: F64,
  boost: F64,
}

// Terms that are the same for every combination are left out of the likelihood.
fn Replay.fit(
  self,
  groups: [Group],
  days: F64,
  rhythm: Rhythm,
  asked: Shift,
  is_market_day: Bool,
) -> Fit {
  boost = rhythm.market / rhythm.ordinary
  var fresh_sign_ups = 0.0
  var log_likelihood = @log_likelihood
    + @recent.ordinary.sign_ups.sum() * rhythm.ordinary.ln()
    + @recent.market.sign_ups.sum() * rhythm.market.ln()
  for group in groups {
    var exposure = group.prior_exposure
    for shift in group.shifts {
      at = Int(shift)
      exposure += group.busyness[at] * (
        rhythm.ordinary * @recent.ordinary.exposure[at]
          + rhythm.market * @recent.market.exposure[at]
      )
    }

    log_likelihood += group.log_scale - group.shape * exposure.ln()
    if group.shifts.has(asked) {
      fresh_sign_ups = rhythm.ordinary * group.busyness[Int(asked)] * group.shape / exposure
    }
  }

  Fit {
    log_likelihood,
    fresh_sign_ups,
    expected_sign_ups: fresh_sign_ups * @freshness * (if is_market_day { boost } else { 1.0 }),
    freshness: @freshness,
    wear: @wear,
    recovery_days: days,
    boost,
  }
}

// Each is relative to the best fit, so that they can't all round to zero.
fn weights_of(fits: [Fit], best: Fit) -> List<F64> {
  fits.map(fit => (fit.log_likelihood - best.log_likelihood).exp())
}

fn average(fits: [Fit], weights: [F64], value: fn(Fit) -> F64) -> F64 {
  var total = 0.0
  for at, fit in fits { total += weights[at] * value(fit) }
  total / weights.sum()
}

// ## A sign-up that has no verdict never counts as lost

spec fn kept_by(visit: Visit) -> u16 {
  if visit.evidence is :recent(counts) { counts.kept } else { 0 }
}

spec fn lost_by(visit: Visit) -> u16 {
  if visit.evidence is :recent(counts) { counts.lost } else { 0 }
}

spec fn kept_in(visits: [Visit]) -> Int { visits.sum(visit => Int(kept_by(visit))) }
spec fn lost_in(visits: [Visit]) -> Int { visits.sum(visit => Int(lost_by(visit))) }

spec fn have_same_verdicts(a: [Visit], b: [Visit]) -> Bool {
  a.size == b.size and every at in 0..a.size {
    kept_by(a[at]) == kept_by(b[at]) and lost_by(a[at]) == lost_by(b[at])
  }
}

// However many lines are pending, and whichever shift is asked about, a spot's retention is the
// same.
pub proof fn retention_ignores_pending(
  a: [Visit],
  b: [Visit],
  prior: Prior,
  starts: Moment,
  shift: Shift,
  other_shift: Shift,
  is_market_day: Bool,
) {
  require have_same_verdicts(a, b)
  claim if estimate(a, prior, starts, shift, is_market_day) returns one {
    if estimate(b, prior, starts, other_shift, is_market_day) returns other {
      identical(one.retention, other.retention)
    }
  }
}

// So is its area's.
pub proof fn prior_ignores_pending(a: [List<Visit>], b: [List<Visit>], are_markets: [Bool]) {
  require a.size == b.size == are_markets.size,
    every at in 0..a.size { have_same_verdicts(a[at], b[at]) }
  claim every at in 0..a.size {
    identical(priors_of(a, are_markets)[at].retention, priors_of(b, are_markets)[at].retention)
  }
}

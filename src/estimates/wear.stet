// How a spot wears with work, and recovers with rest.
//
// A spot has a crowd of people who might sign up. Each shift uses up a share of those who are left,
// and the crowd then grows back. The share of it that's there is the spot's freshness.
import ./visits { Visit }

const shares_per_shift = [0.02, 0.1, 0.2, 0.35, 0.5]

// The days of rest that bring back nine tenths of what was used up.
const recovery_times = [2.0, 4.0, 7.0, 14.0, 28.0, 56.0]

// One guess at a spot's wear and recovery time.
internal data Wear { per_shift: F64, recovery_days: F64 }

// The freshness that each visit found, and then the freshness at `until`.
internal fn Wear.freshness_found(self, visits: [Visit], until: Moment) -> List<F64> {
  freshness_through(unrecovered_after(visits, @recovery_days, until), @per_shift)
}

// For each visit, the share of what's been used up that's still missing after the rest that
// follows.
fn unrecovered_after(visits: [Visit], days: F64, until: Moment) -> List<F64> {
  recovery_per_second = F64(10).ln() / (days * 86_400.0)
  List.filled_by(visits.size, at => {
    rest = (visits.get(at + 1)?.starts else until) - visits[at].starts
    (-rest.float_seconds() * recovery_per_second).exp()
  })
}

fn freshness_through(unrecovered: [F64], per_shift: F64) -> List<F64> {
  var found = List.filled(unrecovered.size + 1, 1.0), freshness = 1.0
  for at, missing in unrecovered {
    freshness = 1.0 - missing + missing * (1.0 - per_shift) * freshness
    found[at + 1] = freshness
  }

  found
}

// Reports from one kind of day, by shift. An exposure is the sum of the freshness that they found.
internal data Tally { sign_ups: [F64; 3] = [0.0; 3], exposure: [F64; 3] = [0.0; 3] }

internal data Tallies { ordinary: Tally = Tally {}, market: Tally = Tally {} }

fn Tallies.add(edit self, visit: Visit, sign_ups: u16, freshness: F64) {
  edit tally = if visit.is_market_day { @market } else { @ordinary }
  tally.sign_ups[Int(visit.shift)] += F64(sign_ups)
  tally.exposure[Int(visit.shift)] += freshness
}

// A spot's history under one guess at its wear.
internal data Replay {
  wear: Wear,
  freshness: F64,  // at the end
  recent: Tallies,
  log_likelihood: F64,  // the part that depends on nothing but that guess
}

// Replays a spot's history up to `until`, once for each guess.
internal fn replays_of(visits: [Visit], until: Moment) -> List<Replay> {
  var replays = List<Replay>()
  for recovery_days in recovery_times {
    unrecovered = unrecovered_after(visits, recovery_days, until)
    for per_shift in shares_per_shift {
      found = freshness_through(unrecovered, per_shift)
      replays.push(Replay.of(visits, Wear { per_shift, recovery_days }, found))
    }
  }

  replays
}

// Under steady work, a large crowd that's worn out brings just what a small, fresh one does. Only
// the reports from when it was rested tell them apart, so old ones count toward this guess for
// good.
fn Replay.of(visits: [Visit], wear: Wear, found: [F64]) -> Replay {
  require found.size == visits.size + 1

  logs = found.map(share => share.ln())  // These are quicker in a loop of their own.
  var recent = Tallies {}, older = Tallies {}, log_likelihood = 0.0
  for at, visit in visits {
    match visit.evidence {
      :nothing => {}
      :old(sign_ups) => {
        older.add(visit, sign_ups, found[at])
        log_likelihood += F64(sign_ups) * logs[at]
      }
      :recent(counts) => {
        recent.add(visit, counts.sign_ups, found[at])
        log_likelihood += F64(counts.sign_ups) * logs[at]
      }
    }
  }

  log_likelihood += recent.ordinary.support_from(older.ordinary)
    + recent.market.support_from(older.market)
  Replay { wear, freshness: found[visits.size], recent, log_likelihood }
}

// What old reports add to the log-likelihood, with each shift at whatever rate suits it best. That
// rate is then forgotten, so they favor a wear and a recovery time, but no worth.
fn Tally.support_from(self, older: Tally) -> F64 {
  var support = 0.0
  for at in 0..3 {
    support += at_best_rate(@sign_ups[at] + older.sign_ups[at], @exposure[at] + older.exposure[at])
      - at_best_rate(@sign_ups[at], @exposure[at])
  }

  support
}

fn at_best_rate(sign_ups: F64, exposure: F64) -> F64 {
  if sign_ups > 0.0 { -sign_ups * exposure.ln() } else { 0.0 }
}

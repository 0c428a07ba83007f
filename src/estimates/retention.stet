// The share of a spot's lines that last. It's estimated apart from the sign-ups, since those are
// known the same day, and results take weeks.
import ../calendar { Shift }
import ./estimate { estimate }
import ./priors { Prior, priors_of }
import ./visits { Visit }

// How much evidence the area's retention counts as, beside a spot's own.
internal const prior_judged_lines = 10.0

// Only lines that have a verdict count, so a pending one is neither kept nor lost.
internal fn retention_of(visits: [Visit], prior: Prior) -> F64 {
  kept = visits.sum(visit => Int(visit.recent_counts()?.kept else 0))
  lost = visits.sum(visit => Int(visit.recent_counts()?.lost else 0))
  (F64(kept) + prior.retention * prior_judged_lines) / (F64(kept + lost) + prior_judged_lines)
}

// ## A sign-up that has no verdict never counts as lost

spec fn kept_by(visit: Visit) -> u16 {
  if visit.evidence is :recent(counts) { counts.kept } else { 0 }
}

spec fn lost_by(visit: Visit) -> u16 {
  if visit.evidence is :recent(counts) { counts.lost } else { 0 }
}

internal spec fn kept_in(visits: [Visit]) -> Int { visits.sum(visit => Int(kept_by(visit))) }
internal spec fn lost_in(visits: [Visit]) -> Int { visits.sum(visit => Int(lost_by(visit))) }

spec fn have_same_verdicts(a: [Visit], b: [Visit]) -> Bool {
  a.size == b.size and every at in 0..a.size {
    kept_by(a[at]) == kept_by(b[at]) and lost_by(a[at]) == lost_by(b[at])
  }
}

// However many lines are pending, and whichever shift is asked about, a spot's retention is the
// same.
pub proof fn retention_ignores_pending(
  a: [Visit],
  b: [Visit],
  prior: Prior,
  starts: Moment,
  shift: Shift,
  other_shift: Shift,
  is_market_day: Bool,
) {
  require have_same_verdicts(a, b)
  claim if estimate(a, prior, starts, shift, is_market_day) returns one {
    if estimate(b, prior, starts, other_shift, is_market_day) returns other {
      identical(one.retention, other.retention)
    }
  }
}

// So is its area's.
pub proof fn prior_ignores_pending(a: [List<Visit>], b: [List<Visit>], are_markets: [Bool]) {
  require a.size == b.size == are_markets.size,
    every at in 0..a.size { have_same_verdicts(a[at], b[at]) }
  claim every at in 0..a.size {
    identical(priors_of(a, are_markets)[at].retention, priors_of(b, are_markets)[at].retention)
  }
}

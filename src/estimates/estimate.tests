import ./priors { priors_of }
import ./samples { estimate_next, prior_beside, start_of, Step, usual, visit, visit_in, visits_of }

// Six rounds of a week's work and then a longer and longer rest, at a spot that brings 40 when
// fresh. Each shift takes a quarter of the crowd, and a share of the gap closes every night.
fn worked_in_bursts(regained_nightly: F64) -> List<Visit> {
  var visits = List<Visit>(), crowd = 40.0, day = 0
  for rest in [1, 2, 4, 8, 12, 20] {
    for day_of_round in 0..7 + rest {
      if day_of_round < 7 {
        visits.push(visit(day, u16(crowd.round().to_int_clamped(0, 40))))
        crowd *= 0.75
      }

      crowd += (40.0 - crowd) * regained_nightly
      day += 1
    }
  }

  visits
}

test "a spot with no history is fresh, and worth its area's average" {
  shown = estimate([], usual, start_of(0), :morning, false)
  expect (shown.worth - 5.0).abs() < 1e-9 and (shown.freshness - 1.0).abs() < 1e-9
}

test "it finds a spot's worth and recovery time, for a quick spot and a slow one" {
  (nightly, true_days) = each((0.4, 4.5), (0.2, 10.3), (0.08, 27.6))
  shown = estimate(worked_in_bursts(nightly), usual, start_of(200), :morning, false)
  expect 17.0 < shown.worth < 23.0
  expect true_days / 1.5 < shown.recovery_days < true_days * 1.5
}

test "a spot that's worked daily fades, and rest brings it back" {
  visits = worked_in_bursts(0.08)
  last_day = 68
  expect visits.last()?.starts == start_of(last_day)
  [tired, resting, rested] = [1, 10, 60].map(
    days => estimate(visits, usual, start_of(last_day + days), :morning, false)
  ) else panic("there are three")
  expect tired.expected_customers < 0.4 * tired.worth
  expect tired.expected_customers < resting.expected_customers < rested.expected_customers
  expect rested.freshness > 0.95
}

test "market days are expected to be busy, and don't inflate ordinary ones" {
  visits =
    List.filled_by(40, i => if i % 4 == 0 { visit(10 * i, 30, true) } else { visit(10 * i, 10) })
  expect 14.0 < estimate(visits, usual, start_of(500), :morning, true).expected_customers < 16.5
  expect 4.5 < estimate(visits, usual, start_of(500), :morning, false).expected_customers < 5.5
}

test "it finds how much busier a market day is, and expects that much more of the next" {
  busy = each(10, 20, 50)
  visits =
    List.filled_by(40, i => visit(100 * i, if i % 4 == 0 { u16(busy) } else { 10 }, i % 4 == 0))
  shown = estimate(visits, usual, start_of(5_000), :morning, true)
  expect (shown.market_boost - F64(busy) / 10.0).abs() < 0.1
  expect (shown.expected_customers - shown.worth * shown.market_boost).abs() < 0.1
}

test "a rest of the recovery time brings back nine tenths of what was used up" {
  visits = [visit(0, none)]
  expect (
    Replay.of(visits, 0.5, unrecovered_after(visits, 7.0, start_of(7))).freshness - 0.95
  ).abs() < 1e-9
}

test "with no history, the recovery time is in the middle of the candidates" {
  expect 7.0 < estimate([], usual, start_of(0), :morning, false).recovery_days < 14.0
}

test "an unreported shift wears a spot, but doesn't count as a bad day" {
  shown = estimate([visit(0, none)], usual, start_of(1), :morning, false)
  expect shown.freshness < 0.9 and (shown.worth - 5.0).abs() < 1e-9
  expect estimate([visit(0, 0)], usual, start_of(1), :morning, false).worth < 1.0
}

test "old reports don't say what a spot brings now, or its area" {
  recent = List.filled_by(300, i => visit(28 * (100 + i), 20))
  older = List.filled_by(100, i => Visit { ..visit(28 * i, none), evidence: :old(40) })
  expect prior_beside([older + recent]) == prior_beside([recent])
  expect 9.5 < estimate(older + recent, usual, start_of(28 * 400), :morning, false).worth < 12.5
}

test "each figure is rounded to two places, and keeps its name" {
  exact = Estimate {
    expected_customers: 1.234,
    worth: 2.346,
    retention: 0.339,
    freshness: 0.451,
    recovery_days: 7.006,
    market_boost: 1.5,
  }

  expect exact.rounded() == Estimate {
    expected_customers: 1.23,
    worth: 2.35,
    retention: 0.34,
    freshness: 0.45,
    recovery_days: 7.01,
    market_boost: 1.5,
  }
}

test "any history gives sensible numbers" (steps: List<Step>, shift: Shift) {
  shown = estimate_next(visits_of(steps, true), shift)
  expect 0.0 < shown.retention < 1.0 and 0.0 < shown.freshness < 1.000_001
  expect 0.0 < shown.worth < 1e6 and 0.0 < shown.expected_customers < 1e6
  expect 1.99 < shown.recovery_days < 56.01 and 0.0 < shown.market_boost < 1e6
  if steps.all(step => step.is_market_day) or not steps.any(step => step.is_market_day) {
    expect 0.99 < shown.market_boost < 5.01
  }
}

test "a spot has one crowd, retention, recovery time and boost for all of its shifts" (
  steps: List<Step>,
  shift: Shift,
) {
  (morning, other) =
    (estimate_next(visits_of(steps, true)), estimate_next(visits_of(steps, true), shift))
  expect other
    == Estimate { ..morning, expected_customers: other.expected_customers, worth: other.worth }
}

test "whatever its other days bring, a rested market is as good as a new one until its own day is reported" (
  steps: List<Step>,
  neighbors: List<Step>,
  shift: Shift,
) {
  visits = visits_of(steps, true)
    .map(past => if past.is_market_day { Visit { ..past, evidence: :nothing } } else { past })

  prior = priors_of([copy visits, visits_of(neighbors, true)], [true, true])[0]
  (own, untried) = (
    estimate(visits, prior, start_of(50_000), shift, true),
    estimate([], prior, start_of(50_000), shift, true),
  )
  expect own.expected_customers / own.retention
    > untried.expected_customers / untried.retention - 1e-9
}

test "a market that's yet to be seen on its day can still be worn, and one report from it counts" {
  empty = [visit(0, 0), visit(1, 0), visit(2, 0)]
  expect estimate(empty, usual, start_of(3), :morning, true).expected_customers < 12.0
  expect estimate(empty, usual, start_of(500), :morning, false).expected_customers < 1.0
  expect estimate(
    empty + [visit(5, 0, true)],
    usual,
    start_of(500),
    each(Shift.all),
    true,
  ).expected_customers < 12.0
}

test "a morning's work wears the evening" {
  evening = start_of(0) + 8h
  expect estimate([visit_in(:morning, 0, none)], usual, evening, :evening, false).expected_customers
    < 0.9 * estimate([], usual, evening, :evening, false).expected_customers
}

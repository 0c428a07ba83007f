import ../calendar { Shift }
import ./estimate { estimate }
import ./priors { priors_of }
import ./samples { start_of, Step, usual, visit, visits_of }

test "market days are expected to be busy, and don't inflate ordinary ones" {
  visits =
    List.filled_by(40, i => if i % 4 == 0 { visit(10 * i, 30, true) } else { visit(10 * i, 10) })
  expect 14.0 < estimate(visits, usual, start_of(500), :morning, true).expected_customers < 16.5
  expect 4.5 < estimate(visits, usual, start_of(500), :morning, false).expected_customers < 5.5
}

test "it finds how much busier a market day is, and expects that much more of the next" {
  busy = each(10, 20, 50)
  visits =
    List.filled_by(40, i => visit(100 * i, if i % 4 == 0 { u16(busy) } else { 10 }, i % 4 == 0))
  shown = estimate(visits, usual, start_of(5_000), :morning, true)
  expect (shown.market_boost - F64(busy) / 10.0).abs() < 0.1
  expect (shown.expected_customers - shown.worth * shown.market_boost).abs() < 0.1
}

// ## A market day that's yet to be reported

test "whatever its other days bring, a rested market is as good as a new one until its own day is reported" (
  steps: List<Step>,
  neighbors: List<Step>,
  shift: Shift,
) {
  visits = visits_of(steps, true)
    .map(past => if past.is_market_day { Visit { ..past, evidence: :nothing } } else { past })

  prior = priors_of([copy visits, visits_of(neighbors, true)], [true, true])[0]
  (own, untried) = (
    estimate(visits, prior, start_of(50_000), shift, true),
    estimate([], prior, start_of(50_000), shift, true),
  )
  expect own.expected_customers / own.retention
    > untried.expected_customers / untried.retention - 1e-9
}

test "a market that's yet to be seen on its day can still be worn, and one report from it counts" {
  empty = [visit(0, 0), visit(1, 0), visit(2, 0)]
  expect estimate(empty, usual, start_of(3), :morning, true).expected_customers < 12.0
  expect estimate(empty, usual, start_of(500), :morning, false).expected_customers < 1.0
  expect estimate(
    empty + [visit(5, 0, true)],
    usual,
    start_of(500),
    each(Shift.all),
    true,
  ).expected_customers < 12.0
}

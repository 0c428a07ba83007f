import ../calendar { Shift }
import ./estimate { estimate }
import ./priors { priors_of }
import ./samples { Good, LoneSpot, start_of, Step, usual, visit, visits_of }

test "market days are expected to be busy, and don't inflate ordinary ones" {
  visits =
    List.filled_by(40, i => if i % 4 == 0 { visit(10 * i, 30, true) } else { visit(10 * i, 10) })
  expect 14.0 < estimate(visits, usual, start_of(500), :morning, true).expected_customers < 16.5
  expect 4.5 < estimate(visits, usual, start_of(500), :morning, false).expected_customers < 5.5
}

test "it finds how much busier a market day is, and expects that much more of the next" {
  busy = each(10, 20, 50)
  visits =
    List.filled_by(40, i => visit(100 * i, if i % 4 == 0 { u16(busy) } else { 10 }, i % 4 == 0))
  shown = estimate(visits, usual, start_of(5_000), :morning, true)
  expect (shown.market_boost - F64(busy) / 10.0).abs() < 0.1
  expect (shown.expected_customers - shown.worth * shown.market_boost).abs() < 0.1
}

// ## A market day that's yet to be reported

test "whatever its other days bring, a rested market is as good as a new one until its own day is reported" (
  steps: List<Step>,
  neighbors: List<Step>,
  shift: Shift,
) {
  visits = visits_of(steps, true)
    .map(past => if past.is_market_day { Visit { ..past, evidence: :nothing } } else { past })

  prior = priors_of([copy visits, visits_of(neighbors, true)], [true, true])[0]
  (own, untried) = (
    estimate(visits, prior, start_of(50_000), shift, true),
    estimate([], prior, start_of(50_000), shift, true),
  )
  expect own.expected_customers / own.retention
    > untried.expected_customers / untried.retention - 1e-9
}

test "a market that's yet to be seen on its day can still be worn, and one report from it counts" {
  empty = [visit(0, 0), visit(1, 0), visit(2, 0)]
  expect estimate(empty, usual, start_of(3), :morning, true).expected_customers < 12.0
  expect estimate(empty, usual, start_of(500), :morning, false).expected_customers < 1.0
  expect estimate(
    empty + [visit(5, 0, true)],
    usual,
    start_of(500),
    each(Shift.all),
    true,
  ).expected_customers < 12.0
}

// ## Drawn markets

type Count = Int where 0 <= it <= 500
type Cycle = Int where 2 <= it <= 31

fn is_near(shown: F64, truth: Int) -> Bool { (shown - F64(truth)).abs() <= 0.15 * F64(truth) + 2.0 }

test "whatever each kind of day brings, it's rated near that" (
  on_market_days: Count,
  on_others: Count,
  cycle: Cycle,
  shift: Shift,
) {
  var spot = LoneSpot { cycle }
  days = 8 * cycle
  for day in 0..days {
    spot.work(day, shift, if spot.has_market(day) { on_market_days } else { on_others })
  }

  expect is_near(spot.expected_sign_ups(days, shift), on_market_days)
  spot.work(days, shift, on_market_days)
  expect is_near(spot.expected_sign_ups(days + 1, shift), on_others)
}

test "a large market whose boost is just over five isn't rated as if it were five" {
  var spot = LoneSpot { cycle: 2 }
  for day in 0..17 {
    spot.work(day, :evening, if day % 2 == 0 { 335 } else { 54 })
  }

  expect is_near(spot.expected_sign_ups(17, :evening), 54)
}

test "one rainy day doesn't write off a market's other days, or its own" (
  good: Good,
  is_own: Bool,
) {
  var spot = LoneSpot { cycle: 2 }
  for week in 0..8 {
    spot.work(14 * week + (if is_own { 1 } else { 0 }), :morning, 3 * good)
  }

  rainy_day = if is_own { 120 } else { 121 }
  for shift in Shift.all { spot.work(rainy_day, shift, 0) }
  expect spot.leads(rainy_day + 28, :morning)
}

test "a market's empty days don't make its unworked shifts look huge" (good: Good, cycle: Cycle) {
  var spot = LoneSpot { cycle }
  for day in 0..8 * cycle {
    spot.work(day, :morning, if day % cycle == 0 { good } else { 0 })
  }

  expect spot.expected_sign_ups(8 * cycle, :evening) <= F64(max(good, 50))
}

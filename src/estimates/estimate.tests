import ./samples { estimate_next, start_of, Step, usual, visits_of }

test "a spot with no history is fresh, and worth its area's average" {
  shown = estimate([], usual, start_of(0), :morning, false)
  expect (shown.worth - 5.0).abs() < 1e-9 and (shown.freshness - 1.0).abs() < 1e-9
}

test "each figure is rounded to two places, and keeps its name" {
  exact = Estimate {
    expected_customers: 1.234,
    worth: 2.346,
    retention: 0.339,
    freshness: 0.451,
    recovery_days: 7.006,
    market_boost: 1.5,
  }

  expect exact.rounded() == Estimate {
    expected_customers: 1.23,
    worth: 2.35,
    retention: 0.34,
    freshness: 0.45,
    recovery_days: 7.01,
    market_boost: 1.5,
  }
}

test "any history gives sensible numbers" (steps: List<Step>, shift: Shift) {
  shown = estimate_next(visits_of(steps, true), shift)
  expect 0.0 < shown.retention < 1.0 and 0.0 < shown.freshness < 1.000_001
  expect 0.0 < shown.worth < 1e6 and 0.0 < shown.expected_customers < 1e6
  expect 1.99 < shown.recovery_days < 56.01 and 0.0 < shown.market_boost < 1e6
  if steps.all(step => step.is_market_day) or not steps.any(step => step.is_market_day) {
    expect 0.99 < shown.market_boost < 5.01
  }
}

test "a spot has one crowd, retention, recovery time and boost for all of its shifts" (
  steps: List<Step>,
  shift: Shift,
) {
  (morning, other) =
    (estimate_next(visits_of(steps, true)), estimate_next(visits_of(steps, true), shift))
  expect other
    == Estimate { ..morning, expected_customers: other.expected_customers, worth: other.worth }
}

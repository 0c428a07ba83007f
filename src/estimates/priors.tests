import ./estimate { estimate }
import ./samples {
  is_within_a_quarter, prior_beside, sign_ups_of, start_of, Step, usual, visit, visit_in, visits_of,
}

test "an area's averages count its reported shifts and its judged lines" {
  expect prior_beside([]) == usual
  histories: List<List<Visit>> = [
    [visit(0, 30, kept: 10, lost: 2), visit(1, none)],
    [visit(0, 0), visit(1, 20, kept: 1, lost: 1)],
  ]
  expect prior_beside(histories) == Prior { sign_ups: 15.0, retention: 0.75 }
}

test "a new market isn't expected to outdo the known ones, nor a new stop to match them" {
  markets = List.filled(5, List.filled_by(12, i => visit(28 * i, 30, true)))
  prior = prior_beside(markets)
  known = estimate(markets[0], prior, start_of(336), :morning, true).expected_customers
  expect 14.0 < known < 16.0
  expect estimate([], prior, start_of(336), :morning, true).expected_customers < 1.1 * known
  expect estimate([], prior, start_of(336), :morning, false).expected_customers < 0.5 * known
}

// Every area begins as if it had had one ordinary shift, with ten sign-ups.
test "in the shifts that its area was worked, new spots are expected to bring what they did" (
  spots: List<(List<Step>, Bool)>,
) {
  histories = spots.map(((steps, _)) => visits_of(steps, true))
  priors = priors_of(histories, spots.map(((_, is_market)) => is_market))
  var expected = priors.first()?.sign_ups else 10.0, brought = 10.0
  for at, visits in histories {
    for past in visits {
      shown = estimate([], priors[at], past.starts, past.shift, past.is_market_day)
      expected += shown.expected_customers / shown.retention
      brought += F64(sign_ups_of(past))
    }
  }

  expect (expected - brought).abs() < 1e-6
}

// ## An area's busy shifts

fn worked_all_day(rates: [u16; 3]) -> List<Visit> {
  List.filled_by(9, i => visit_in(Shift.all[i % 3], 28 * i, rates[i % 3]))
}

test "a new spot is expected to be busy when its area's spots of the same kind are" {
  histories: List<List<Visit>> = [[], []]
    + List.filled(5, worked_all_day([30, 20, 5]))
    + List.filled(5, worked_all_day([5, 10, 30]))
  priors = priors_of(histories, [true, false] + List.filled(5, true) + List.filled(5, false))
  market = Shift.all.map(shift => estimate([], priors[0], start_of(500), shift, false).worth)
  stop = Shift.all.map(shift => estimate([], priors[1], start_of(500), shift, false).worth)
  expect market[0] > market[1] > market[2] > 2.5 and 2.5 < stop[0] < stop[1] < stop[2]
}

test "a spot's own reports outweigh its area's busy shifts" {
  own = worked_all_day([5, 20, 30])
  prior = prior_beside([own] + List.filled(20, worked_all_day([30, 20, 5])))
  for (shift, truth) in [(Shift.morning, 2.5), (Shift.afternoon, 10.0), (Shift.evening, 15.0)] {
    expect is_within_a_quarter(estimate(own, prior, start_of(500), shift, false).worth, truth)
  }
}

test "a night market isn't written off, however many others are dead at night" {
  own = worked_all_day([5, 5, 30])
  prior = prior_beside([own] + List.filled(999, worked_all_day([30, 20, 0])))
  expect is_within_a_quarter(estimate(own, prior, start_of(500), :evening, false).worth, 15.0)
  expect estimate([], prior, start_of(500), :evening, false).worth > 1.0
}

test "a shift doesn't look busy just because it's when the best spot is worked" {
  best = List.filled_by(20, i => visit_in(:morning, 28 * i, 40)) + [visit_in(:evening, 600, none)]
  poor = List.filled_by(20, i => visit_in(:evening, 28 * i, 4))
  expect prior_beside([best, poor]).busyness == [1.0; 3]
}

import ./samples { is_within_a_quarter, sign_ups_of, start_of, visit, visit_in }
import ./visits { Counts }

const usual = Prior { sign_ups: 10.0, retention: 0.5 }

// The prior for a new spot, in an area whose spots are all of its kind.
fn prior_beside(histories: List<List<Visit>>) -> Prior {
  priors_of([List<Visit>()] + histories, List.filled(1 + histories.size, false))[0]
}

// Six rounds of a week's work and then a longer and longer rest, at a spot that brings 40 when
// fresh. Each shift takes a quarter of the crowd, and a share of the gap closes every night.
fn worked_in_bursts(regained_nightly: F64) -> List<Visit> {
  var visits = List<Visit>(), crowd = 40.0, day = 0
  for rest in [1, 2, 4, 8, 12, 20] {
    for day_of_round in 0..7 + rest {
      if day_of_round < 7 {
        visits.push(visit(day, u16(crowd.round().to_int_clamped(0, 40))))
        crowd *= 0.75
      }

      crowd += (40.0 - crowd) * regained_nightly
      day += 1
    }
  }

  visits
}

test "a spot with no history is fresh, and worth its area's average" {
  shown = estimate([], usual, start_of(0), :morning, false)
  expect (shown.worth - 5.0).abs() < 1e-9 and (shown.freshness - 1.0).abs() < 1e-9
}

test "it finds a spot's worth and recovery time, for a quick spot and a slow one" {
  (nightly, true_days) = each((0.4, 4.5), (0.2, 10.3), (0.08, 27.6))
  shown = estimate(worked_in_bursts(nightly), usual, start_of(200), :morning, false)
  expect 17.0 < shown.worth < 23.0
  expect true_days / 1.5 < shown.recovery_days < true_days * 1.5
}

test "a spot that's worked daily fades, and rest brings it back" {
  visits = worked_in_bursts(0.08)
  last_day = 68
  expect visits.last()?.starts == start_of(last_day)
  [tired, resting, rested] = [1, 10, 60].map(
    days => estimate(visits, usual, start_of(last_day + days), :morning, false)
  ) else panic("there are three")
  expect tired.expected_customers < 0.4 * tired.worth
  expect tired.expected_customers < resting.expected_customers < rested.expected_customers
  expect rested.freshness > 0.95
}

test "market days are expected to be busy, and don't inflate ordinary ones" {
  visits =
    List.filled_by(40, i => if i % 4 == 0 { visit(10 * i, 30, true) } else { visit(10 * i, 10) })
  expect 14.0 < estimate(visits, usual, start_of(500), :morning, true).expected_customers < 16.5
  expect 4.5 < estimate(visits, usual, start_of(500), :morning, false).expected_customers < 5.5
}

test "it finds how much busier a market day is, and expects that much more of the next" {
  busy = each(10, 20, 50)
  visits =
    List.filled_by(40, i => visit(100 * i, if i % 4 == 0 { u16(busy) } else { 10 }, i % 4 == 0))
  shown = estimate(visits, usual, start_of(5_000), :morning, true)
  expect (shown.market_boost - F64(busy) / 10.0).abs() < 0.1
  expect (shown.expected_customers - shown.worth * shown.market_boost).abs() < 0.1
}

test "a new market isn't expected to outdo the known ones, nor a new stop to match them" {
  markets = List.filled(5, List.filled_by(12, i => visit(28 * i, 30, true)))
  prior = prior_beside(markets)
  known = estimate(markets[0], prior, start_of(336), :morning, true).expected_customers
  expect 14.0 < known < 16.0
  expect estimate([], prior, start_of(336), :morning, true).expected_customers < 1.1 * known
  expect estimate([], prior, start_of(336), :morning, false).expected_customers < 0.5 * known
}

test "a rest of the recovery time brings back nine tenths of what was used up" {
  visits = [visit(0, none)]
  expect (
    Replay.of(visits, 0.5, unrecovered_after(visits, 7.0, start_of(7))).freshness - 0.95
  ).abs() < 1e-9
}

test "with no history, the recovery time is in the middle of the candidates" {
  expect 7.0 < estimate([], usual, start_of(0), :morning, false).recovery_days < 14.0
}

test "fewer lines that last beat more that lapse" {
  loyal = List.filled_by(5, i => visit(10 * i, 10, kept: 9, lost: 1))
  fickle = List.filled_by(5, i => visit(10 * i, 30, kept: 3, lost: 27))
  expect estimate(loyal, usual, start_of(90), :morning, false).worth
    > 2.0 * estimate(fickle, usual, start_of(90), :morning, false).worth
}

test "an unreported shift wears a spot, but doesn't count as a bad day" {
  shown = estimate([visit(0, none)], usual, start_of(1), :morning, false)
  expect shown.freshness < 0.9 and (shown.worth - 5.0).abs() < 1e-9
  expect estimate([visit(0, 0)], usual, start_of(1), :morning, false).worth < 1.0
}

test "old reports don't say what a spot brings now, or its area" {
  recent = List.filled_by(300, i => visit(28 * (100 + i), 20))
  older = List.filled_by(100, i => Visit { ..visit(28 * i, none), evidence: :old(40) })
  expect prior_beside([older + recent]) == prior_beside([recent])
  expect 9.5 < estimate(older + recent, usual, start_of(28 * 400), :morning, false).worth < 12.5
}

test "an area's averages count its reported shifts and its judged lines" {
  expect prior_beside([]) == usual
  histories: List<List<Visit>> = [
    [visit(0, 30, kept: 10, lost: 2), visit(1, none)],
    [visit(0, 0), visit(1, 20, kept: 1, lost: 1)],
  ]
  expect prior_beside(histories) == Prior { sign_ups: 15.0, retention: 0.75 }
}

test "a spot's retention counts its area's as ten judged lines" {
  visits = [visit(0, 100, kept: 25, lost: 5)]
  expect estimate(visits, usual, start_of(50), :morning, false).retention == 0.75
}

test "each figure is rounded to two places, and keeps its name" {
  exact = Estimate {
    expected_customers: 1.234,
    worth: 2.346,
    retention: 0.339,
    freshness: 0.451,
    recovery_days: 7.006,
    market_boost: 1.5,
  }

  expect exact.rounded() == Estimate {
    expected_customers: 1.23,
    worth: 2.35,
    retention: 0.34,
    freshness: 0.45,
    recovery_days: 7.01,
    market_boost: 1.5,
  }
}

type Count = u16 where it <= 1_000

data Step {
  rest_in_shifts: u8,
  shift: Shift,
  is_market_day: Bool,
  kept: Count,
  lost: Count,
  pending: Count,
}

fn history(steps: [Step], has_pending: Bool) -> List<Visit> {
  var starts = Moment.epoch(), visits = List<Visit>()
  for step in steps {
    starts = starts + 4h * (1 + Int(step.rest_in_shifts))
    sign_ups = step.kept + step.lost + (if has_pending { step.pending } else { 0 })
    visits.push(Visit {
      starts,
      shift: step.shift,
      is_market_day: step.is_market_day,
      evidence: :recent(Counts { sign_ups, kept: step.kept, lost: step.lost }),
    })
  }

  visits
}

fn estimate_next(visits: List<Visit>, shift: Shift = :morning) -> Estimate {
  estimate(
    visits,
    prior_beside([visits]),
    (visits.last()?.starts else Moment.epoch()) + 4h,
    shift,
    true,
  )
}

test "pending lines never move a spot's retention" (steps: List<Step>) {
  expect estimate_next(history(steps, true)).retention
    == estimate_next(history(steps, false)).retention
}

test "any history gives sensible numbers" (steps: List<Step>, shift: Shift) {
  shown = estimate_next(history(steps, true), shift)
  expect 0.0 < shown.retention < 1.0 and 0.0 < shown.freshness < 1.000_001
  expect 0.0 < shown.worth < 1e6 and 0.0 < shown.expected_customers < 1e6
  expect 1.99 < shown.recovery_days < 56.01 and 0.0 < shown.market_boost < 1e6
  if steps.all(step => step.is_market_day) or not steps.any(step => step.is_market_day) {
    expect 0.99 < shown.market_boost < 5.01
  }
}

test "a spot has one crowd, retention, recovery time and boost for all of its shifts" (
  steps: List<Step>,
  shift: Shift,
) {
  (morning, other) =
    (estimate_next(history(steps, true)), estimate_next(history(steps, true), shift))
  expect other
    == Estimate { ..morning, expected_customers: other.expected_customers, worth: other.worth }
}

test "whatever its other days bring, a rested market is as good as a new one until its own day is reported" (
  steps: List<Step>,
  neighbors: List<Step>,
  shift: Shift,
) {
  visits = history(steps, true)
    .map(past => if past.is_market_day { Visit { ..past, evidence: :nothing } } else { past })

  prior = priors_of([copy visits, history(neighbors, true)], [true, true])[0]
  (own, untried) = (
    estimate(visits, prior, start_of(50_000), shift, true),
    estimate([], prior, start_of(50_000), shift, true),
  )
  expect own.expected_customers / own.retention
    > untried.expected_customers / untried.retention - 1e-9
}

test "a market that's yet to be seen on its day can still be worn, and one report from it counts" {
  empty = [visit(0, 0), visit(1, 0), visit(2, 0)]
  expect estimate(empty, usual, start_of(3), :morning, true).expected_customers < 12.0
  expect estimate(empty, usual, start_of(500), :morning, false).expected_customers < 1.0
  expect estimate(
    empty + [visit(5, 0, true)],
    usual,
    start_of(500),
    each(Shift.all),
    true,
  ).expected_customers < 12.0
}

// Every area begins as if it had had one ordinary shift, with ten sign-ups.
test "in the shifts that its area was worked, new spots are expected to bring what they did" (
  spots: List<(List<Step>, Bool)>,
) {
  histories = spots.map(((steps, _)) => history(steps, true))
  priors = priors_of(histories, spots.map(((_, is_market)) => is_market))
  var expected = priors.first()?.sign_ups else 10.0, brought = 10.0
  for at, visits in histories {
    for past in visits {
      shown = estimate([], priors[at], past.starts, past.shift, past.is_market_day)
      expected += shown.expected_customers / shown.retention
      brought += F64(sign_ups_of(past))
    }
  }

  expect (expected - brought).abs() < 1e-6
}

// ## A spot's shifts

fn rested(visits: List<Visit>, shift: Shift) -> Estimate {
  estimate(visits, usual, start_of(5_000), shift, false)
}

test "it finds each shift's worth, whichever are the busy ones" {
  rates: [u16; 3] = [each(5, 30), each(5, 30), each(5, 30)]
  visits = List.filled_by(18, i => visit_in(Shift.all[i % 3], 28 * i, rates[i % 3]))
  for shift in Shift.all {
    expect is_within_a_quarter(rested(visits, shift).worth, F64(rates[Int(shift)]) / 2.0)
  }
}

test "a shift with no reports leans on both the spot's other shifts and its area" {
  (shift, sign_ups) = (each(Shift.afternoon, Shift.evening), u16(each(0, 40)))
  visits = List.filled_by(6, i => visit_in(:morning, 28 * i, sign_ups))
  (area, own) = (5.0, rested(visits, :morning).worth)
  expect 0.25 < (rested(visits, shift).worth - area) / (own - area) < 0.75
}

fn worked_all_day(rates: [u16; 3]) -> List<Visit> {
  List.filled_by(9, i => visit_in(Shift.all[i % 3], 28 * i, rates[i % 3]))
}

test "a new spot is expected to be busy when its area's spots of the same kind are" {
  histories: List<List<Visit>> = [[], []]
    + List.filled(5, worked_all_day([30, 20, 5]))
    + List.filled(5, worked_all_day([5, 10, 30]))
  priors = priors_of(histories, [true, false] + List.filled(5, true) + List.filled(5, false))
  market = Shift.all.map(shift => estimate([], priors[0], start_of(500), shift, false).worth)
  stop = Shift.all.map(shift => estimate([], priors[1], start_of(500), shift, false).worth)
  expect market[0] > market[1] > market[2] > 2.5 and 2.5 < stop[0] < stop[1] < stop[2]
}

test "a spot's own reports outweigh its area's busy shifts" {
  own = worked_all_day([5, 20, 30])
  prior = prior_beside([own] + List.filled(20, worked_all_day([30, 20, 5])))
  for (shift, truth) in [(Shift.morning, 2.5), (Shift.afternoon, 10.0), (Shift.evening, 15.0)] {
    expect is_within_a_quarter(estimate(own, prior, start_of(500), shift, false).worth, truth)
  }
}

test "a night market isn't written off, however many others are dead at night" {
  own = worked_all_day([5, 5, 30])
  prior = prior_beside([own] + List.filled(999, worked_all_day([30, 20, 0])))
  expect is_within_a_quarter(estimate(own, prior, start_of(500), :evening, false).worth, 15.0)
  expect estimate([], prior, start_of(500), :evening, false).worth > 1.0
}

test "a shift doesn't look busy just because it's when the best spot is worked" {
  best = List.filled_by(20, i => visit_in(:morning, 28 * i, 40)) + [visit_in(:evening, 600, none)]
  poor = List.filled_by(20, i => visit_in(:evening, 28 * i, 4))
  expect prior_beside([best, poor]).busyness == [1.0; 3]
}

// The spot is never worn, and each quiet evening comes just after a busy morning.
test "a quiet shift isn't mistaken for wear" {
  var visits = List<Visit>()
  for week in 0..8 {
    visits.push(visit_in(:morning, 7 * week, 30))
    visits.push(visit_in(:evening, 7 * week, 5))
    visits.push(visit_in(:morning, 7 * week + 1, 30))
  }

  next_morning = estimate(visits, usual, start_of(51), :morning, false)
  expect next_morning.freshness > 0.9 and next_morning.expected_customers > 13.0
  expect is_within_a_quarter(rested(visits, :evening).worth, 2.5)
}

// Its shifts are alike, but it's worked all day, so its evenings always bring the least.
test "wear isn't mistaken for a quiet shift" {
  var visits = List<Visit>(), crowd = 40.0
  for day in 0..84 {
    for shift in Shift.all {
      if day % 14 >= 2 { continue }
      visits.push(visit_in(shift, day, u16(crowd.round().to_int_clamped(0, 40))))
      crowd *= 0.75
    }

    crowd += (40.0 - crowd) * 0.3
  }

  shown = estimate(visits, prior_beside([visits]), start_of(500), each(Shift.all), false)
  expect is_within_a_quarter(shown.worth, 20.0)
}

// Its shifts are alike, but its mornings are mostly worked on market days, and its evenings never.
test "a market day isn't mistaken for a busy shift" {
  visits = List.filled_by(24, i => match i % 6 {
    0 => visit_in(:morning, 28 * i, 10)
    1..=3 => visit_in(:morning, 28 * i, 30, is_market_day: true)
    else => visit_in(:evening, 28 * i, 10)
  })

  for shift in [Shift.morning, Shift.evening] {
    expect is_within_a_quarter(rested(visits, shift).worth, 5.0)
  }

  expect 2.5 < rested(visits, :morning).market_boost < 3.5
}

test "a morning's work wears the evening" {
  evening = start_of(0) + 8h
  expect estimate([visit_in(:morning, 0, none)], usual, evening, :evening, false).expected_customers
    < 0.9 * estimate([], usual, evening, :evening, false).expected_customers
}

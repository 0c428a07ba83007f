import ./estimate { estimate }
import ./samples { prior_beside, start_of, usual, visit, visit_in }

test "a rest of the recovery time brings back nine tenths of what was used up" {
  wear = Wear { per_shift: 0.5, recovery_days: 7.0 }
  replays = replays_of([visit(0, none)], start_of(7))
  replay = replays.first_where(it => it.wear == wear) else panic("that's one of the guesses")
  expect (replay.freshness - 0.95).abs() < 1e-9
}

test "with no history, the recovery time is in the middle of the candidates" {
  expect 7.0 < estimate([], usual, start_of(0), :morning, false).recovery_days < 14.0
}

// Six rounds of a week's work and then a longer and longer rest, at a spot that brings 40 when
// fresh. Each shift takes a quarter of the crowd, and a share of the gap closes every night.
fn worked_in_bursts(regained_nightly: F64) -> List<Visit> {
  var visits = List<Visit>(), crowd = 40.0, day = 0
  for rest in [1, 2, 4, 8, 12, 20] {
    for day_of_round in 0..7 + rest {
      if day_of_round < 7 {
        visits.push(visit(day, u16(crowd.round().to_int_clamped(0, 40))))
        crowd *= 0.75
      }

      crowd += (40.0 - crowd) * regained_nightly
      day += 1
    }
  }

  visits
}

test "it finds a spot's worth and recovery time, for a quick spot and a slow one" {
  (nightly, true_days) = each((0.4, 4.5), (0.2, 10.3), (0.08, 27.6))
  shown = estimate(worked_in_bursts(nightly), usual, start_of(200), :morning, false)
  expect 17.0 < shown.worth < 23.0
  expect true_days / 1.5 < shown.recovery_days < true_days * 1.5
}

test "a spot that's worked daily fades, and rest brings it back" {
  visits = worked_in_bursts(0.08)
  last_day = 68
  expect visits.last()?.starts == start_of(last_day)
  [tired, resting, rested] = [1, 10, 60].map(
    days => estimate(visits, usual, start_of(last_day + days), :morning, false)
  ) else panic("there are three")
  expect tired.expected_customers < 0.4 * tired.worth
  expect tired.expected_customers < resting.expected_customers < rested.expected_customers
  expect rested.freshness > 0.95
}

test "an unreported shift wears a spot, but doesn't count as a bad day" {
  shown = estimate([visit(0, none)], usual, start_of(1), :morning, false)
  expect shown.freshness < 0.9 and (shown.worth - 5.0).abs() < 1e-9
  expect estimate([visit(0, 0)], usual, start_of(1), :morning, false).worth < 1.0
}

test "a morning's work wears the evening" {
  evening = start_of(0) + 8h
  expect estimate([visit_in(:morning, 0, none)], usual, evening, :evening, false).expected_customers
    < 0.9 * estimate([], usual, evening, :evening, false).expected_customers
}

test "old reports don't say what a spot brings now, or its area" {
  recent = List.filled_by(300, i => visit(28 * (100 + i), 20))
  older = List.filled_by(100, i => Visit { ..visit(28 * i, none), evidence: :old(40) })
  expect prior_beside([older + recent]) == prior_beside([recent])
  expect 9.5 < estimate(older + recent, usual, start_of(28 * 400), :morning, false).worth < 12.5
}

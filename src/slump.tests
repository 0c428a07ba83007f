fn on_day(day: Int) -> Moment { Moment.epoch() + 24h * day }

// A report on each day from day 0, at a spot that never wears.
fn daily(counts: List<Int>) -> List<Report> {
  List.filled_by(counts.size, day => Report {
    starts: on_day(day),
    sign_ups: F64(counts[day]),
    freshness: 1.0,
  })
}

fn next_ceiling(counts: List<Int>) -> F64? { ceiling(daily(counts), on_day(counts.size)) }

test "three poor reports in a row hold a spot to the better of the last two" {
  expect next_ceiling([]) is none and next_ceiling([0, 0, 0, 0]) is none
  expect next_ceiling([40, 40, 0, 0]) is none and next_ceiling([40, 0, 0, 40, 0, 0]) is none
  expect next_ceiling([40, 40, 9, 5, 2]) == 5.0 and next_ceiling([40, 40, 9, 2, 5]) == 5.0
  expect next_ceiling([40, 0, 0, 0]) == 0.5
}

test "a report is poor when it's more than one short of three quarters, and any other ends a slump" {
  expect next_ceiling([160, 0, 0, 0, 28]) == 28.0
  expect next_ceiling([160, 0, 0, 0, 29]) is none
}

test "a fall that wear explains isn't a slump" {
  worn = daily([80, 40, 20, 10]).map(it => Report { ..it, freshness: it.sign_ups / 80.0 })
  expect ceiling(worn, on_day(4)) is none
}

test "a slump lifts after a rest as long as itself, but of one to eight weeks" {
  (lasted, rest) = each((2, 7), (7, 7), (20, 20), (56, 56), (90, 56))
  reports = daily(List.filled(100, 40) + List.filled(lasted + 1, 0))
  expect ceiling(reports, on_day(100 + lasted + rest) - 1s) is not none
  expect ceiling(reports, on_day(100 + lasted + rest)) is none
}

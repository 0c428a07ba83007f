import server/scenarios
import ../calendar { Shift }
import ../scenes { Hired, log_in, Village, wait_until, with_village }
import ./samples { Good, LoneSpot, start_of, stop_sign_ups }

// A report on each day from day 0, at a spot that never wears.
fn daily(counts: List<Int>) -> List<Report> {
  List.filled_by(counts.size, day => Report {
    starts: start_of(day),
    sign_ups: F64(counts[day]),
    freshness: 1.0,
  })
}

fn next_ceiling(counts: List<Int>) -> F64? { ceiling(daily(counts), start_of(counts.size)) }

test "three poor reports in a row hold a spot to the better of the last two" {
  expect next_ceiling([]) is none and next_ceiling([0, 0, 0, 0]) is none
  expect next_ceiling([40, 40, 0, 0]) is none and next_ceiling([40, 0, 0, 40, 0, 0]) is none
  expect next_ceiling([40, 40, 9, 5, 2]) == 5.0 and next_ceiling([40, 40, 9, 2, 5]) == 5.0
  expect next_ceiling([40, 0, 0, 0]) == 0.5
}

test "a report is poor when it's more than one short of three quarters, and any other ends a slump" {
  expect next_ceiling([160, 0, 0, 0, 28]) == 28.0
  expect next_ceiling([160, 0, 0, 0, 29]) is none
}

test "a fall that wear explains isn't a slump" {
  worn = daily([80, 40, 20, 10]).map(it => Report { ..it, freshness: it.sign_ups / 80.0 })
  expect ceiling(worn, start_of(4)) is none
}

test "a slump lifts after a rest as long as itself, but of one to eight weeks" {
  (lasted, rest) = each((2, 7), (7, 7), (20, 20), (56, 56), (90, 56))
  reports = daily(List.filled(100, 40) + List.filled(lasted + 1, 0))
  expect ceiling(reports, start_of(100 + lasted + rest) - 1s) is not none
  expect ceiling(reports, start_of(100 + lasted + rest)) is none
}

// ## When a drawn spot leads the stop

fn rounded(sign_ups: F64) -> Int { sign_ups.round().to_int() else panic("that's a count") }

type Poor = Int where 0 <= it <= stop_sign_ups / 2
type GoodDays = Int where 1 <= it <= 60
type PercentLeft = Int where 0 <= it <= 90

// With one good day it's a festival, and with nothing left after a shift, a sudden end.
test "however a spot falls for good, few shifts are wasted on it" (
  good: Good,
  good_days: GoodDays,
  left: PercentLeft,
  poor: Poor,
  shift: Shift,
) {
  var spot = LoneSpot {}, crowd = F64(good), wasted = 0
  for day in 0..good_days { spot.work(day, shift, good) }
  for day in good_days..good_days + 120 {
    if not spot.leads(day, shift) { continue }
    crowd *= F64(left) / 100.0
    sign_ups = max(rounded(crowd), poor)
    spot.work(day, shift, sign_ups)
    if sign_ups <= stop_sign_ups / 2 { wasted += 1 }
  }

  expect wasted <= 10
}

type KnownDays = Int where 10 <= it <= 60
type ShutDays = Int where 1 <= it <= 120

test "however long a good spot shuts, it leads again within eight weeks of opening" (
  good: Good,
  known_days: KnownDays,
  shut_days: ShutDays,
  shift: Shift,
) {
  var spot = LoneSpot {}
  for day in 0..known_days { spot.work(day, shift, good) }
  opens = known_days + shut_days
  for day in known_days..opens + 70 {
    if spot.leads(day, shift) {
      spot.work(day, shift, if day < opens { 0 } else { good })
    } else {
      expect day < opens + 56
    }
  }
}

test "one rainy day doesn't cost a good spot the lead, even if it's worked in every shift" (
  good: Good,
  known_days: KnownDays,
  shift: Shift,
) {
  var spot = LoneSpot {}
  for day in 0..=known_days {
    for worked in Shift.all {
      spot.work(day, worked, if day < known_days { good } else { 0 })
    }
  }

  expect spot.leads(known_days + 1, shift)
}

// ## On the server

// Ada logs in each day, since a session lasts a month.
fn Village.work_morning(self, sign_ups: Int?, edit lines: Int) {
  Hired { ..@ada, client: log_in("ada") }.work(@market, 0, sign_ups, edit lines)
}

// The market's `expected_customers` and `worth`.
fn figures_in(shift: Str) -> (Text, Text) {
  shown = log_in("office").get("/estimates?area=ikeja&shift={shift}")
  (shown.json_at("spots.0.estimate.expected_customers"), shown.json_at("spots.0.estimate.worth"))
}

test "a slump lowers a spot's worth too, in its own shift alone" with scenarios {
  with_village(village => {
    var lines = 0
    for day in 1..=23 {
      village.work_morning(if day <= 20 { 30 } else { 0 }, edit lines)
    }

    expect figures_in("morning") == ("0.25", "0.25")
    expect figures_in("evening") == ("10.46", "13.73")

    wait_until("03-29", "07:00:00")
    expect figures_in("morning") == ("0.25", "0.25")
    wait_until("03-30", "07:00:00")
    expect figures_in("morning") == ("12.46", "15.27")
  })
}

test "an unreported shift neither adds to a slump nor ends it" with scenarios {
  with_village(village => {
    var lines = 0
    for day in 1..=22 {
      village.work_morning(if day <= 20 { 30 } else { 0 }, edit lines)
    }

    village.work_morning(none, edit lines)
    expect figures_in("morning").0 == "12.28"
    village.work_morning(0, edit lines)
    expect figures_in("morning").0 == "0.25"
    village.work_morning(none, edit lines)
    expect figures_in("morning").0 == "0.25"
  })
}

test "a slump on market days leaves the other days alone" with scenarios {
  with_village(village => {
    mondays = `{"market_days":[{"every_days":7,"from":"2027-03-01"}]}`
    expect village.office.patch("/spots/{village.market}", mondays).status() == 200

    // Day 0 is March 1, and the empty Mondays are April 26, May 3 and May 10.
    var lines = 0
    for day in 0..=70 {
      village.work_morning(if day % 7 != 0 { 20 } else if day < 56 { 60 } else { 0 }, edit lines)
    }

    expect figures_in("morning") == ("9.18", "13.31")
    wait_until("05-17", "07:00:00")
    expect figures_in("morning") == ("0.25", "13.31")
  })
}

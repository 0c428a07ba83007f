// When a spot leads a stop that always brings ten, for drawn spots of every kind. These tests use
// the estimates alone, and seasons.tests has examples on the server.
import ./calendar { Shift }
import ./estimates/estimate { Estimate }
import ./estimates/samples { start_of, usual, visit_in }
import ./estimates/visits { Visit }

const stop_sign_ups = 10

// Its market, if it has one, meets on the days that `cycle` divides.
type Corner { cycle: Int? = none, visits: List<Visit> = [] }

fn Corner.has_market(self, day: Int) -> Bool { @cycle is some(days) and day % days == 0 }

fn Corner.work(edit self, day: Int, shift: Shift, sign_ups: Int) {
  @visits.push(visit_in(shift, day, u16(sign_ups), @has_market(day)))
}

fn Corner.estimate(self, day: Int, shift: Shift) -> Estimate {
  estimate.estimate(@visits, usual, start_of(day, shift), shift, @has_market(day))
}

fn Corner.expected_sign_ups(self, day: Int, shift: Shift) -> F64 {
  shown = @estimate(day, shift)
  shown.expected_customers / shown.retention
}

fn Corner.leads(self, day: Int, shift: Shift) -> Bool {
  @expected_sign_ups(day, shift) > F64(stop_sign_ups)
}

fn rounded(sign_ups: F64) -> Int { sign_ups.round().to_int() else panic("that's a count") }

// ## Slumps

type Good = Int where 25 <= it <= 500
type Poor = Int where 0 <= it <= stop_sign_ups / 2
type GoodDays = Int where 1 <= it <= 60
type PercentLeft = Int where 0 <= it <= 90

// With one good day it's a festival, and with nothing left after a shift, a sudden end.
test "however a spot falls for good, few shifts are wasted on it" (
  good: Good,
  good_days: GoodDays,
  left: PercentLeft,
  poor: Poor,
  shift: Shift,
) {
  var corner = Corner {}, crowd = F64(good), wasted = 0
  for day in 0..good_days { corner.work(day, shift, good) }
  for day in good_days..good_days + 120 {
    if not corner.leads(day, shift) { continue }
    crowd *= F64(left) / 100.0
    sign_ups = max(rounded(crowd), poor)
    corner.work(day, shift, sign_ups)
    if sign_ups <= stop_sign_ups / 2 { wasted += 1 }
  }

  expect wasted <= 10
}

type KnownDays = Int where 10 <= it <= 60
type ShutDays = Int where 1 <= it <= 120

test "however long a good spot shuts, it leads again within eight weeks of opening" (
  good: Good,
  known_days: KnownDays,
  shut_days: ShutDays,
  shift: Shift,
) {
  var corner = Corner {}
  for day in 0..known_days { corner.work(day, shift, good) }
  opens = known_days + shut_days
  for day in known_days..opens + 70 {
    if corner.leads(day, shift) {
      corner.work(day, shift, if day < opens { 0 } else { good })
    } else {
      expect day < opens + 56
    }
  }
}

test "one rainy day doesn't cost a good spot the lead, even if it's worked in every shift" (
  good: Good,
  known_days: KnownDays,
  shift: Shift,
) {
  var corner = Corner {}
  for day in 0..=known_days {
    for worked in Shift.all {
      corner.work(day, worked, if day < known_days { good } else { 0 })
    }
  }

  expect corner.leads(known_days + 1, shift)
}

// ## Market days

type Count = Int where 0 <= it <= 500
type Cycle = Int where 2 <= it <= 31

fn is_near(shown: F64, truth: Int) -> Bool { (shown - F64(truth)).abs() <= 0.15 * F64(truth) + 2.0 }

test "whatever each kind of day brings, it's rated near that" (
  on_market_days: Count,
  on_others: Count,
  cycle: Cycle,
  shift: Shift,
) {
  var corner = Corner { cycle }
  days = 8 * cycle
  for day in 0..days {
    corner.work(day, shift, if corner.has_market(day) { on_market_days } else { on_others })
  }

  expect is_near(corner.expected_sign_ups(days, shift), on_market_days)
  corner.work(days, shift, on_market_days)
  expect is_near(corner.expected_sign_ups(days + 1, shift), on_others)
}

test "a large market whose boost is just over five isn't rated as if it were five" {
  var corner = Corner { cycle: 2 }
  for day in 0..17 {
    corner.work(day, :evening, if day % 2 == 0 { 335 } else { 54 })
  }

  expect is_near(corner.expected_sign_ups(17, :evening), 54)
}

test "one rainy day doesn't write off a market's other days, or its own" (
  good: Good,
  is_own: Bool,
) {
  var corner = Corner { cycle: 2 }
  for week in 0..8 {
    corner.work(14 * week + (if is_own { 1 } else { 0 }), :morning, 3 * good)
  }

  rainy_day = if is_own { 120 } else { 121 }
  for shift in Shift.all { corner.work(rainy_day, shift, 0) }
  expect corner.leads(rainy_day + 28, :morning)
}

test "a market's empty days don't make its unworked shifts look huge" (good: Good, cycle: Cycle) {
  var corner = Corner { cycle }
  for day in 0..8 * cycle {
    corner.work(day, :morning, if day % cycle == 0 { good } else { 0 })
  }

  expect corner.expected_sign_ups(8 * cycle, :evening) <= F64(max(good, 50))
}

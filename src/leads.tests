// When a spot leads a stop that always brings ten, for drawn spots of every kind. These tests use
// the estimates alone, and seasons.tests has examples on the server.
import ./calendar { Shift }
import ./estimate { Estimate, Prior, Visit }

const stop_sign_ups = 10
const area = Prior { sign_ups: 10.0, retention: 0.5 }

fn start_of(day: Int, shift: Shift) -> Moment { Moment.epoch() + 24h * day + 4h * Int(shift) }

// Its market, if it has one, meets on the days that `cycle` divides.
type Corner { cycle: Int? = none, visits: List<Visit> = [] }

fn Corner.has_market(self, day: Int) -> Bool { @cycle is some(days) and day % days == 0 }

fn Corner.work(edit self, day: Int, shift: Shift, sign_ups: Int) {
  @visits.push(Visit {
    starts: start_of(day, shift),
    shift,
    is_market_day: @has_market(day),
    sign_ups: u16(sign_ups),
  })
}

fn Corner.estimate(self, day: Int, shift: Shift) -> Estimate {
  estimate.estimate(@visits, area, start_of(day, shift), shift, @has_market(day))
}

fn Corner.expected_sign_ups(self, day: Int, shift: Shift) -> F64 {
  shown = @estimate(day, shift)
  shown.expected_customers / shown.retention
}

fn Corner.leads(self, day: Int, shift: Shift) -> Bool {
  @expected_sign_ups(day, shift) > F64(stop_sign_ups)
}

fn rounded(sign_ups: F64) -> Int { sign_ups.round().to_int() else panic("that's a count") }

// ## Slumps

type Good = Int where 25 <= it <= 500
type Poor = Int where 0 <= it <= stop_sign_ups / 2
type GoodDays = Int where 1 <= it <= 60
type PercentLeft = Int where 0 <= it <= 90

// With one good day it's a festival, and with nothing left after a shift, a sudden end.
test "however a spot falls for good, few shifts are wasted on it" (
  good: Good,
  good_days: GoodDays,
  left: PercentLeft,
  poor: Poor,
  shift: Shift,
) {
  var corner = Corner {}, crowd = F64(good), wasted = 0
  for day in 0..good_days { corner.work(day, shift, good) }
  for day in good_days..good_days + 120 {
    if not corner.leads(day, shift) { continue }
    crowd *= F64(left) / 100.0
    sign_ups = max(rounded(crowd), poor)
    corner.work(day, shift, sign_ups)
    if sign_ups <= stop_sign_ups / 2 { wasted += 1 }
  }

  expect wasted <= 10
}

type KnownDays = Int where 10 <= it <= 60
type ShutDays = Int where 1 <= it <= 120

test "however long a good spot shuts, it leads again within eight weeks of opening" (
  good: Good,
  known_days: KnownDays,
  shut_days: ShutDays,
  shift: Shift,
) {
  var corner = Corner {}
  for day in 0..known_days { corner.work(day, shift, good) }
  opens = known_days + shut_days
  for day in known_days..opens + 70 {
    if corner.leads(day, shift) {
      corner.work(day, shift, if day < opens { 0 } else { good })
    } else {
      expect day < opens + 56
    }
  }
}

test "one rainy day doesn't cost a good spot the lead, even if it's worked in every shift" (
  good: Good,
  known_days: KnownDays,
  shift: Shift,
) {
  var corner = Corner {}
  for day in 0..=known_days {
    for worked in Shift.all {
      corner.work(day, worked, if day < known_days { good } else { 0 })
    }
  }

  expect corner.leads(known_days + 1, shift)
}

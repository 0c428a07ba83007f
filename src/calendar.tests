fn march(day: Int) -> Date { Date.of(2027, 3, day) else panic("March has that day") }

fn market_days_to_the_14th(cycles: [Cycle]) -> List<Int> {
  march(1).through(march(14)).filter(date => is_market_day(cycles, date)).map(date => Int(date.day))
}

test "a cycle runs before and after the day that it's counted from" {
  expect market_days_to_the_14th([Cycle { every_days: 4, from: march(10) }]) == [2, 6, 10, 14]
}

test "a market may meet on several weekdays, and a bus stop on none" {
  cycles = [Cycle { every_days: 7, from: march(1) }, Cycle { every_days: 7, from: march(27) }]
  expect market_days_to_the_14th(cycles) == [1, 6, 8, 13]
  expect market_days_to_the_14th([]).is_empty()
}

fn utc(text: Str) -> Moment { time.parse(text) else panic("that's a time") }

test "the day changes at midnight in Nigeria" {
  expect date_at(utc("2027-03-01T22:59:59Z")) == march(1)
  expect date_at(utc("2027-03-01T23:00:00Z")) == march(2)
}

test "shifts run back to back from 08:00 to 20:00" {
  slots = Shift.all.map(shift => Slot { date: march(1), shift })
  expect slots[0].starts() == utc("2027-03-01T08:00:00+01:00")
  expect slots[0].ends() == slots[1].starts() and slots[1].ends() == slots[2].starts()
  expect slots[2].ends() == utc("2027-03-01T20:00:00+01:00")
}

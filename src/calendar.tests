fn march(day: Int) -> Date { Date.of(2027, 3, day) else panic("March has that day") }

fn market_days_to_the_14th(cycles: [Cycle]) -> List<Int> {
  march(1).through(march(14)).filter(date => is_market_day(cycles, date)).map(date => Int(date.day))
}

test "a cycle runs before and after the day that it's counted from" {
  expect market_days_to_the_14th([Cycle { every_days: 4, from: march(10) }]) == [2, 6, 10, 14]
}

test "a market may meet on several weekdays, and a bus stop on none" {
  cycles = [Cycle { every_days: 7, from: march(1) }, Cycle { every_days: 7, from: march(27) }]
  expect market_days_to_the_14th(cycles) == [1, 6, 8, 13]
  expect market_days_to_the_14th([]).is_empty()
}

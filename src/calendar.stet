// Days as they're kept in Nigeria.
import time { Date }

pub type CycleDays = Int where 2 <= it <= 31

// A market that meets every so many days, counting both ways from one of its days. A weekly market
// has a cycle of 7, and many traditional ones have 4, 5 or 8, which drift through the week.
pub data Cycle { every_days: CycleDays, from: Date }

pub type MarketDays = List<Cycle> where it.size <= 7, "can have up to 7 cycles"

pub fn is_market_day(market_days: [Cycle], date: Date) -> Bool {
  market_days.any(cycle => time.days_between(cycle.from, date) % cycle.every_days == 0)
}

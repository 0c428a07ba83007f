// Days and shifts, as they're kept in Nigeria.
import time { Date }

// West Africa Time has no daylight saving.
const ahead_of_utc = 1h

pub fn date_at(moment: Moment) -> Date { time.date(moment + ahead_of_utc) }

pub table Shift | first_hour: Int {
  morning       | 8
  afternoon     | 12
  evening       | 16
}

// The shifts that a spot is open for, in any order.
pub type OpenShifts = List<Shift>
  where not it.is_empty() and it.all(shift => it.count(other => other == shift) == 1),
    "must name at least one shift, and none twice"

const shift_length = 4h

// One shift of one day.
pub data Slot { date: Date, shift: Shift }

pub fn Slot.starts(self) -> Moment { @date.start_of_day() + 1h * @shift.first_hour - ahead_of_utc }
pub fn Slot.ends(self) -> Moment { @starts() + shift_length }

pub fn Slot.claims_close(self) -> Moment { @starts() + 1h }

// When the next day's first shift begins.
pub fn Slot.reports_close(self) -> Moment { Slot { date: @date, shift: :morning }.starts() + 24h }

// The stored rules keep promoters apart within a slot, which is only enough if no two overlap.
pub proof fn slots_never_overlap(a: Slot, b: Slot) {
  claim a == b or a.ends() <= b.starts() or b.ends() <= a.starts()
}

// The claims about pay and history rely on when a shift begins and ends. These hours are in UTC.
pub proof fn shifts_keep_their_hours(slot: Slot) {
  claim slot.starts() - slot.date.start_of_day() == match slot.shift {
    :morning => 7h
    :afternoon => 11h
    :evening => 15h
  }

  claim slot.ends() - slot.starts() == 4h
}

// The stored rules rely on these deadlines. 07:00 in UTC is 08:00 in Nigeria.
pub proof fn deadlines_keep_their_hours(slot: Slot) {
  claim slot.claims_close() - slot.starts() == 1h
  claim slot.reports_close() - slot.date.start_of_day() == 24h + 7h
}

// Those about a line's age rely on the date.
pub proof fn days_begin_at_midnight(date: Date, moment: Moment) {
  require date.start_of_day() - 1h <= moment < date.start_of_day() + 23h
  claim date_at(moment) == date
}

// An index key, which sorts in order of time.
pub fn Slot.key(self) -> (Date, Int) { (@date, @shift.first_hour) }

pub type CycleDays = Int where 2 <= it <= 31

// A market that meets every so many days, counting both ways from one of its days. A weekly market
// has a cycle of 7, and many traditional ones have 4, 5 or 8, which drift through the week.
pub data Cycle { every_days: CycleDays, from: Date }

pub type MarketDays = List<Cycle> where it.size <= 7, "can have up to 7 cycles"

pub fn is_market_day(market_days: [Cycle], date: Date) -> Bool {
  market_days.any(cycle => time.days_between(cycle.from, date) % cycle.every_days == 0)
}

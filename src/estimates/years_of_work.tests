// A spot that's worked for so long that its first reports grow old.
import server/scenarios { wait }
import ../board { rank }
import ../calendar { Shift }
import ../scenes { hire, log_in, shift_names }
import ../state { Pitch, Spot, State }
import ./estimate { Estimate }
import ./samples { is_within_a_quarter, pitch_in, slot_on, stop }
import ./seasons_on_server { with_season }

// ## From stored pitches

type Rate = Int where 40 <= it <= 300
type WearPercent = Int where 10 <= it <= 35
type RecoveryDays = Int where 7 <= it <= 56
type GentleWeeks = Int where 0 <= it <= 100
type ShiftsADay = Int where 1 <= it <= 3
type DaysAWeek = Int where 5 <= it <= 7

// It's worked just once in each of its first, gentle weeks.
data Habit {
  rate: Rate,
  wear_percent: WearPercent,
  recovery_days: RecoveryDays,
  gentle_weeks: GentleWeeks,
  shifts_a_day: ShiftsADay,
  days_a_week: DaysAWeek,
}

// The figures on the morning after these many weeks, at a spot that never changes.
fn Habit.estimate_after(self, weeks: Int) -> Estimate {
  var pitches = List<Pitch>(), used_up = 0.0
  for day_number in 0..7 * weeks {
    (days, shifts_worked) = if day_number < 7 * @gentle_weeks {
      (1, 1)
    } else {
      (@days_a_week, @shifts_a_day)
    }

    for shift in Shift.all {
      if day_number % 7 < days and Int(shift) < shifts_worked {
        sign_ups = (F64(@rate) * (1.0 - used_up)).round().to_int() else panic("that's a count")
        pitches.push(pitch_in(slot_on(day_number, shift), sign_ups))
        used_up += (1.0 - used_up) * F64(@wear_percent) / 100.0
      }

      hours = if shift == :evening { 16.0 } else { 4.0 }
      used_up *= F64(0.1).pow(hours / (24.0 * F64(@recovery_days)))
    }
  }

  var state = State {}
  state.spots.insert("stop", Spot { ..stop(), market_days: [] })
  for at, pitch in pitches { state.pitches.insert(at.zero_pad(4), pitch) }
  slot = slot_on(7 * weeks)
  rank(state, "ikeja", slot, slot.starts(), (_, _) => true)[0].estimate
}

fn Habit.weeks_in_300_shifts(self) -> Int {
  @gentle_weeks + (300 - @gentle_weeks) / (@shifts_a_day * @days_a_week)
}

type WeeksMore = Int where 1 <= it <= 150

// The estimates try only a few wears and recovery times, so at any age, a spot that's between two
// of them can be rated by either. That puts its worth out by up to a half.
test "however long a spot goes on behaving the same, its worth stays near the truth" (
  habit: Habit,
  weeks_more: WeeksMore,
) {
  truth = F64(habit.rate) / 2.0
  expect 0.5 * truth
    < habit.estimate_after(habit.weeks_in_300_shifts() + weeks_more).worth
    < 1.6 * truth
}

test "a spot keeps about the same figures as its rested shifts grow old" {
  (wear_percent, recovery_days) = each((10, 56), (20, 28), (35, 14))
  habit = Habit {
    rate: 100,
    wear_percent,
    recovery_days,
    gentle_weeks: each(0, 90),
    shifts_a_day: each(1, 3),
    days_a_week: each(6, 7),
  }

  weeks = habit.weeks_in_300_shifts()
  before = habit.estimate_after(weeks)
  for weeks_more in [1, 2, 4, 8, 16, 150] {
    after = habit.estimate_after(weeks + weeks_more)
    expect is_within_a_quarter(after.worth, before.worth)
    expect is_within_a_quarter(after.freshness, before.freshness)
    expect is_within_a_quarter(after.recovery_days, before.recovery_days)
  }
}

// ## On the server

// It brings 100 when fresh. A shift uses up a fifth, and nine tenths of that is back in 28 days.
type Crowd { freshness: F64 = 1.0, hour: Int = 0 }

fn Crowd.work(edit self, day: Int, shift: Int) -> Int {
  hour = 24 * day + 4 * shift
  found = 1.0 - (1.0 - @freshness) * F64(0.1).pow(F64(hour - @hour) / (24.0 * 28.0))
  self = Crowd { freshness: 0.8 * found, hour }
  (100.0 * found).round().to_int() else panic("it's at most 100")
}

test "a hard-worked spot keeps its figures past 300 shifts, and leads again after a rest"
    with scenarios {
  set_time_limit(5m)
  days = each(110, 200)
  with_season(season => {
    var bola = hire(season.office, "bola"), crowd = Crowd {}
    for day in 0..days {
      if day >= days - 20 {
        shown = season.market_estimate()
        expect 40.0 <= shown.worth <= 65.0 and 0.1 <= shown.freshness <= 0.2
        expect 14.0 <= shown.recovery_days <= 56.0
      }

      if day % 20 == 0 { bola.client = log_in("bola") }
      at_market = shift_names.map(shift => season.ada.claim_pitch(season.market, shift))
      at_stop = shift_names.first_items(if day == 0 { 3 } else { 1 })
        .map(shift => bola.claim_pitch(season.stop, shift))
      wait(13h + 30m, jumps: 1)
      for shift, pitch in at_market {
        season.report(copy season.ada, pitch, crowd.work(day, shift))
      }

      for pitch in at_stop { season.report(bola, pitch, 30) }
      season.end_day(10h + 30m)
    }

    expect not season.follow_board(7, (day, _) => crowd.work(day, 0), stop: 30).is_empty()
  })
}

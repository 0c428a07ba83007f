import server/scenarios { anonymous, day, Reply, wait }
import ./estimates/samples { is_within_a_quarter, pitch_in, slot_on, stop }
import ./scenes {
  add_spot, hire, Hired, log_in, numbers, post_results, refusal, set_shifts, shift_names,
  wait_until, with_new_server, with_server,
}
import ./state { Pitch }

fn names_on(board: Reply) -> List<Text> {
  List.filled_by(board.int_at("spots.size"), i => board.text_at("spots.{i}.name"))
}

// Returns a field of the first two spots, as JSON.
fn both(board: Reply, field: Str) -> (Text, Text) {
  (board.json_at("spots.0.{field}"), board.json_at("spots.1.{field}"))
}

test "the board lists only what can be claimed, with today's market first" with scenarios {
  with_server(() => {
    office = log_in("office")
    (ada, bola) = (hire(office, "ada"), hire(office, "bola"))
    stop = add_spot(office, "Stop", 0)
    _ = add_spot(office, "Kiosk", 100)
    _ = add_spot(office, "Park", 1_000)
    _ = add_spot(office, "Elsewhere", 9_000, area: "yaba")
    market = add_spot(office, "Market", 2_000)
    _ = office.patch("/spots/{market}", `{"market_days":[{"every_days":4,"from":"2027-02-25"}]}`)
    expect names_on(ada.client.get("/board?shift=morning")) == ["Market", "Stop", "Kiosk", "Park"]

    _ = bola.claim_pitch(stop, "morning")
    expect names_on(ada.client.get("/board?shift=morning")) == ["Market", "Park"]
    expect names_on(bola.client.get("/board?shift=morning")).is_empty()
    expect names_on(office.get("/estimates?area=ikeja&shift=morning")).size == 4
    expect refusal(office.get("/board?shift=morning")) == "403 not_a_promoter"

    // Bola's morning will have worn the stop by the afternoon.
    expect names_on(ada.client.get("/board?shift=afternoon")) == ["Market", "Kiosk", "Park", "Stop"]
    wait(day)
    expect names_on(ada.client.get("/board?shift=morning")) == ["Kiosk", "Park", "Market", "Stop"]
  })
}

test "the board is empty until the office has set its terms" with scenarios {
  with_new_server(() => {
    office = log_in("office")
    (ada, _) = (hire(office, "ada"), add_spot(office, "Market", 0))
    expect names_on(ada.client.get("/board?shift=morning")).is_empty()
    _ = office.put("/terms", `{"commission_per_line":50,"guarantee":500}`)
    expect names_on(ada.client.get("/board?shift=morning")) == ["Market"]
  })
}

test "a busy spot leads while its lines are pending, and drops when they lapse" with scenarios {
  with_server(() => {
    office = log_in("office")
    ada = hire(office, "ada")
    (steady, busy) = (add_spot(office, "Steady", 0), add_spot(office, "Busy", 1_000))
    _ = ada.report(ada.claim_pitch(steady, "morning").text_at("id"), numbers(0, 20))
    wait(10 * day)
    _ = ada.report(ada.claim_pitch(busy, "morning").text_at("id"), numbers(20, 60))

    wait(20 * day)
    later = log_in("office")
    _ = post_results(later, "2027-03-31", numbers(0, 18), numbers(18, 60))
    expect names_on(later.get("/estimates?area=ikeja&shift=evening")) == ["Busy", "Steady"]

    wait(10 * day)
    _ = post_results(later, "2027-04-10", [], numbers(20, 60))
    expect names_on(later.get("/estimates?area=ikeja&shift=evening")) == ["Steady", "Busy"]
  })
}

test "a reserved shift's board has only untried spots" with scenarios {
  with_server(() => {
    office = log_in("office")
    (ada, market) = (hire(office, "ada"), add_spot(office, "Market", 0))
    _ = add_spot(office, "New stop", 1_000)
    for _ in 0..7 {
      expect ada.client.get("/board?shift=morning").json_at("is_reserved") == "false"
      _ = ada.claim_pitch(market, "morning")
      wait(day)
    }

    board = ada.client.get("/board?shift=morning")
    expect board.json_at("is_reserved") == "true" and names_on(board) == ["New stop"]
  })
}

test "the board marks untried spots and market days, and shows each figure under its name"
    with scenarios {
  with_server(() => {
    office = log_in("office")
    ada = hire(office, "ada")
    (market, _) = (add_spot(office, "Market", 0), add_spot(office, "Stop", 1_106))
    _ = office.patch("/spots/{market}", `{"market_days":[{"every_days":5,"from":"2027-03-31"}]}`)
    pitch = ada.claim_pitch(market, "morning").text_at("id")
    _ = ada.report(pitch, numbers(0, 30))

    // The pitch is then partly judged, with 8 lines kept, 2 lost and 20 pending.
    wait(30 * day)
    _ = post_results(log_in("office"), "2027-03-31", numbers(0, 8), numbers(8, 10))
    later = Hired { ..ada, client: log_in("ada") }
    for shift in ["morning", "afternoon"] { _ = later.claim_pitch(market, shift) }

    board = later.client.get("/board?shift=evening")
    expect board.text_at("date") == "2027-03-31" and board.text_at("shift") == "evening"
    expect names_on(board) == ["Market", "Stop"]
    estimates = log_in("office").get("/estimates?area=ikeja&shift=evening")
    expect estimates.text_at("date") == "2027-03-31" and estimates.text_at("shift") == "evening"
    expect board.json_at("spots") == estimates.json_at("spots")
    expect both(board, "latitude") == ("6.6", "6.61")
      and both(board, "longitude") == ("3.35", "3.35")
    expect both(board, "is_untried") == ("false", "true")
    expect both(board, "is_market_day") == ("true", "false")

    // The area's retention is 9 in 12, and the market's is (8 + 7.5) in 20.
    expect both(board, "estimate.retention") == ("0.78", "0.75")

    // The stop has no history, so it's fresh, and worth 0.75 of the area's sign-ups a shift. Those
    // are 40 in 3.5: the 10 that an area begins with, and 30 on a market day, which counts as 2.5.
    expect board.json_at("spots.1.estimate.freshness") == "1"
    expect board.json_at("spots.1.estimate.worth") == "8.57"
      and board.json_at("spots.1.estimate.expected_customers") == "8.57"
  })
}

// ## The day's board

// Each is like "Market morning".
fn options_of(promoter: Hired) -> List<Text> {
  board = promoter.client.get("/board/day")
  List.filled_by(board.int_at("options.size"), at => {
    "{board.text_at("options.{at}.name")} {board.text_at("options.{at}.shift")}"
  })
}

fn reserved_shifts_of(promoter: Hired) -> Text {
  promoter.client.get("/board/day").json_at("reserved_shifts")
}

test "the day's board has all that can be claimed, and ties go to the earlier shift"
    with scenarios {
  with_server(() => {
    office = log_in("office")
    (ada, bola) = (hire(office, "ada"), hire(office, "bola"))
    (a, _, c) = (add_spot(office, "A", 0), add_spot(office, "B", 100), add_spot(office, "C", 1_100))
    wait_until("03-02", "07:00:00")
    expect options_of(ada) == [
      "A morning", "B morning", "C morning",
      "A afternoon", "B afternoon", "C afternoon",
      "A evening", "B evening", "C evening",
    ]

    board = ada.client.get("/board/day")
    for at in 0..9 {
      expect board.json_at("options.{at}.estimate.expected_customers") == "5"
    }

    expect board.json_at("options.3").replace(`"shift":"afternoon",`, "")
      == ada.client.get("/board?shift=afternoon").json_at("spots.0")

    expect bola.claim_pitch(a, "afternoon").status() == 201
    expect options_of(ada) == [
      "A morning", "B morning", "C morning", "C afternoon", "B evening", "C evening", "A evening",
    ]
    expect ada.claim_pitch(c, "morning").status() == 201
    expect options_of(ada).size == 4

    wait_until("03-02", "13:00:00")
    expect options_of(ada).size == 3
    wait_until("03-02", "17:00:00")
    expect ada.client.get("/board/day").body
      == `{"date":"2027-03-02","reserved_shifts":[],"options":[]}`

    expect refusal(office.get("/board/day")) == "403 not_a_promoter"
    expect anonymous().get("/board/day").status() == 401
    expect ada.client.get("/board").status() == 400
  })
}

test "the day's board names the reserved shifts, and has only untried spots in them"
    with scenarios {
  with_server(() => {
    office = log_in("office")
    (ada, tried) = (hire(office, "ada"), add_spot(office, "Old", 0))
    for _ in 0..7 {
      expect ada.claim_pitch(tried, "morning").status() == 201
      wait(day)
    }

    untried = add_spot(office, "New", 1_000)
    wait_until("03-09", "07:00:00")
    expect reserved_shifts_of(ada) == `["morning","afternoon","evening"]`

    set_shifts(office, untried, ["evening"])
    expect reserved_shifts_of(ada) == `["evening"]`
    expect options_of(ada).sorted() == ["New evening", "Old afternoon", "Old morning"]
    expect refusal(ada.claim_pitch(untried, "morning")) == "409 off_hours"
    expect refusal(ada.claim_pitch(tried, "evening")) == "409 reserved"

    expect ada.claim_pitch(tried, "morning").json_at("is_exploratory") == "false"
    expect reserved_shifts_of(ada) == `["evening"]`
    expect ada.claim_pitch(untried, "evening").json_at("is_exploratory") == "true"
    expect reserved_shifts_of(ada) == "[]" and options_of(ada) == ["Old afternoon"]
  })
}

// ## Each spot's busy shifts

// Ada works a shift, and reports this many new lines, if any. It takes from 07:00 to 07:00.
fn work(ada: Hired, spot: Str, shift: Int, sign_ups: Int?, edit lines: Int) {
  pitch = ada.claim_pitch(spot, shift_names[shift]).text_at("id")
  wait(13h, jumps: 1)
  if sign_ups is some(count) {
    expect ada.report(pitch, numbers(lines, lines + count)).status() == 200
    lines += count
  }

  wait(11h, jumps: 1)
}

// Ada logs in again, since her session may have run out.
fn after_days(days: Int, ada: Hired) -> Hired {
  wait(days * day, jumps: 1)
  Hired { ..ada, client: log_in("ada") }
}

fn estimate_on_board(ada: Hired, shift: Int, name: Str) -> Estimate {
  board = ada.client.get("/board?shift={shift_names[shift]}")
  at = names_on(board).find_where(listed => listed == name) else panic("that spot is listed")
  json.decode<Listing>(board.json_at("spots.{at}")).estimate
}

test "a market leads in the morning, and a stop in the evening" with scenarios {
  with_server(() => {
    office = log_in("office")
    (market, stop) = (add_spot(office, "Market", 0), add_spot(office, "Stop", 1_000))
    var ada = hire(office, "ada"), lines = 0
    wait_until("03-02", "07:00:00")
    for round in 0..18 {
      shift = round % 3
      work(ada, market, shift, [30, 20, 5][shift], edit lines)
      work(ada, stop, shift, [5, 10, 30][shift], edit lines)
      ada = after_days(if round < 17 { 26 } else { 199 }, ada)
    }

    for (name, worths) in [("Market", [15.0, 10.0, 2.5]), ("Stop", [2.5, 5.0, 15.0])] {
      morning = estimate_on_board(ada, 0, name)
      for shift in 0..3 {
        shown = estimate_on_board(ada, shift, name)
        expect is_within_a_quarter(shown.worth, worths[shift])
        expect (shown.retention, shown.recovery_days, shown.market_boost)
          == (0.5, morning.recovery_days, morning.market_boost)
      }
    }

    expect shift_names.map(shift => names_on(ada.client.get("/board?shift={shift}"))[0])
      == ["Market", "Market", "Stop"]

    options = options_of(ada)
    expect options.size == 6 and options[2] == "Market afternoon"
    expect options[..2].sorted() == ["Market morning", "Stop evening"]
  })
}

test "evenings aren't written off until they're reported empty" with scenarios {
  (evenings, is_reported) = each((0, false), (3, false), (3, true))
  with_server(() => {
    office = log_in("office")
    market = add_spot(office, "Market", 0)
    var ada = hire(office, "ada"), lines = 0
    wait_until("03-02", "07:00:00")
    for round in 0..6 + evenings {
      if round < 6 {
        work(ada, market, 0, 20, edit lines)
      } else {
        work(ada, market, 2, if is_reported { 0 } else { none }, edit lines)
      }

      ada = after_days(if round < 5 + evenings { 27 } else { 199 }, ada)
    }

    expect is_within_a_quarter(estimate_on_board(ada, 0, "Market").worth, 10.0)
    evening = estimate_on_board(ada, 2, "Market").worth
    expect if is_reported { evening < 2.5 } else { evening >= 5.0 }
  })
}

test "a market's busy days are told apart from its busy shifts" with scenarios {
  with_server(() => {
    office = log_in("office")
    market = add_spot(office, "Market", 0)
    _ = office.patch("/spots/{market}", `{"market_days":[{"every_days":8,"from":"2027-03-02"}]}`)
    var ada = hire(office, "ada"), lines = 0
    wait_until("03-02", "07:00:00")
    for round in 0..24 {
      work(ada, market, [0, 0, 2, 2][round % 4], [45, 15, 15, 5][round % 4], edit lines)
      ada = after_days(if round < 23 { 27 } else { 199 }, ada)
    }

    (morning, evening) = (estimate_on_board(ada, 0, "Market"), estimate_on_board(ada, 2, "Market"))
    expect 2.5 < morning.market_boost < 3.5
    expect is_within_a_quarter(morning.worth, 7.5) and is_within_a_quarter(evening.worth, 2.5)

    // Those reports still count once the market stops opening in the evening.
    later = log_in("office")
    estimates = shift_names.map(shift => later.get("/estimates?area=ikeja&shift={shift}").body)
    set_shifts(later, market, ["morning"])
    expect shift_names.map(shift => later.get("/estimates?area=ikeja&shift={shift}").body)
      == estimates
  })
}

// ## A spot that's worked for years

type Rate = Int where 40 <= it <= 300
type WearPercent = Int where 10 <= it <= 35
type RecoveryDays = Int where 7 <= it <= 56
type GentleWeeks = Int where 0 <= it <= 100
type ShiftsADay = Int where 1 <= it <= 3
type DaysAWeek = Int where 5 <= it <= 7

// It's worked just once in each of its first, gentle weeks.
data Habit {
  rate: Rate,
  wear_percent: WearPercent,
  recovery_days: RecoveryDays,
  gentle_weeks: GentleWeeks,
  shifts_a_day: ShiftsADay,
  days_a_week: DaysAWeek,
}

// The figures on the morning after these many weeks, at a spot that never changes.
fn Habit.estimate_after(self, weeks: Int) -> Estimate {
  var pitches = List<Pitch>(), used_up = 0.0
  for day_number in 0..7 * weeks {
    (days, shifts_worked) = if day_number < 7 * @gentle_weeks {
      (1, 1)
    } else {
      (@days_a_week, @shifts_a_day)
    }

    for shift in Shift.all {
      if day_number % 7 < days and Int(shift) < shifts_worked {
        sign_ups = (F64(@rate) * (1.0 - used_up)).round().to_int() else panic("that's a count")
        pitches.push(pitch_in(slot_on(day_number, shift), sign_ups))
        used_up += (1.0 - used_up) * F64(@wear_percent) / 100.0
      }

      hours = if shift == :evening { 16.0 } else { 4.0 }
      used_up *= F64(0.1).pow(hours / (24.0 * F64(@recovery_days)))
    }
  }

  var state = State {}
  state.spots.insert("stop", Spot { ..stop(), market_days: [] })
  for at, pitch in pitches { state.pitches.insert(at.zero_pad(4), pitch) }
  slot = slot_on(7 * weeks)
  rank(state, "ikeja", slot, slot.starts(), (_, _) => true)[0].estimate
}

fn Habit.weeks_in_300_shifts(self) -> Int {
  @gentle_weeks + (300 - @gentle_weeks) / (@shifts_a_day * @days_a_week)
}

type WeeksMore = Int where 1 <= it <= 150

// The estimates try only a few wears and recovery times, so at any age, a spot that's between two
// of them can be rated by either. That puts its worth out by up to a half.
test "however long a spot goes on behaving the same, its worth stays near the truth" (
  habit: Habit,
  weeks_more: WeeksMore,
) {
  truth = F64(habit.rate) / 2.0
  expect 0.5 * truth
    < habit.estimate_after(habit.weeks_in_300_shifts() + weeks_more).worth
    < 1.6 * truth
}

test "a spot keeps about the same figures as its rested shifts grow old" {
  (wear_percent, recovery_days) = each((10, 56), (20, 28), (35, 14))
  habit = Habit {
    rate: 100,
    wear_percent,
    recovery_days,
    gentle_weeks: each(0, 90),
    shifts_a_day: each(1, 3),
    days_a_week: each(6, 7),
  }

  weeks = habit.weeks_in_300_shifts()
  before = habit.estimate_after(weeks)
  for weeks_more in [1, 2, 4, 8, 16, 150] {
    after = habit.estimate_after(weeks + weeks_more)
    expect is_within_a_quarter(after.worth, before.worth)
    expect is_within_a_quarter(after.freshness, before.freshness)
    expect is_within_a_quarter(after.recovery_days, before.recovery_days)
  }
}

// Whole seasons on the real server, at a market and a stop. In most, Ada follows her morning board.
import json { Json }
import time { Date }
import server/scenarios { Reply, TestClient, wait }
import ../scenes {
  add_spot, hire, Hired, log_in, names_on, numbers, options_of, post_results, set_shifts,
  shift_names, wait_until, with_server, with_server_at_dawn,
}
import ./estimate { Estimate }
import ./samples { is_within_a_quarter }

with scenarios

// A run of `numbers`. Day 0 is Monday, March 1.
data Report { day: Int, first: Int, end: Int }

pub data Season {
  office: TestClient,
  ada: Hired,
  market: Text,
  stop: Text,
  day: Int = 0,
  reports: List<Report> = [],
}

// Begins at 07:00 on day 0.
pub fn with_season(scene: fn(edit Season)) {
  with_server_at_dawn(() => {
    office = log_in("office")
    var season = Season {
      office,
      ada: hire(office, "ada"),
      market: add_spot(office, "Market", 0),
      stop: add_spot(office, "Stop", 2_200),
    }

    scene(edit season)
  })
}

pub fn Season.report(edit self, promoter: Hired, pitch: Reply, sign_ups: Int) {
  first = @reports.last()?.end else 0
  end = first + sign_ups
  expect promoter.report(pitch.text_at("id"), numbers(first, end)).status() == 200
  @reports.push(Report { day: @day, first, end })
}

// After 31 days, the office posts every other line of each report as in use.
pub fn Season.end_day(edit self, night: Duration) {
  var in_use = List<Text>(), lapsed = List<Text>()
  for report in @reports.filter(report => report.day == @day - 31) {
    for at, number in numbers(report.first, report.end) {
      if at % 2 == 0 { in_use.push(number) } else { lapsed.push(number) }
    }
  }

  today = Date { year: 2027, month: 3, day: 1 }.plus_days(@day) else panic("that's a date")
  expect post_results(@office, "{today}", in_use, lapsed).status() == 200
  wait(night, jumps: 1)
  @day += 1
  if @day % 20 == 0 {  // before their sessions run out
    @office = log_in("office")
    @ada.client = log_in("ada")
  }
}

data Listing is Json { spot_id: Text, estimate: Estimate }
data Listings is Json { spots: List<Listing> }

pub fn Season.market_estimate(self) -> Estimate {
  listed = json.decode<Listings>(@office.get("/estimates?area=ikeja&shift=morning").body).spots
  listed.first_where(it => it.spot_id == @market)?.estimate else panic("every spot is listed")
}

fn Season.set_market_days(self, market_days: Str) {
  expect @office.patch("/spots/{@market}", "\{\"market_days\":{market_days}}").status() == 200
}

// A morning on which the market led, and what it brought.
data Lead { day: Int, sign_ups: Int, is_exploratory: Bool }

// `market` is given the day and how many shifts Ada has worked there in this call.
pub fn Season.follow_board(
  edit self,
  days: Int,
  market: fn(Int, Int) -> Int,
  stop: Int = 10,
) -> List<Lead> {
  var leads = List<Lead>()
  for _ in 0..days {
    first = @ada.client.get("/board?shift=morning").text_at("spots.0.spot_id")
    pitch = @ada.claim_pitch(first, "morning")
    sign_ups = if first == @market { market(@day, leads.size) } else { stop }
    is_exploratory = pitch.json_at("is_exploratory") == "true"
    if first == @market { leads.push(Lead { day: @day, sign_ups, is_exploratory }) }

    wait(5h + 30m, jumps: 1)
    @report(copy @ada, pitch, sign_ups)
    @end_day(18h + 30m)
  }

  leads
}

// ## Slumps

const april_10 = 40

test "a spot that has dried up soon stops leading" {
  set_time_limit(2m)
  with_season(season => {
    leads = season.follow_board(160, (day, _) => if day < april_10 { 30 } else { 0 })
    expect leads.count(lead => lead.day >= april_10) <= 15
  })
}

test "a spot that fades for good soon stops leading" {
  set_time_limit(2m)
  with_season(season => {
    leads = season.follow_board(120, (_, shifts) => {
      (40.0 * F64(0.9).powi(shifts)).floor().to_int() else panic("it's under 40")
    })

    expect leads.count(lead => lead.sign_ups < 10) <= 20
  })
}

test "one festival day doesn't keep a poor spot leading" {
  set_time_limit(2m)
  with_season(season => {
    leads = season.follow_board(120, (_, shifts) => if shifts == 0 { 200 } else { 5 })
    expect leads[1..].size <= 10
  })
}

test "one rainy day doesn't write off a good spot" {
  set_time_limit(2m)
  with_season(season => {
    leads = season.follow_board(120, (day, _) => if day == april_10 { 0 } else { 30 })
    expect leads.count(lead => lead.day > april_10) >= 70
  })
}

test "a spot that shuts for ten days is found again" {
  set_time_limit(2m)
  with_season(season => {
    leads = season.follow_board(160, (day, _) => if 0 <= day - april_10 < 10 { 0 } else { 30 })
    expect leads.count(lead => lead.day >= 100) >= 50
  })
}

// ## Market days

test "a market that's nearly empty on other days leads on just its own, and is rated near the truth" {
  set_time_limit(2m)
  (busy, quiet) = each((80, 0), (60, 2))
  with_season(season => {
    season.set_market_days(`[{"every_days":4,"from":"2027-03-01"}]`)
    var leads = season.follow_board(116, (day, _) => if day % 4 == 0 { busy } else { quiet })
    on_last_market_day = season.market_estimate()
    leads += season.follow_board(4, (day, _) => if day % 4 == 0 { busy } else { quiet })

    expect leads.count(lead => lead.day % 4 != 0) <= 8
    expect leads.count(lead => lead.day % 4 == 0) >= 28
    expect (on_last_market_day.expected_customers / F64(busy / 2) - 1.0).abs() <= 0.15
  })
}

test "a market whose trials miss its market day still leads on that day" {
  set_time_limit(2m)
  saturday = 5
  with_season(season => {
    season.set_market_days(`[{"every_days":7,"from":"2027-03-06"}]`)
    leads = season.follow_board(120, (day, _) => if day % 7 == saturday { 80 } else { 0 })
    expect leads.count(lead => lead.day % 7 == saturday) >= 15
    expect leads.count(lead => lead.day % 7 != saturday) <= 10
    expect leads.count(lead => lead.is_exploratory) == 3
  })
}

// ## Each spot's busy shifts

// Ada logs in again, since her session may have run out.
fn after_days(days: Int, ada: Hired) -> Hired {
  wait(days * 24h, jumps: 1)
  Hired { ..ada, client: log_in("ada") }
}

fn estimate_on_board(ada: Hired, shift: Int, name: Str) -> Estimate {
  board = ada.client.get("/board?shift={shift_names[shift]}")
  at = names_on(board).find_where(listed => listed == name) else panic("that spot is listed")
  json.decode<Listing>(board.json_at("spots.{at}")).estimate
}

test "a market leads in the morning, and a stop in the evening" {
  with_server(() => {
    office = log_in("office")
    (market, stop) = (add_spot(office, "Market", 0), add_spot(office, "Stop", 1_000))
    var ada = hire(office, "ada"), lines = 0
    wait_until("03-02", "07:00:00")
    for round in 0..18 {
      shift = round % 3
      ada.work(market, shift, [30, 20, 5][shift], edit lines)
      ada.work(stop, shift, [5, 10, 30][shift], edit lines)
      ada = after_days(if round < 17 { 26 } else { 199 }, ada)
    }

    for (name, worths) in [("Market", [15.0, 10.0, 2.5]), ("Stop", [2.5, 5.0, 15.0])] {
      morning = estimate_on_board(ada, 0, name)
      for shift in 0..3 {
        shown = estimate_on_board(ada, shift, name)
        expect is_within_a_quarter(shown.worth, worths[shift])
        expect (shown.retention, shown.recovery_days, shown.market_boost)
          == (0.5, morning.recovery_days, morning.market_boost)
      }
    }

    expect shift_names.map(shift => names_on(ada.client.get("/board?shift={shift}"))[0])
      == ["Market", "Market", "Stop"]

    options = options_of(ada)
    expect options.size == 6 and options[2] == "Market afternoon"
    expect options[..2].sorted() == ["Market morning", "Stop evening"]
  })
}

test "evenings aren't written off until they're reported empty" {
  (evenings, is_reported) = each((0, false), (3, false), (3, true))
  with_server(() => {
    office = log_in("office")
    market = add_spot(office, "Market", 0)
    var ada = hire(office, "ada"), lines = 0
    wait_until("03-02", "07:00:00")
    for round in 0..6 + evenings {
      if round < 6 {
        ada.work(market, 0, 20, edit lines)
      } else {
        ada.work(market, 2, if is_reported { 0 } else { none }, edit lines)
      }

      ada = after_days(if round < 5 + evenings { 27 } else { 199 }, ada)
    }

    expect is_within_a_quarter(estimate_on_board(ada, 0, "Market").worth, 10.0)
    evening = estimate_on_board(ada, 2, "Market").worth
    expect if is_reported { evening < 2.5 } else { evening >= 5.0 }
  })
}

test "a market's busy days are told apart from its busy shifts" {
  with_server(() => {
    office = log_in("office")
    market = add_spot(office, "Market", 0)
    _ = office.patch("/spots/{market}", `{"market_days":[{"every_days":8,"from":"2027-03-02"}]}`)
    var ada = hire(office, "ada"), lines = 0
    wait_until("03-02", "07:00:00")
    for round in 0..24 {
      ada.work(market, [0, 0, 2, 2][round % 4], [45, 15, 15, 5][round % 4], edit lines)
      ada = after_days(if round < 23 { 27 } else { 199 }, ada)
    }

    (morning, evening) = (estimate_on_board(ada, 0, "Market"), estimate_on_board(ada, 2, "Market"))
    expect 2.5 < morning.market_boost < 3.5
    expect is_within_a_quarter(morning.worth, 7.5) and is_within_a_quarter(evening.worth, 2.5)

    // Those reports still count once the market stops opening in the evening.
    later = log_in("office")
    estimates = shift_names.map(shift => later.get("/estimates?area=ikeja&shift={shift}").body)
    set_shifts(later, market, ["morning"])
    expect shift_names.map(shift => later.get("/estimates?area=ikeja&shift={shift}").body)
      == estimates
  })
}

// Seasons on the real server, in which Ada follows her morning board between a market and a stop.
import json { Json }
import time { Date }
import server/scenarios { Reply, TestClient, wait }
import ./estimate { Estimate }
import ../scenes {
  add_spot, hire, Hired, log_in, numbers, post_results, shift_names, with_server_at_dawn,
}

with scenarios

// A run of `numbers`. Day 0 is Monday, March 1.
data Report { day: Int, first: Int, end: Int }

type Season {
  office: TestClient,
  ada: Hired,
  market: Text,
  stop: Text,
  day: Int = 0,
  reports: List<Report> = [],
}

// Begins at 07:00 on day 0.
fn with_season(scene: fn(edit Season)) {
  with_server_at_dawn(() => {
    office = log_in("office")
    var season = Season {
      office,
      ada: hire(office, "ada"),
      market: add_spot(office, "Market", 0),
      stop: add_spot(office, "Stop", 2_200),
    }

    scene(edit season)
  })
}

fn Season.report(edit self, promoter: Hired, pitch: Reply, sign_ups: Int) {
  first = @reports.last()?.end else 0
  end = first + sign_ups
  expect promoter.report(pitch.text_at("id"), numbers(first, end)).status() == 200
  @reports.push(Report { day: @day, first, end })
}

// After 31 days, the office posts every other line of each report as in use.
fn Season.end_day(edit self, night: Duration) {
  var in_use = List<Text>(), lapsed = List<Text>()
  for report in @reports.filter(report => report.day == @day - 31) {
    for at, number in numbers(report.first, report.end) {
      if at % 2 == 0 { in_use.push(number) } else { lapsed.push(number) }
    }
  }

  today = Date { year: 2027, month: 3, day: 1 }.plus_days(@day) else panic("that's a date")
  expect post_results(@office, "{today}", in_use, lapsed).status() == 200
  wait(night, jumps: 1)
  @day += 1
  if @day % 20 == 0 {  // before their sessions run out
    @office = log_in("office")
    @ada.client = log_in("ada")
  }
}

data Listing is Json { spot_id: Text, estimate: Estimate }
data Listings is Json { spots: List<Listing> }

fn Season.market_estimate(self) -> Estimate {
  listed = json.decode<Listings>(@office.get("/estimates?area=ikeja&shift=morning").body).spots
  listed.first_where(it => it.spot_id == @market)?.estimate else panic("every spot is listed")
}

fn Season.set_market_days(self, market_days: Str) {
  expect @office.patch("/spots/{@market}", "\{\"market_days\":{market_days}}").status() == 200
}

// A morning on which the market led, and what it brought.
data Lead { day: Int, sign_ups: Int, is_exploratory: Bool }

// `market` is given the day and how many shifts Ada has worked there in this call.
fn Season.follow_board(
  edit self,
  days: Int,
  market: fn(Int, Int) -> Int,
  stop: Int = 10,
) -> List<Lead> {
  var leads = List<Lead>()
  for _ in 0..days {
    first = @ada.client.get("/board?shift=morning").text_at("spots.0.spot_id")
    pitch = @ada.claim_pitch(first, "morning")
    sign_ups = if first == @market { market(@day, leads.size) } else { stop }
    is_exploratory = pitch.json_at("is_exploratory") == "true"
    if first == @market { leads.push(Lead { day: @day, sign_ups, is_exploratory }) }

    wait(5h + 30m, jumps: 1)
    @report(copy @ada, pitch, sign_ups)
    @end_day(18h + 30m)
  }

  leads
}

// ## Slumps

const april_10 = 40

test "a spot that has dried up soon stops leading" {
  set_time_limit(2m)
  with_season(season => {
    leads = season.follow_board(160, (day, _) => if day < april_10 { 30 } else { 0 })
    expect leads.count(lead => lead.day >= april_10) <= 15
  })
}

test "a spot that fades for good soon stops leading" {
  set_time_limit(2m)
  with_season(season => {
    leads = season.follow_board(120, (_, shifts) => {
      (40.0 * F64(0.9).powi(shifts)).floor().to_int() else panic("it's under 40")
    })

    expect leads.count(lead => lead.sign_ups < 10) <= 20
  })
}

test "one festival day doesn't keep a poor spot leading" {
  set_time_limit(2m)
  with_season(season => {
    leads = season.follow_board(120, (_, shifts) => if shifts == 0 { 200 } else { 5 })
    expect leads[1..].size <= 10
  })
}

test "one rainy day doesn't write off a good spot" {
  set_time_limit(2m)
  with_season(season => {
    leads = season.follow_board(120, (day, _) => if day == april_10 { 0 } else { 30 })
    expect leads.count(lead => lead.day > april_10) >= 70
  })
}

test "a spot that shuts for ten days is found again" {
  set_time_limit(2m)
  with_season(season => {
    leads = season.follow_board(160, (day, _) => if 0 <= day - april_10 < 10 { 0 } else { 30 })
    expect leads.count(lead => lead.day >= 100) >= 50
  })
}

// ## Market days

test "a market that's nearly empty on other days leads on just its own, and is rated near the truth" {
  set_time_limit(2m)
  (busy, quiet) = each((80, 0), (60, 2))
  with_season(season => {
    season.set_market_days(`[{"every_days":4,"from":"2027-03-01"}]`)
    var leads = season.follow_board(116, (day, _) => if day % 4 == 0 { busy } else { quiet })
    on_last_market_day = season.market_estimate()
    leads += season.follow_board(4, (day, _) => if day % 4 == 0 { busy } else { quiet })

    expect leads.count(lead => lead.day % 4 != 0) <= 8
    expect leads.count(lead => lead.day % 4 == 0) >= 28
    expect (on_last_market_day.expected_customers / F64(busy / 2) - 1.0).abs() <= 0.15
  })
}

test "a market whose trials miss its market day still leads on that day" {
  set_time_limit(2m)
  saturday = 5
  with_season(season => {
    season.set_market_days(`[{"every_days":7,"from":"2027-03-06"}]`)
    leads = season.follow_board(120, (day, _) => if day % 7 == saturday { 80 } else { 0 })
    expect leads.count(lead => lead.day % 7 == saturday) >= 15
    expect leads.count(lead => lead.day % 7 != saturday) <= 10
    expect leads.count(lead => lead.is_exploratory) == 3
  })
}

// ## Hard work

// It brings 100 when fresh. A shift uses up a fifth, and nine tenths of that is back in 28 days.
type Crowd { freshness: F64 = 1.0, hour: Int = 0 }

fn Crowd.work(edit self, day: Int, shift: Int) -> Int {
  hour = 24 * day + 4 * shift
  found = 1.0 - (1.0 - @freshness) * F64(0.1).pow(F64(hour - @hour) / (24.0 * 28.0))
  self = Crowd { freshness: 0.8 * found, hour }
  (100.0 * found).round().to_int() else panic("it's at most 100")
}

test "a hard-worked spot keeps its figures past 300 shifts, and leads again after a rest" {
  set_time_limit(5m)
  days = each(110, 200)
  with_season(season => {
    var bola = hire(season.office, "bola"), crowd = Crowd {}
    for day in 0..days {
      if day >= days - 20 {
        shown = season.market_estimate()
        expect 40.0 <= shown.worth <= 65.0 and 0.1 <= shown.freshness <= 0.2
        expect 14.0 <= shown.recovery_days <= 56.0
      }

      if day % 20 == 0 { bola.client = log_in("bola") }
      at_market = shift_names.map(shift => season.ada.claim_pitch(season.market, shift))
      at_stop = shift_names.first_items(if day == 0 { 3 } else { 1 })
        .map(shift => bola.claim_pitch(season.stop, shift))
      wait(13h + 30m, jumps: 1)
      for shift, pitch in at_market {
        season.report(copy season.ada, pitch, crowd.work(day, shift))
      }

      for pitch in at_stop { season.report(bola, pitch, 30) }
      season.end_day(10h + 30m)
    }

    expect not season.follow_board(7, (day, _) => crowd.work(day, 0), stop: 30).is_empty()
  })
}

// Helpers for tests that run the real server on a simulated network, disk and clock. A scene starts
// on Monday 2027-03-01, just after 08:00 in Nigeria, as the morning shift begins.
import json
import time
import server/scenarios {
  Reply, TestClient, anonymous, as_user, checkpoint, move_clock, start, wait,
}
import ./main

pub const shift_names: List<Text> = ["morning", "afternoon", "evening"]

pub fn with_new_server(scene: fn()) {
  settings = ["OFFICE_NAME=office", "OFFICE_PASSWORD=office password"]
  scenarios.run(main.main, autostart: false, settings: settings, () => {
    move_clock(-2h)  // The library's clock begins at 10:00.
    start([])
    scene()
  })
}

// Waits for a day of 2027 and a time in Nigeria, as in `wait_until("03-02", "08:59:59")`.
pub fn wait_until(month_and_day: Str, time_of_day: Str) {
  moment = time.parse("2027-{month_and_day}T{time_of_day}+01:00") else panic("that's a time")
  left = moment - Moment.from_ms(checkpoint().at)
  expect left >= 0s
  wait(left, jumps: 1)
}

// The office pays ₦200 for a lasting line, and guarantees ₦1,000.
pub fn with_server(scene: fn()) {
  with_new_server(() => {
    terms = `{"commission_per_line":200,"guarantee":1000}`
    expect log_in("office").put("/terms", terms).status() == 200
    scene()
  })
}

// Begins an hour earlier, at 07:00, and with a guarantee of ₦3,000.
pub fn with_server_at_dawn(scene: fn()) {
  with_new_server(() => {
    move_clock(-1h)
    terms = `{"commission_per_line":200,"guarantee":3000}`
    expect log_in("office").put("/terms", terms).status() == 200
    scene()
  })
}

pub fn log_in(name: Str) -> TestClient {
  login = json.object().put("name", name).put("password", "{name} password").finish()
  as_user(name).with_login(anonymous().post("/login", login))
}

// Returns a refusal's status and code, as in "409 area_full".
pub fn refusal(reply: Reply) -> Text { "{reply.status()} {reply.text_at("error")}" }

// About `meters` north of a place in Lagos.
pub fn latitude_at(meters: Int) -> F64 { 6.6 + F64(meters) / 110_600.0 }

// Returns the new spot's id.
pub fn add_spot_at(office: TestClient, name: Str, latitude: F64, area: Str = "ikeja") -> Text {
  spot = json.object().put("name", name).put("area", area).put("latitude", latitude)
  office.post("/spots", spot.put("longitude", 3.35).finish()).text_at("id")
}

pub fn add_spot(office: TestClient, name: Str, meters: Int, area: Str = "ikeja") -> Text {
  add_spot_at(office, name, latitude_at(meters), area)
}

pub fn correct_spot(office: TestClient, spot_id: Str, meters: Int) -> Reply {
  position = json.object().put("latitude", latitude_at(meters)).put("longitude", 3.35)
  office.patch("/spots/{spot_id}", position.finish())
}

pub fn set_shifts(office: TestClient, spot_id: Str, shifts: List<Text>) {
  body = json.object().put("shifts", shifts).finish()
  expect office.patch("/spots/{spot_id}", body).status() == 200
}

pub data Hired { id: Text, client: TestClient }

// Adds a promoter, and logs them in.
pub fn hire(office: TestClient, name: Str, area: Str = "ikeja") -> Hired {
  promoter = json.object().put("name", name).put("password", "{name} password").put("area", area)
  id = office.post("/promoters", promoter.finish()).text_at("id")
  Hired { id, client: log_in(name) }
}

// An area whose only spot is the market, at 6.5 and 3.35.
pub data Village { office: TestClient, ada: Hired, bola: Hired, market: Text }

pub fn with_village(scene: fn(Village)) {
  with_server_at_dawn(() => {
    office = log_in("office")
    (ada, bola) = (hire(office, "ada"), hire(office, "bola"))
    scene(Village { office, ada, bola, market: add_spot_at(office, "Market", 6.5) })
  })
}

pub fn Hired.claim_pitch(self, spot_id: Str, shift: Str) -> Reply {
  @client.post("/pitches", json.object().put("spot_id", spot_id).put("shift", shift).finish())
}

// Adds a spot, and has a new promoter take all three of today's shifts there, which are its trials.
pub fn add_tried_spot(office: TestClient, name: Str, meters: Int) -> Text {
  (scout, spot) = (hire(office, "scout{meters}"), add_spot(office, name, meters))
  for shift in shift_names { expect scout.claim_pitch(spot, shift).status() == 201 }

  spot
}

// Returns a run of phone numbers, from the `first` up to but not including the `end`.
pub fn numbers(first: Int, end: Int) -> List<Text> {
  List.filled_by(end - first, i => "0803{(first + i).zero_pad(7)}")
}

pub fn Hired.report(self, pitch_id: Str, lines: List<Text>) -> Reply {
  post_report(@client, pitch_id, lines)
}

// Takes from 07:00 to 07:00. She claims a shift, and half an hour after it reports that many new
// lines, unless there are no `sign_ups`. `lines` counts those that have been used.
pub fn Hired.work(self, spot_id: Str, shift: Int, sign_ups: Int?, edit lines: Int) {
  pitch = @claim_pitch(spot_id, shift_names[shift]).text_at("id")
  until_report = 5h + 30m + 4h * shift
  wait(until_report, jumps: 1)
  if sign_ups is some(count) {
    expect @report(pitch, numbers(lines, lines + count)).status() == 200
    lines += count
  }

  wait(24h - until_report, jumps: 1)
}

pub fn post_report(client: TestClient, pitch_id: Str, lines: List<Text>) -> Reply {
  client.post("/pitches/{pitch_id}/sign-ups", json.object().put("lines", lines).finish())
}

pub fn post_results(
  office: TestClient,
  checked_on: Str,
  in_use: List<Text>,
  lapsed: List<Text>,
) -> Reply {
  results = json.object().put("checked_on", checked_on).put("in_use", in_use).put("lapsed", lapsed)
  office.post("/results", results.finish())
}

pub fn names_on(board: Reply) -> List<Text> {
  List.filled_by(board.int_at("spots.size"), i => board.text_at("spots.{i}.name"))
}

// The day's board, in which each option is like "Market morning".
pub fn options_of(promoter: Hired) -> List<Text> {
  board = promoter.client.get("/board/day")
  List.filled_by(board.int_at("options.size"), at => {
    "{board.text_at("options.{at}.name")} {board.text_at("options.{at}.shift")}"
  })
}

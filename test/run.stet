// Runs the built server, with real sockets and files, on the largest inputs that it allows. This
// starts in an empty folder, with the program's path in PROGRAM, a free port in PORT, and its
// address in URL.
import exec
import json { Json }
import settings
import time
import unix
import web

data Login is Json { name: Text, password: Text }
data Session is Json { token: Text }
data Saved is Json { id: Text }
data Listing is Json { spot_id: Text, longitude: F64 }
data Board is Json { spots: List<Listing> }
data DayBoard is Json { options: List<Listing> }
data Claim is Json { spot_id: Text }
data Pitch is Json { longitude: F64, sign_ups: Int, pending: Int, earned: Int }
data Receipt is Json { too_recent: List<Text>, unknown: List<Text> }

fn check(holds: Bool, what: Literal) {
  if not holds { panic("it isn't so that {what}") }
}

// Starts the server, and waits until it says that it's ready.
fn start() -> exec.Child {
  program = settings.program("PROGRAM") else panic("PROGRAM isn't set")
  options = exec.Start {
    output: :pipe,
    error: :inherit,
    overrides: exec.any_environment(),
    settings: [
      exec.EnvVar { name: "OFFICE_NAME", value: "office" },
      exec.EnvVar { name: "OFFICE_PASSWORD", value: "a long password" },
    ],
  }

  :started(server) = exec.start(program, options) else panic("the server didn't start")
  if Exec.stream(server, :output)?.next() is none { panic("the server didn't start") }
  server
}

fn log_in(name: Str) -> web.Client {
  url = settings.url("URL") else panic("URL isn't set")
  var client = web.Client { site: web.site(url) }
  login = json.encode(Login { name, password: "a long password" })
  client.auth = web.bearer_from_secret(client.post_json<Session>("/login", login).token, url)
  client
}

fn numbers(first: Int, count: Int) -> List<Text> {
  List.filled_by(count, i => "+234 803 {(first + i).zero_pad(7)}")
}

fn set_up_full_area(office: web.Client) {
  terms = `{"commission_per_line":200,"guarantee":3000}`
  _ = office.request("/terms", web.Request { method: "PUT", body: :json(terms) })
  _ = office.post_json<Saved>(
    "/promoters",
    `{"name":"ada","password":"a long password","area":"ikeja"}`,
  )
  for at in 0..1_000 {
    spot = json.object()
      .put("name", "Stop {at}")
      .put("area", "ikeja")
      .put("latitude", 6.0 + F64(at) / 200.0)
      .put("longitude", 3.35)
    _ = office.post_json<Saved>("/spots", spot.finish())
  }
}

// The server reads the real clock, so this returns none if today's claims have closed in Nigeria,
// or are about to. Otherwise it's the next shift that can be claimed, and whether that has begun.
fn open_shift() -> (Text, Bool)? {
  now = time.time_of_day(Clock.now() + 1h)
  for (shift, first_hour) in [("morning", 8), ("afternoon", 12), ("evening", 16)] {
    if now.hour < first_hour { return (shift, false) }
    if now.hour == first_hour and now.minute < 57 { return (shift, true) }
  }

  none
}

// Claims the board's first spot, and if the shift has begun, reports all the lines that a pitch can
// have. Returns the pitch's id, and how many lines it was sent.
fn work_shift(shift: Str, has_begun: Bool) -> (Text, Int) {
  ada = log_in("ada")
  board = ada.get_json<Board>("/board?shift={shift}")
  check(board.spots.size == 1_000, "the board has every spot")
  options = ada.get_json<DayBoard>("/board/day").options
  shifts_left = if shift == "morning" { 3 } else if shift == "afternoon" { 2 } else { 1 }
  check(options.size == 1_000 * shifts_left, "the day's board has every spot in each shift left")
  wanted = json.object().put("spot_id", board.spots[0].spot_id).put("shift", shift)
  id = ada.post_json<Saved>("/pitches", wanted.finish()).id
  if not has_begun {
    Log.line("The shift that could be claimed hasn't begun, so reporting wasn't tried.")
    return (id, 0)
  }

  report = json.object().put("lines", numbers(0, 1_000))
  _ = ada.post_json<json.Tree>("/pitches/{id}/sign-ups", report.finish())
  (id, 1_000)
}

fn post_full_batch(office: web.Client) -> Receipt {
  results = json.object()
    .put("checked_on", "{time.date(Clock.now())}")
    .put("in_use", numbers(5_000, 5_000))
    .put("lapsed", numbers(0, 5_000))
  office.post_json<Receipt>("/results", results.finish())
}

// Moves the pitch's spot east of all the others.
fn correct_spot_of(office: web.Client, pitch_id: Str) {
  spot_id = office.get_json<Claim>("/pitches/{pitch_id}").spot_id
  position = `{"latitude":6.5,"longitude":4}`
  _ = office.request("/spots/{spot_id}", web.Request { method: "PATCH", body: :json(position) })
}

fn main() {
  var server = start()
  office = log_in("office")
  set_up_full_area(office)
  worked = open_shift().map(((shift, has_begun)) => work_shift(shift, has_begun))
  if worked is some((id, _)) { correct_spot_of(office, id) }
  receipt = post_full_batch(office)
  check(receipt.too_recent.size + receipt.unknown.size == 10_000, "no new line is judged")

  // It's all really on the disk.
  _ = exec.stop(server, :kill, 0s)
  server = start()
  estimates = office.get_json<Board>("/estimates?area=ikeja&shift=evening")
  check(estimates.spots.size == 1_000, "the spots are kept")
  if worked is some((id, lines)) {
    saved = office.get_json<Pitch>("/pitches/{id}")
    check(
      saved == Pitch { longitude: 4.0, sign_ups: lines, pending: lines, earned: 3_000 },
      "the pitch is kept",
    )
    check(estimates.spots.count(spot => spot.longitude == 4.0) == 1, "the correction is kept")
  } else {
    Log.line("Today's claims have closed in Nigeria, so claiming and reporting weren't tried.")
  }

  // On Windows, :term is a kill.
  stopped = exec.stop(server, :term, 10s)
  check(stopped is :exited(0) or Process.system() is :windows, "the server stops cleanly")
}

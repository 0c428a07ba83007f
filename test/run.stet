// Runs the built server, with real sockets and files, on the largest inputs that it allows. This
// starts in an empty folder, with the program's path in PROGRAM, a free port in PORT, and its
// address in URL.
import exec
import json { Json }
import settings
import time
import unix
import web

data Login is Json { name: Text, password: Text }
data Session is Json { token: Text }
data Saved is Json { id: Text }
data Listing is Json { spot_id: Text }
data Board is Json { spots: List<Listing> }
data Pitch is Json { sign_ups: Int, pending: Int, earned: Int }
data Receipt is Json { too_recent: List<Text>, unknown: List<Text> }

fn check(holds: Bool, what: Literal) {
  if not holds { panic("it isn't so that {what}") }
}

// Starts the server, and waits until it says that it's ready.
fn start() -> exec.Child {
  program = settings.program("PROGRAM") else panic("PROGRAM isn't set")
  options = exec.Start {
    output: :pipe,
    error: :inherit,
    overrides: exec.any_environment(),
    settings: [
      exec.EnvVar { name: "OFFICE_NAME", value: "office" },
      exec.EnvVar { name: "OFFICE_PASSWORD", value: "a long password" },
    ],
  }

  :started(server) = exec.start(program, options) else panic("the server didn't start")
  if Exec.stream(server, :output)?.next() is none { panic("the server didn't start") }
  server
}

fn log_in(name: Str) -> web.Client {
  url = settings.url("URL") else panic("URL isn't set")
  var client = web.Client { site: web.site(url) }
  login = json.encode(Login { name, password: "a long password" })
  client.auth = web.bearer_from_secret(client.post_json<Session>("/login", login).token, url)
  client
}

fn numbers(first: Int, count: Int) -> List<Text> {
  List.filled_by(count, i => "+234 803 {(first + i).zero_pad(7)}")
}

fn set_up_full_area(office: web.Client) {
  terms = `{"commission_per_line":200,"guarantee":3000}`
  _ = office.request("/terms", web.Request { method: "PUT", body: :json(terms) })
  _ = office.post_json<Saved>(
    "/promoters",
    `{"name":"ada","password":"a long password","area":"ikeja"}`,
  )
  for at in 0..1_000 {
    spot = json.object()
      .put("name", "Stop {at}")
      .put("area", "ikeja")
      .put("latitude", 6.0 + F64(at) / 200.0)
      .put("longitude", 3.35)
    _ = office.post_json<Saved>("/spots", spot.finish())
  }
}

// The server reads the real clock, so this returns none if no shift is safely under way in Nigeria.
fn current_shift() -> Text? {
  now = time.time_of_day(Clock.now() + 1h)
  if now.minute >= 57 { return none }
  match now.hour {
    8..=11 => "morning"
    12..=15 => "afternoon"
    16..=19 => "evening"
    else => none
  }
}

// Claims the board's first spot, and reports all the lines that a pitch can have.
fn work_shift(shift: Str) -> Text {
  ada = log_in("ada")
  board = ada.get_json<Board>("/board?shift={shift}")
  check(board.spots.size == 1_000, "the board has every spot")
  wanted = json.object().put("spot_id", board.spots[0].spot_id).put("shift", shift)
  id = ada.post_json<Saved>("/pitches", wanted.finish()).id
  report = json.object().put("lines", numbers(0, 1_000))
  _ = ada.post_json<json.Tree>("/pitches/{id}/sign-ups", report.finish())
  id
}

fn post_full_batch(office: web.Client) -> Receipt {
  results = json.object()
    .put("checked_on", "{time.date(Clock.now())}")
    .put("in_use", numbers(5_000, 5_000))
    .put("lapsed", numbers(0, 5_000))
  office.post_json<Receipt>("/results", results.finish())
}

fn main() {
  var server = start()
  office = log_in("office")
  set_up_full_area(office)
  pitch_id = current_shift().map(shift => work_shift(shift))
  receipt = post_full_batch(office)
  check(receipt.too_recent.size + receipt.unknown.size == 10_000, "no new line is judged")

  // It's all really on the disk.
  _ = exec.stop(server, :kill, 0s)
  server = start()
  estimates = office.get_json<Board>("/estimates?area=ikeja&shift=evening")
  check(estimates.spots.size == 1_000, "the spots are kept")
  if pitch_id is some(id) {
    saved = office.get_json<Pitch>("/pitches/{id}")
    check(saved == Pitch { sign_ups: 1_000, pending: 1_000, earned: 3_000 }, "the report is kept")
  } else {
    Log.line("No shift is under way in Nigeria, so claiming and reporting weren't tried.")
  }

  // On Windows, :term is a kill.
  stopped = exec.stop(server, :term, 10s)
  check(stopped is :exited(0) or Process.system() is :windows, "the server stops cleanly")
}

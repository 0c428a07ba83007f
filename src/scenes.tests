// Helpers for tests that run the real server on a simulated network, disk and clock. A scene starts
// on Monday 2027-03-01, just after 10:00 in Nigeria.
import json
import server/scenarios { Reply, TestClient, anonymous, as_user }
import ./main

pub fn with_new_server(scene: fn()) {
  settings = ["OFFICE_NAME=office", "OFFICE_PASSWORD=office password"]
  scenarios.run(main.main, settings: settings, scene)
}

// The office pays ₦200 for a lasting line, and guarantees ₦1,000.
pub fn with_server(scene: fn()) {
  with_new_server(() => {
    terms = `{"commission_per_line":200,"guarantee":1000}`
    expect log_in("office").put("/terms", terms).status() == 200
    scene()
  })
}

pub fn log_in(name: Str) -> TestClient {
  login = json.object().put("name", name).put("password", "{name} password").finish()
  as_user(name).with_login(anonymous().post("/login", login))
}

// Returns a refusal's status and code, as in "409 area_full".
pub fn refusal(reply: Reply) -> Text { "{reply.status()} {reply.text_at("error")}" }

// Adds a spot that's about `meters` north of one in Lagos, and returns its id.
pub fn add_spot(office: TestClient, name: Str, meters: Int, area: Str = "ikeja") -> Text {
  spot = json.object()
    .put("name", name)
    .put("area", area)
    .put("latitude", 6.6 + F64(meters) / 110_600.0)
    .put("longitude", 3.35)
  office.post("/spots", spot.finish()).text_at("id")
}

pub data Hired { id: Text, client: TestClient }

// Adds a promoter, and logs them in.
pub fn hire(office: TestClient, name: Str, area: Str = "ikeja") -> Hired {
  promoter = json.object().put("name", name).put("password", "{name} password").put("area", area)
  id = office.post("/promoters", promoter.finish()).text_at("id")
  Hired { id, client: log_in(name) }
}

pub fn Hired.claim_pitch(self, spot_id: Str, shift: Str) -> Reply {
  @client.post("/pitches", json.object().put("spot_id", spot_id).put("shift", shift).finish())
}

// Returns a run of phone numbers, from the `first` up to but not including the `end`.
pub fn numbers(first: Int, end: Int) -> List<Text> {
  List.filled_by(end - first, i => "0803{(first + i).zero_pad(7)}")
}

pub fn Hired.report(self, pitch_id: Str, lines: List<Text>) -> Reply {
  @client.post("/pitches/{pitch_id}/sign-ups", json.object().put("lines", lines).finish())
}

pub fn post_results(
  office: TestClient,
  checked_on: Str,
  in_use: List<Text>,
  lapsed: List<Text>,
) -> Reply {
  results = json.object().put("checked_on", checked_on).put("in_use", in_use).put("lapsed", lapsed)
  office.post("/results", results.finish())
}

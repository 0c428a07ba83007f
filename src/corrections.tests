// Tests of correcting a spot's position, by PATCH /spots/:id.
import json
import tasks
import server/scenarios { move_clock, Reply, start, TestClient }
import ./main
import ./scenes {
  add_spot_at, hire, Hired, log_in, numbers, refusal, Village, wait_until, with_server,
  with_village,
}

with scenarios

// The kiosk is 100 m from the market, and the stop is over 2 km from both.
data Town { office: TestClient, ada: Hired, bola: Hired, market: Text, kiosk: Text, stop: Text }

// Begins at 07:00 on March 2.
fn with_town(scene: fn(Town)) {
  with_server(() => {
    wait_until("03-02", "07:00:00")
    office = log_in("office")
    scene(Town {
      office,
      ada: hire(office, "ada"),
      bola: hire(office, "bola"),
      market: add_spot_at(office, "Market", 6.5),
      kiosk: add_spot_at(office, "Kiosk", 6.5009),
      stop: add_spot_at(office, "Stop", 6.52),
    })
  })
}

fn Town.patch_market(self, body: Str) -> Reply { @office.patch("/spots/{@market}", body) }

fn Town.correct_market(self, latitude: F64, longitude: F64) -> Reply {
  @patch_market(json.object().put("latitude", latitude).put("longitude", longitude).finish())
}

fn Town.roster(self, shift: Str) -> Text {
  @office.get("/roster?date=2027-03-02&shift={shift}").json_at("items")
}

// Returns each position that a reply's list gives the market, as in "6.5 3.35".
fn market_positions(reply: Reply, list: Str) -> List<Text> {
  List
    .filled_by(reply.int_at("{list}.size"), at => "{list}.{at}")
    .filter(item => reply.text_at("{item}.name") == "Market")
    .map(item => "{reply.json_at("{item}.latitude")} {reply.json_at("{item}.longitude")}")
}

fn Town.expect_market_shown_at(self, position: Text) {
  expect market_positions(@office.get("/spots"), "items") == [position]
  expect market_positions(@ada.client.get("/board?shift=morning"), "spots") == [position]
  expect market_positions(@ada.client.get("/board/day"), "options") == List.filled(3, position)
  expect market_positions(@office.get("/estimates?area=ikeja&shift=morning"), "spots") == [position]
}

test "a correction is shown everywhere at once, outlasts a restart and can be sent again" {
  with_town(town => {
    _ = town.patch_market(`{"market_days":[{"every_days":4,"from":"2027-03-02"}]}`)
    before = town.office.get("/spots").json_at("items.0")
    town.expect_market_shown_at("6.5 3.35")

    corrected = town.correct_market(6.51, 3.36)
    expect corrected.status() == 200
    expect corrected.body
      == before.replace(`"latitude":6.5,"longitude":3.35`, `"latitude":6.51,"longitude":3.36`)
    town.expect_market_shown_at("6.51 3.36")
    start([])
    town.expect_market_shown_at("6.51 3.36")

    again = town.correct_market(6.51, 3.36)
    expect again.status() == 200 and again.body == corrected.body
  })
}

test "a correction needs the office, a spot and a whole position in Nigeria" {
  with_town(town => {
    listed = town.office.get("/spots").body
    for bad in [
      `"latitude":6.51`,
      `"longitude":3.36`,
      `"latitude":6.51,"longitude":null`,
      `"latitude":3.9,"longitude":3.36`,
      `"latitude":6.51,"longitude":15.1`,
      `"latitude":6.51,"longitude":3.36,"shifts":[]`,
      `"latitude":6.51,"longitude":3.36,"area":"yaba"`,
    ] {
      expect town.patch_market("\{\"name\":\"New\",{bad}}").status() == 400
    }

    good = `{"latitude":6.51,"longitude":3.36}`
    expect town.ada.client.patch("/spots/{town.market}", good).status() == 403
    expect town.office.patch("/spots/nowhere", good).status() == 404
    expect town.office.get("/spots").body == listed

    expect town.patch_market(`{"name":"New"}`).status() == 200
    expect town.office.get("/spots").body == listed.replace("Market", "New")
    for (latitude, longitude) in [(4.0, 2.0), (14.0, 15.0)] {
      expect town.correct_market(latitude, longitude).status() == 200
    }
  })
}

test "a corrected spot keeps its reports, its estimates and the trials that it has used" {
  with_town(town => {
    for week, date in ["03-02", "03-09", "03-16"] {
      wait_until(date, "08:30:00")
      pitch = town.ada.claim_pitch(town.market, "morning").text_at("id")
      expect town.ada.report(pitch, numbers(10 * week, 10 * week + 10)).int_at("added.size") == 10
    }

    wait_until("03-23", "07:00:00")
    before = town.office.get("/estimates?area=ikeja&shift=morning").body
    pitches = town.ada.client.get("/promoters/{town.ada.id}/pitches").body
    expect town.correct_market(6.51, 3.36).status() == 200

    expect town.office.get("/estimates?area=ikeja&shift=morning").body == before.replace(
      `"latitude":6.5,"longitude":3.35,"is_untried":false`,
      `"latitude":6.51,"longitude":3.36,"is_untried":false`,
    )
    town.expect_market_shown_at("6.51 3.36")
    expect town.ada.client.get("/promoters/{town.ada.id}/pitches").body == pitches
    expect town.ada.client.get("/promoters/{town.ada.id}/earnings").int_at("earned") == 3_000
    expect town.ada.claim_pitch(town.market, "morning").json_at("is_exploratory") == "false"
  })
}

test "a corrected spot blocks its new neighbors and not its old, whenever it was claimed" {
  is_claimed_first = each(false, true)
  with_town(town => {
    if not is_claimed_first { expect town.correct_market(6.5209, 3.35).status() == 200 }
    expect town.ada.claim_pitch(town.market, "morning").status() == 201
    if is_claimed_first { expect town.correct_market(6.5209, 3.35).status() == 200 }

    expect refusal(town.bola.claim_pitch(town.market, "morning")) == "409 taken"
    expect refusal(town.bola.claim_pitch(town.stop, "morning")) == "409 taken"
    expect town.bola.claim_pitch(town.kiosk, "morning").status() == 201
  })
}

test "a pitch stands, and is paid, when its spot is corrected" {
  with_town(town => {
    claimed = town.ada.claim_pitch(town.market, "evening")
    pitch = claimed.text_at("id")
    wait_until("03-02", "10:00:00")
    expect town.correct_market(6.51, 3.36).status() == 200
    moved =
      claimed.body.replace(`"latitude":6.5,"longitude":3.35`, `"latitude":6.51,"longitude":3.36`)
    expect town.ada.client.get("/pitches/{pitch}").body == moved
    expect town.roster("evening") == "[{moved}]"

    wait_until("03-02", "16:30:00")
    expect town.ada.report(pitch, numbers(0, 2)).int_at("added.size") == 2
    wait_until("03-02", "20:00:00")
    expect town.ada.client.get("/promoters/{town.ada.id}/earnings").int_at("earned") == 1_000
  })
}

// As in "6.5 3.35". `path` is empty, or ends in a dot.
fn position_in(reply: Reply, path: Str = "") -> Text {
  "{reply.json_at("{path}latitude")} {reply.json_at("{path}longitude")}"
}

fn Town.expect_evening_pitch_at(self, id: Str, position: Str) {
  expect position_in(@ada.client.get("/pitches/{id}")) == position
  expect position_in(@ada.client.get("/promoters/{@ada.id}/pitches"), "items.0.") == position
  expect position_in(@office.get("/roster?date=2027-03-02&shift=evening"), "items.0.") == position
}

test "a pitch shows where it is, and follows a correction until its shift ends" {
  with_town(town => {
    wait_until("03-02", "13:30:00")
    claimed = town.ada.claim_pitch(town.market, "evening")
    pitch = claimed.text_at("id")
    expect position_in(claimed) == "6.5 3.35"

    expect town.correct_market(6.4865, 3.35).status() == 200
    town.expect_evening_pitch_at(pitch, "6.4865 3.35")
    start([])
    town.expect_evening_pitch_at(pitch, "6.4865 3.35")

    wait_until("03-02", "20:30:00")
    expect town.correct_market(6.49, 3.36).status() == 200
    town.expect_evening_pitch_at(pitch, "6.4865 3.35")
    expect town.bola.client.get("/pitches/{pitch}").status() == 404
  })
}

// If the first reply was lost, this is the only one that she sees.
test "a claim that's sent again with its key gets the first reply, but with the corrected position" {
  with_town(town => {
    keyed = Hired { ..town.ada, client: town.ada.client.with_header("Idempotency-Key", "tuesday") }
    first = keyed.claim_pitch(town.market, "evening")
    unchanged = keyed.claim_pitch(town.market, "evening")
    expect unchanged.body == first.body and unchanged.contains("x-already-done")

    expect town.patch_market(`{"name":"New","latitude":6.4865,"longitude":3.36}`).status() == 200
    again = keyed.claim_pitch(town.market, "evening")
    expect again.status() == 201 and position_in(again) == "6.4865 3.36"
    expect again.body.replace(`6.4865,"longitude":3.36`, `6.5,"longitude":3.35`) == first.body

    expect town.ada.client.delete("/pitches/{first.text_at("id")}").status() == 204
    expect keyed.claim_pitch(town.market, "evening").body == first.body
    expect town.roster("evening") == "[]"
  })
}

test "a claim that's sent again after its shift and a restart shows where the pitch ended" {
  with_village((Village { office, ada, market, .. }) => {
    keyed = Hired { ..ada, client: ada.client.with_header("Idempotency-Key", "monday") }
    wait_until("03-01", "13:30:00")
    first = keyed.claim_pitch(market, "evening")
    expect office.patch("/spots/{market}", `{"latitude":6.4865,"longitude":3.35}`).status() == 200
    wait_until("03-01", "20:30:00")
    expect office.patch("/spots/{market}", `{"latitude":6.49,"longitude":3.36}`).status() == 200
    start([])

    again = keyed.claim_pitch(market, "evening")
    expect again.status() == 201 and position_in(again) == "6.4865 3.35"
    expect again.body == first.body.replace(`"latitude":6.5,`, `"latitude":6.4865,`)
    expect ada.client.get("/promoters/{ada.id}/pitches").int_at("items.size") == 1
  })
}

test "a correction that would put promoters side by side changes nothing, even across areas" {
  with_town(town => {
    over_the_road = add_spot_at(town.office, "Over the road", 6.52, area: "yaba")
    chi = hire(town.office, "chi", area: "yaba")
    for shift in ["morning", "evening"] {
      expect town.ada.claim_pitch(town.market, shift).status() == 201
    }

    in_the_way = chi.claim_pitch(over_the_road, "evening").text_at("id")
    (listed, roster) = (town.office.get("/spots").body, town.roster("evening"))
    body = `{"name":"New","is_open":false,"latitude":6.5209,"longitude":3.35}`
    refused = town.patch_market(body)
    expect refusal(refused) == "409 taken" and refused.contains("evening")
    expect town.office.get("/spots").body == listed and town.roster("evening") == roster

    // Ada's morning pitch had room to move, but hasn't.
    expect refusal(town.bola.claim_pitch(town.kiosk, "morning")) == "409 taken"
    expect town.bola.claim_pitch(town.stop, "afternoon").status() == 201

    expect town.office.delete("/pitches/{in_the_way}").status() == 204
    expect town.patch_market(body).status() == 200
  })
}

test "a pitch blocks a correction until its shift ends" {
  with_town(town => {
    expect town.ada.claim_pitch(town.market, "morning").status() == 201
    expect town.bola.claim_pitch(town.stop, "morning").status() == 201

    // She isn't in her own way.
    for _ in 0..2 { expect town.correct_market(6.5001, 3.35).status() == 200 }

    wait_until("03-02", "11:59:59")
    expect refusal(town.correct_market(6.5209, 3.35)) == "409 taken"
    wait_until("03-02", "12:00:00")
    roster = town.roster("morning")
    expect town.correct_market(6.5209, 3.35).status() == 200
    expect town.roster("morning") == roster
  })
}

test "a pitch that a correction left behind still has its spot if the clock is set back" {
  with_town(town => {
    expect town.ada.claim_pitch(town.market, "morning").status() == 201
    wait_until("03-02", "12:00:00")
    expect town.correct_market(6.5209, 3.35).status() == 200
    move_clock(-5h)
    for spot in [town.market, town.kiosk, town.stop] {
      expect refusal(town.bola.claim_pitch(spot, "morning")) == "409 taken"
    }

    expect town.bola.client.get("/board?shift=morning").json_at("spots") == "[]"
    expect town.correct_market(6.5209, 3.35).status() == 200
  })
}

test "when a correction races a claim beside its new position, just one gets through" {
  with_town(town => {
    expect town.ada.claim_pitch(town.market, "morning").status() == 201
    (corrected, claimed) = simulate(only: [], () => {
      tasks.all(
        () => town.correct_market(6.5209, 3.35),
        () => town.bola.claim_pitch(town.stop, "morning"),
      )
    })

    if corrected.status() == 200 {
      expect refusal(claimed) == "409 taken"
    } else {
      expect refusal(corrected) == "409 taken" and claimed.status() == 201
    }
  })
}

test "a claim that races its spot's correction ends up at the corrected place" {
  with_town(town => {
    (corrected, claimed) = simulate(only: [], () => {
      tasks.all(
        () => town.correct_market(6.5209, 3.35),
        () => town.ada.claim_pitch(town.market, "morning"),
      )
    })

    expect corrected.status() == 200 and claimed.status() == 201
    expect refusal(town.bola.claim_pitch(town.stop, "morning")) == "409 taken"
    expect town.bola.claim_pitch(town.kiosk, "morning").status() == 201
  })
}

// The last release before corrections wrote these files. They have the town's three spots, and the
// market is closed and has only mornings. A test can't check a real password's hash, so the scene
// makes a new office account.
const data_before_corrections = embed "data_before_corrections/"

test "a closed spot in older data can be corrected, alone or with its other fields" {
  settings = ["OFFICE_NAME=office2", "OFFICE_PASSWORD=office2 password"]
  scenarios.run(main.main, autostart: false, settings: settings, () => {
    for (name, bytes) in data_before_corrections { scenarios.write_file("data/{name}", bytes) }
    start([])
    office = log_in("office2")
    path = "/spots/{office.get("/spots").text_at("items.0.id")}"
    fields = ["name", "latitude", "longitude", "is_open", "shifts"]

    corrected = office.patch(path, `{"latitude":6.51,"longitude":3.36}`)
    expect corrected.status() == 200
    expect fields.map(field => corrected.json_at(field))
      == [`"Market"`, "6.51", "3.36", "false", `["morning"]`]

    body = `{"name":"New","is_open":true,"latitude":6.505,"longitude":3.355}`
    expect office.patch(path, body).status() == 200
    start([])
    listed = office.get("/spots")
    expect fields.map(field => listed.json_at("items.0.{field}"))
      == [`"New"`, "6.505", "3.355", "true", `["morning"]`]
  })
}

import server/scenarios { anonymous, start }
import ./main
import ./scenes { add_spot, log_in, refusal, wait_until, with_server }

with scenarios

const oshodi = `{"name":"Oshodi","area":"ikeja","latitude":6.55550049,"longitude":3.3436}`

test "the office adds a spot, and a stranger can't" {
  with_server(() => {
    added = log_in("office").post("/spots", oshodi)
    expect added.status() == 201 and added.text_at("name") == "Oshodi"
    expect added.json_at("latitude") == "6.5555" and added.json_at("longitude") == "3.3436"
    expect anonymous().post("/spots", oshodi).status() == 401
  })
}

test "a spot can be added with its market days" {
  with_server(() => {
    cycles = `[{"every_days":5,"from":"2027-01-04"}]`
    added = log_in("office").post("/spots", oshodi.replace("}", ",\"market_days\":{cycles}}"))
    expect added.text_at("area") == "ikeja" and added.json_at("market_days") == cycles
  })
}

test "a spot needs a name, a plainly spelled area and a position in Nigeria" {
  with_server(() => {
    office = log_in("office")
    for (good, bad) in [
      ("Oshodi", " "),
      ("ikeja", "Ikeja"),
      ("6.555", "3.555"),
      ("3.34", "-3.34"),
    ] {
      expect office.post("/spots", oshodi.replace(good, bad)).status() == 400
    }
  })
}

fn oshodi_with_cycles(count: Int, every_days: Int) -> Text {
  cycles = List.filled(count, "\{\"every_days\":{every_days},\"from\":\"2027-03-01\"}")
  oshodi.replace("}", ",\"market_days\":[{cycles.join(",")}]}")
}

test "a spot's name, area and market days can be at their limits, but not past them" {
  with_server(() => {
    office = log_in("office")
    for (at_limit, past_it) in [
      (oshodi.replace("Oshodi", "ọ".repeat(120)), oshodi.replace("Oshodi", "ọ".repeat(121))),
      (oshodi.replace("ikeja", "a".repeat(64)), oshodi.replace("ikeja", "a".repeat(65))),
      (oshodi_with_cycles(1, every_days: 2), oshodi_with_cycles(1, every_days: 1)),
      (oshodi_with_cycles(1, every_days: 31), oshodi_with_cycles(1, every_days: 32)),
      (oshodi_with_cycles(7, every_days: 7), oshodi_with_cycles(8, every_days: 7)),
    ] {
      expect office.post("/spots", at_limit).status() == 201
      expect office.post("/spots", past_it).status() == 400
    }
  })
}

test "a full area takes no more spots, but another area does" {
  with_server(() => {
    office = log_in("office")
    for number in 0..max_spots_per_area { _ = add_spot(office, "Stop {number}", number) }
    expect refusal(office.post("/spots", oshodi)) == "409 area_full"
    expect office.post("/spots", oshodi.replace("ikeja", "yaba")).status() == 201
  })
}

test "the office sets a spot's market days and closes it, but can't send half a position" {
  with_server(() => {
    office = log_in("office")
    id = add_spot(office, "Oshodi", 0)
    cycles = `[{"every_days":4,"from":"2027-03-02"}]`
    expect office.patch("/spots/{id}", "\{\"market_days\":{cycles}}").status() == 200
    expect office.patch("/spots/{id}", `{"is_open":false,"name":"Old Oshodi"}`).status() == 200
    expect office.patch("/spots/{id}", `{"latitude":7}`).status() == 400
    expect office.patch("/spots/nowhere", `{"is_open":false}`).status() == 404

    listed = office.get("/spots")
    expect listed.json_at("items.0.market_days") == cycles
    expect listed.text_at("items.0.name") == "Old Oshodi"
    expect listed.json_at("items.0.is_open") == "false"
  })
}

const all_shifts = `["morning","afternoon","evening"]`

fn oshodi_open_for(shifts: Str) -> Text { oshodi.replace("}", ",\"shifts\":{shifts}}") }

test "a spot shows its shifts in order of time, and has all three unless it's given some" {
  with_server(() => {
    office = log_in("office")
    expect office.post("/spots", oshodi).json_at("shifts") == all_shifts
    added = office.post("/spots", oshodi_open_for(`["evening","morning"]`))
    expect added.json_at("shifts") == `["morning","evening"]`

    path = "/spots/{added.text_at("id")}"
    expect office.patch(path, `{"name":"Old Oshodi"}`).json_at("shifts") == `["morning","evening"]`
    start([])
    expect office.get("/spots").json_at("items.1.shifts") == `["morning","evening"]`
    expect office.patch(path, `{"shifts":["evening","afternoon"]}`).json_at("shifts")
      == `["afternoon","evening"]`
  })
}

test "no shifts, a repeat or an unknown name is refused, and changes nothing" {
  with_server(() => {
    office = log_in("office")
    id = office.post("/spots", oshodi_open_for(`["evening","morning"]`)).text_at("id")
    listed = office.get("/spots").body
    for bad in [`[]`, `["morning","morning"]`, `["evening","morning","evening"]`, `["night"]`] {
      expect office.post("/spots", oshodi_open_for(bad)).status() == 400
      expect office.patch("/spots/{id}", "\{\"name\":\"New\",\"shifts\":{bad}}").status() == 400
      expect office.get("/spots").body == listed
    }
  })
}

// The last release before spots had shifts wrote these files, in a scene. Ada worked the market on
// the morning and evening of March 1, and was paid on the 31st. The stop is closed.
const data_before_shifts = embed "data_before_shifts/"

test "older data opens with all three shifts on every spot, and its pitches, lines and pay" {
  scenarios.run(main.main, autostart: false, () => {
    for (name, bytes) in data_before_shifts { scenarios.write_file("data/{name}", bytes) }
    wait_until("04-01", "07:00:00")
    start([])

    office = log_in("office")
    spots = office.get("/spots")
    expect spots.int_at("items.size") == 2 and spots.json_at("items.1.is_open") == "false"
    for at in 0..2 { expect spots.json_at("items.{at}.shifts") == all_shifts }

    pitch = office.get("/roster?date=2027-03-01&shift=morning")
    figures = ["sign_ups", "kept", "lost", "earned", "paid"]
    expect figures.map(field => pitch.int_at("items.0.{field}")) == [10, 7, 2, 1_400, 1_400]
    expect ["latitude", "longitude"].map(field => pitch.json_at("items.0.{field}"))
      == ["6.6", "3.35"]
    lines = office.get("/pitches/{pitch.text_at("items.0.id")}/sign-ups")
    expect [6, 7, 9].map(at => lines.text_at("items.{at}.verdict")) == ["kept", "lost", "pending"]
    expect office.get("/promoters/{pitch.text_at("items.0.promoter_id")}/earnings").body
      == `{"commission":1400,"top_up":1000,"earned":2400,"paid":2400,"due":0,"pending_lines":2}`
  })
}

import server/scenarios { anonymous }
import ./scenes { add_spot, log_in, refusal, with_server }

with scenarios

const oshodi = `{"name":"Oshodi","area":"ikeja","latitude":6.55550049,"longitude":3.3436}`

test "the office adds a spot, and a stranger can't" {
  with_server(() => {
    added = log_in("office").post("/spots", oshodi)
    expect added.status() == 201 and added.text_at("name") == "Oshodi"
    expect added.json_at("latitude") == "6.5555" and added.json_at("longitude") == "3.3436"
    expect anonymous().post("/spots", oshodi).status() == 401
  })
}

test "a spot can be added with its market days" {
  with_server(() => {
    cycles = `[{"every_days":5,"from":"2027-01-04"}]`
    added = log_in("office").post("/spots", oshodi.replace("}", ",\"market_days\":{cycles}}"))
    expect added.text_at("area") == "ikeja" and added.json_at("market_days") == cycles
  })
}

test "a spot needs a name, a plainly spelled area and a position in Nigeria" {
  with_server(() => {
    office = log_in("office")
    for (good, bad) in [
      ("Oshodi", " "),
      ("ikeja", "Ikeja"),
      ("6.555", "3.555"),
      ("3.34", "-3.34"),
    ] {
      expect office.post("/spots", oshodi.replace(good, bad)).status() == 400
    }
  })
}

test "a full area takes no more spots, but another area does" {
  with_server(() => {
    office = log_in("office")
    for number in 0..max_spots_per_area { _ = add_spot(office, "Stop {number}", number) }
    expect refusal(office.post("/spots", oshodi)) == "409 area_full"
    expect office.post("/spots", oshodi.replace("ikeja", "yaba")).status() == 201
  })
}

test "the office sets a spot's market days and closes it, but can't move it" {
  with_server(() => {
    office = log_in("office")
    id = add_spot(office, "Oshodi", 0)
    cycles = `[{"every_days":4,"from":"2027-03-02"}]`
    expect office.patch("/spots/{id}", "\{\"market_days\":{cycles}}").status() == 200
    expect office.patch("/spots/{id}", `{"is_open":false,"name":"Old Oshodi"}`).status() == 200
    expect office.patch("/spots/{id}", `{"latitude":7}`).status() == 400
    expect office.patch("/spots/nowhere", `{"is_open":false}`).status() == 404

    listed = office.get("/spots")
    expect listed.json_at("items.0.market_days") == cycles
    expect listed.text_at("items.0.name") == "Old Oshodi"
    expect listed.json_at("items.0.is_open") == "false"
  })
}

import tasks
import server/scenarios { day, wait }
import ./scenes {
  add_spot, hire, log_in, numbers, refusal, set_shifts, shift_names, Village, wait_until,
  with_server, with_village,
}

with scenarios

test "a promoter claims one spot in each of today's shifts that's open to claims" {
  with_server(() => {
    office = log_in("office")
    (ada, market, stop) =
      (hire(office, "ada"), add_spot(office, "Market", 0), add_spot(office, "Stop", 900))
    claimed = ada.claim_pitch(market, "afternoon")
    expect claimed.status() == 201 and claimed.text_at("date") == "2027-03-01"
    expect ada.client.get("/pitches/{claimed.text_at("id")}").body == claimed.body
    expect refusal(ada.claim_pitch(stop, "afternoon")) == "409 already_placed"

    wait_until("03-01", "12:00:00")
    expect refusal(ada.claim_pitch(stop, "morning")) == "409 shift_over"
    expect ada.claim_pitch(stop, "evening").status() == 201
    expect ada.client.get("/promoters/{ada.id}/pitches").text_at("items.0.spot_name") == "Stop"
  })
}

test "a last-minute claim can't earn a guarantee, or use up a spot's trials" {
  with_server(() => {
    office = log_in("office")
    (ada, market) = (hire(office, "ada"), add_spot(office, "Market", 0))
    for (shift, at) in [
      ("morning", "11:59:00"),
      ("afternoon", "15:59:00"),
      ("evening", "19:59:00"),
    ] {
      wait_until("03-01", at)
      late = ada.claim_pitch(market, shift)
      expect late.status() == 409 and refusal(late) == "409 claims_closed"
    }

    wait_until("03-02", "08:00:00")
    expect ada.client.get("/promoters/{ada.id}/earnings").int_at("earned") == 0
    expect ada.claim_pitch(market, "morning").json_at("is_exploratory") == "true"
  })
}

test "a claim in time earns the guarantee and counts as a trial, even with no report" {
  with_server(() => {
    office = log_in("office")
    (ada, market) = (hire(office, "ada"), add_spot(office, "Market", 0))
    wait_until("03-01", "08:59:59")
    expect ada.claim_pitch(market, "morning").status() == 201
    wait_until("03-01", "12:00:00")
    expect ada.client.get("/promoters/{ada.id}/earnings").int_at("earned") == 1_000

    wait_until("03-08", "08:00:00")
    later = shift_names.map(shift => ada.claim_pitch(market, shift))
    expect later.map(pitch => pitch.json_at("is_exploratory")) == ["true", "true", "false"]
  })
}

test "a spot has to be open and in the promoter's area" {
  with_server(() => {
    office = log_in("office")
    (ada, market) = (hire(office, "ada"), add_spot(office, "Market", 0))
    far = add_spot(office, "Far", 9_000, area: "yaba")
    expect office.patch("/spots/{market}", `{"is_open":false}`).status() == 200
    expect refusal(ada.claim_pitch(market, "evening")) == "409 closed"
    expect refusal(ada.claim_pitch(far, "evening")) == "409 other_area"
    expect ada.claim_pitch("nowhere", "evening").status() == 404
  })
}

test "a spot can't be claimed in its off hours, and only the office's estimates list it" {
  with_server(() => {
    office = log_in("office")
    (ada, market) = (hire(office, "ada"), add_spot(office, "Market", 0))
    set_shifts(office, market, ["evening", "morning"])
    wait_until("03-02", "07:00:00")
    expect refusal(ada.claim_pitch(market, "afternoon")) == "409 off_hours"
    expect ada.client.get("/board?shift=afternoon").json_at("spots") == "[]"
    expect ada.client.get("/board?shift=evening").text_at("spots.0.spot_id") == market
    expect office.get("/estimates?area=ikeja&shift=afternoon").text_at("spots.0.spot_id") == market

    expect office.patch("/spots/{market}", `{"is_open":false}`).status() == 200
    expect refusal(ada.claim_pitch(market, "afternoon")) == "409 closed"
  })
}

test "a pitch stands, and is paid, when its spot stops opening for that shift" {
  with_server(() => {
    office = log_in("office")
    (ada, bola) = (hire(office, "ada"), hire(office, "bola"))
    (market, kiosk) = (add_spot(office, "Market", 0), add_spot(office, "Kiosk", 100))
    wait_until("03-02", "07:00:00")
    claimed = ada.claim_pitch(market, "evening")
    pitch = claimed.text_at("id")

    set_shifts(office, market, ["morning"])
    expect refusal(bola.claim_pitch(market, "evening")) == "409 off_hours"
    expect refusal(bola.claim_pitch(kiosk, "evening")) == "409 taken"
    expect ada.client.get("/pitches/{pitch}").body == claimed.body
    expect office.get("/roster?date=2027-03-02&shift=evening").json_at("items.0") == claimed.body

    wait_until("03-02", "16:30:00")
    expect ada.report(pitch, numbers(0, 2)).int_at("added.size") == 2
    wait_until("03-02", "20:00:00")
    expect ada.client.get("/promoters/{ada.id}/earnings").int_at("earned") == 1_000
  })
}

test "a claim that races a change of shifts either stands or is refused" {
  with_server(() => {
    office = log_in("office")
    (ada, market) = (hire(office, "ada"), add_spot(office, "Market", 0))
    (claimed, _) = simulate(only: [], () => {
      tasks.all(
        () => ada.claim_pitch(market, "evening"),
        () => set_shifts(office, market, ["morning"]),
      )
    })

    roster = office.get("/roster?date=2027-03-01&shift=evening").json_at("items")
    if claimed.status() == 201 {
      expect roster == "[{claimed.body}]"
    } else {
      expect refusal(claimed) == "409 off_hours" and roster == "[]"
    }
  })
}

test "a pitch blocks its neighbors in that shift alone, even in another area" {
  with_server(() => {
    office = log_in("office")
    (ada, bola, chi) =
      (hire(office, "ada"), hire(office, "bola"), hire(office, "chi", area: "yaba"))
    (market, gate) = (add_spot(office, "Market", 0), add_spot(office, "Gate", 290))
    over_the_road = add_spot(office, "Over the road", -50, area: "yaba")
    expect ada.claim_pitch(market, "afternoon").status() == 201

    expect refusal(bola.claim_pitch(market, "afternoon")) == "409 taken"
    expect refusal(bola.claim_pitch(gate, "afternoon")) == "409 taken"
    expect refusal(chi.claim_pitch(over_the_road, "afternoon")) == "409 taken"
    expect bola.claim_pitch(add_spot(office, "Stop", 320), "afternoon").status() == 201
    expect bola.claim_pitch(gate, "evening").status() == 201

    wait(day)
    expect chi.claim_pitch(over_the_road, "afternoon").status() == 201
  })
}

test "when promoters race for neighboring spots, just one is placed" {
  with_server(() => {
    office = log_in("office")
    promoters = ["ada", "bola", "chi"].map(name => hire(office, name))
    spots = [0, 100, 200].map(meters => add_spot(office, "Stop", meters))
    statuses = simulate(only: [], () => {
      tasks.map_index(3, i => promoters[i].claim_pitch(spots[i], "evening").status())
    })

    expect statuses.sorted() == [201, 409, 409]
  })
}

test "canceling frees the place, until the shift begins" {
  with_server(() => {
    office = log_in("office")
    (ada, bola) = (hire(office, "ada"), hire(office, "bola"))
    market = add_spot(office, "Market", 0)
    first = ada.claim_pitch(market, "afternoon").text_at("id")
    expect bola.client.delete("/pitches/{first}").status() == 404
    expect ada.client.delete("/pitches/{first}").status() == 204

    second = bola.claim_pitch(market, "afternoon").text_at("id")
    evening = bola.claim_pitch(market, "evening").text_at("id")
    wait_until("03-01", "12:00:00")
    expect refusal(bola.client.delete("/pitches/{second}")) == "409 shift_begun"
    expect refusal(office.delete("/pitches/{second}")) == "409 shift_begun"
    expect office.delete("/pitches/{evening}").status() == 204

    placed = office.get("/roster?date=2027-03-01&shift=afternoon")
    expect placed.int_at("items.size") == 1 and placed.text_at("items.0.promoter_id") == bola.id
    expect office.get("/roster?date=2027-03-01&shift=evening").int_at("items.size") == 0
  })
}

test "canceled trials come back, and a regular pitch stays regular" {
  with_village((Village { office, ada, bola, market }) => {
    expect ada.claim_pitch(market, "morning").status() == 201
    wait_until("03-02", "07:00:00")
    claimed = shift_names.map(shift => ada.claim_pitch(market, shift))
    expect claimed.map(pitch => pitch.json_at("is_exploratory")) == ["true", "true", "false"]
    for trial in claimed[..2] {
      expect office.delete("/pitches/{trial.text_at("id")}").status() == 204
    }

    evening = ada.client.get("/pitches/{claimed[2].text_at("id")}")
    expect evening.json_at("is_exploratory") == "false" and not evening.body.contains("guarantee")

    morning = bola.claim_pitch(market, "morning")
    expect morning.json_at("is_exploratory") == "true" and morning.int_at("guarantee") == 3_000
    expect bola.claim_pitch(market, "afternoon").json_at("is_exploratory") == "false"
  })
}

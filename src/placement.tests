import server/scenarios { day, TestClient, wait }
import ./scenes { add_spot, hire, Hired, log_in, refusal, set_shifts, wait_until, with_server }

with scenarios

// Ada works the market's three trial shifts and then four regular ones. It's then a new morning.
fn set_up_regular(office: TestClient) -> (Hired, Text) {
  (ada, market) = (hire(office, "ada"), add_spot(office, "Market", 0))
  for _ in 0..7 {
    expect ada.claim_pitch(market, "morning").status() == 201
    wait(day)
  }

  (ada, market)
}

test "after four regular shifts, the next is reserved for an untried spot" {
  with_server(() => {
    office = log_in("office")
    stop = add_spot(office, "New stop", 900)
    (ada, market) = set_up_regular(office)
    expect refusal(ada.claim_pitch(market, "morning")) == "409 reserved"
    expect hire(office, "bola").claim_pitch(market, "morning").status() == 201
    expect ada.claim_pitch(stop, "morning").int_at("guarantee") == 1_000
    expect ada.claim_pitch(market, "afternoon").status() == 201
  })
}

test "a turn to explore waits until there's an untried spot to go to" {
  with_server(() => {
    office = log_in("office")
    (ada, market) = set_up_regular(office)
    _ = add_spot(office, "Elsewhere", 5_000, area: "yaba")
    _ = office.patch("/spots/{add_spot(office, "Closed", 2_000)}", `{"is_open":false}`)
    stop = add_spot(office, "New stop", 900)
    expect hire(office, "bola").claim_pitch(stop, "morning").status() == 201

    expect ada.claim_pitch(market, "morning").status() == 201
    expect refusal(ada.claim_pitch(market, "afternoon")) == "409 reserved"
  })
}

test "an untried spot reserves only the shifts that it's open for" {
  with_server(() => {
    office = log_in("office")
    (ada, market) = set_up_regular(office)
    stop = add_spot(office, "New stop", 900)
    set_shifts(office, stop, ["evening"])
    expect refusal(ada.claim_pitch(stop, "morning")) == "409 off_hours"
    expect ada.claim_pitch(market, "morning").json_at("is_exploratory") == "false"
    expect refusal(ada.claim_pitch(market, "evening")) == "409 reserved"
    expect ada.claim_pitch(stop, "evening").json_at("is_exploratory") == "true"
  })
}

test "a promoter can't dodge their turn by claiming it and then canceling" {
  with_server(() => {
    office = log_in("office")
    (ada, market) = set_up_regular(office)
    trial = ada.claim_pitch(add_spot(office, "New stop", 900), "evening").text_at("id")
    regular = ada.claim_pitch(market, "afternoon").text_at("id")
    expect refusal(ada.client.delete("/pitches/{trial}")) == "409 later_pitch"

    for pitch in [regular, trial] { expect ada.client.delete("/pitches/{pitch}").status() == 204 }
    expect refusal(ada.claim_pitch(market, "afternoon")) == "409 reserved"
  })
}

test "the office can excuse a promoter from their turn" {
  with_server(() => {
    office = log_in("office")
    (ada, market) = set_up_regular(office)
    trial = ada.claim_pitch(add_spot(office, "New stop", 900), "evening").text_at("id")
    expect ada.claim_pitch(market, "morning").status() == 201
    expect office.delete("/pitches/{trial}").status() == 204
  })
}

test "claims close an hour into the shift, whose board is then empty and not reserved" {
  with_server(() => {
    office = log_in("office")
    stop = add_spot(office, "New stop", 900)
    (ada, market) = set_up_regular(office)
    wait_until("03-08", "09:00:00")
    for spot in [market, stop] {
      late = ada.claim_pitch(spot, "morning")
      expect late.status() == 409 and refusal(late) == "409 claims_closed"
    }

    morning = ada.client.get("/board?shift=morning")
    expect morning.json_at("spots") == "[]" and morning.json_at("is_reserved") == "false"
    expect ada.client.get("/board?shift=afternoon").json_at("is_reserved") == "true"
    expect office.get("/estimates?area=ikeja&shift=morning").int_at("spots.size") == 2

    wait_until("03-08", "12:00:00")
    expect refusal(ada.claim_pitch(stop, "morning")) == "409 shift_over"

    bola = hire(office, "bola")
    for (shift, last_second, closing) in [
      ("afternoon", "12:59:59", "13:00:00"),
      ("evening", "16:59:59", "17:00:00"),
    ] {
      wait_until("03-08", last_second)
      expect ada.claim_pitch(stop, shift).status() == 201
      wait_until("03-08", closing)
      expect refusal(bola.claim_pitch(market, shift)) == "409 claims_closed"

      // That comes before `already_placed`.
      expect refusal(ada.claim_pitch(market, shift)) == "409 claims_closed"
    }
  })
}

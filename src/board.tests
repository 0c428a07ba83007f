import server/scenarios { day, Reply, wait }
import ./pay { Terms }
import ./scenes { add_spot, hire, log_in, numbers, post_results, refusal, with_server }
import ./state { Pitch }

fn names_on(board: Reply) -> List<Text> {
  List.filled_by(board.int_at("spots.size"), i => board.text_at("spots.{i}.name"))
}

test "the board lists only what can be claimed, with today's market first" with scenarios {
  with_server(() => {
    office = log_in("office")
    (ada, bola) = (hire(office, "ada"), hire(office, "bola"))
    stop = add_spot(office, "Stop", 0)
    _ = add_spot(office, "Kiosk", 100)
    _ = add_spot(office, "Park", 1_000)
    _ = add_spot(office, "Elsewhere", 9_000, area: "yaba")
    market = add_spot(office, "Market", 2_000)
    _ = office.patch("/spots/{market}", `{"market_days":[{"every_days":4,"from":"2027-02-25"}]}`)
    expect names_on(ada.client.get("/board?shift=morning")) == ["Market", "Stop", "Kiosk", "Park"]

    _ = bola.claim_pitch(stop, "morning")
    expect names_on(ada.client.get("/board?shift=morning")) == ["Market", "Park"]
    expect names_on(bola.client.get("/board?shift=morning")).is_empty()
    expect names_on(office.get("/estimates?area=ikeja&shift=morning")).size == 4
    expect refusal(office.get("/board?shift=morning")) == "403 not_a_promoter"

    // Bola's morning will have worn the stop by the afternoon.
    expect names_on(ada.client.get("/board?shift=afternoon")) == ["Market", "Kiosk", "Park", "Stop"]
    wait(day)
    expect names_on(ada.client.get("/board?shift=morning")) == ["Kiosk", "Park", "Market", "Stop"]
  })
}

test "a busy spot leads while its lines are pending, and drops when they lapse" with scenarios {
  with_server(() => {
    office = log_in("office")
    ada = hire(office, "ada")
    (steady, busy) = (add_spot(office, "Steady", 0), add_spot(office, "Busy", 1_000))
    _ = ada.report(ada.claim_pitch(steady, "morning").text_at("id"), numbers(0, 20))
    wait(10 * day)
    _ = ada.report(ada.claim_pitch(busy, "morning").text_at("id"), numbers(20, 60))

    wait(20 * day)
    later = log_in("office")
    _ = post_results(later, "2027-03-31", numbers(0, 18), numbers(18, 60))
    expect names_on(later.get("/estimates?area=ikeja&shift=evening")) == ["Busy", "Steady"]

    wait(10 * day)
    _ = post_results(later, "2027-04-10", [], numbers(20, 60))
    expect names_on(later.get("/estimates?area=ikeja&shift=evening")) == ["Steady", "Busy"]
  })
}

test "a reserved shift's board has only untried spots" with scenarios {
  with_server(() => {
    office = log_in("office")
    (ada, market) = (hire(office, "ada"), add_spot(office, "Market", 0))
    _ = add_spot(office, "New stop", 1_000)
    for _ in 0..7 {
      expect ada.client.get("/board?shift=morning").json_at("is_reserved") == "false"
      _ = ada.claim_pitch(market, "morning")
      wait(day)
    }

    board = ada.client.get("/board?shift=morning")
    expect board.json_at("is_reserved") == "true" and names_on(board) == ["New stop"]
  })
}

fn morning_of(day_number: Int) -> Slot {
  Slot { date: Date.from_day_number(day_number), shift: :morning }
}

test "a long history is cut, and a shift under way isn't evidence yet" {
  spot = Spot { name: "Stop", area: "ikeja", position: geography.Position.at(6.6, 3.35) }
  var state = State {}
  for day_number in 0..500 {
    state.pitches.insert(day_number.zero_pad(3), Pitch {
      promoter_id: "ada",
      spot_id: "stop",
      position: spot.position,
      slot: morning_of(day_number),
      terms: Terms { commission_per_line: 1, guarantee: 1 },
      is_exploratory: false,
      is_reported: true,
      sign_ups: 5,
    })
  }

  visits = history(state, "stop", spot, morning_of(500), morning_of(499).starts())
  expect visits.size == 360 and visits[0].starts == morning_of(140).starts()
  expect visits[59].sign_ups is none and visits[60].sign_ups == 5
  expect visits[358].sign_ups == 5 and visits[359].sign_ups is none
}

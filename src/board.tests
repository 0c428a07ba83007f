import server/scenarios { anonymous, day, Reply, wait }
import ./scenes {
  add_spot, hire, Hired, log_in, names_on, numbers, options_of, post_results, refusal, set_shifts,
  wait_until, with_new_server, with_server,
}

// Returns a field of the first two spots, as JSON.
fn both(board: Reply, field: Str) -> (Text, Text) {
  (board.json_at("spots.0.{field}"), board.json_at("spots.1.{field}"))
}

test "the board lists only what can be claimed, with today's market first" with scenarios {
  with_server(() => {
    office = log_in("office")
    (ada, bola) = (hire(office, "ada"), hire(office, "bola"))
    stop = add_spot(office, "Stop", 0)
    _ = add_spot(office, "Kiosk", 100)
    _ = add_spot(office, "Park", 1_000)
    _ = add_spot(office, "Elsewhere", 9_000, area: "yaba")
    market = add_spot(office, "Market", 2_000)
    _ = office.patch("/spots/{market}", `{"market_days":[{"every_days":4,"from":"2027-02-25"}]}`)
    expect names_on(ada.client.get("/board?shift=morning")) == ["Market", "Stop", "Kiosk", "Park"]

    _ = bola.claim_pitch(stop, "morning")
    expect names_on(ada.client.get("/board?shift=morning")) == ["Market", "Park"]
    expect names_on(bola.client.get("/board?shift=morning")).is_empty()
    expect names_on(office.get("/estimates?area=ikeja&shift=morning")).size == 4
    expect refusal(office.get("/board?shift=morning")) == "403 not_a_promoter"

    // Bola's morning will have worn the stop by the afternoon.
    expect names_on(ada.client.get("/board?shift=afternoon")) == ["Market", "Kiosk", "Park", "Stop"]
    wait(day)
    expect names_on(ada.client.get("/board?shift=morning")) == ["Kiosk", "Park", "Market", "Stop"]
  })
}

test "the board is empty until the office has set its terms" with scenarios {
  with_new_server(() => {
    office = log_in("office")
    (ada, _) = (hire(office, "ada"), add_spot(office, "Market", 0))
    expect names_on(ada.client.get("/board?shift=morning")).is_empty()
    _ = office.put("/terms", `{"commission_per_line":50,"guarantee":500}`)
    expect names_on(ada.client.get("/board?shift=morning")) == ["Market"]
  })
}

test "a busy spot leads while its lines are pending, and drops when they lapse" with scenarios {
  with_server(() => {
    office = log_in("office")
    ada = hire(office, "ada")
    (steady, busy) = (add_spot(office, "Steady", 0), add_spot(office, "Busy", 1_000))
    _ = ada.report(ada.claim_pitch(steady, "morning").text_at("id"), numbers(0, 20))
    wait(10 * day)
    _ = ada.report(ada.claim_pitch(busy, "morning").text_at("id"), numbers(20, 60))

    wait(20 * day)
    later = log_in("office")
    _ = post_results(later, "2027-03-31", numbers(0, 18), numbers(18, 60))
    expect names_on(later.get("/estimates?area=ikeja&shift=evening")) == ["Busy", "Steady"]

    wait(10 * day)
    _ = post_results(later, "2027-04-10", [], numbers(20, 60))
    expect names_on(later.get("/estimates?area=ikeja&shift=evening")) == ["Steady", "Busy"]
  })
}

test "a reserved shift's board has only untried spots" with scenarios {
  with_server(() => {
    office = log_in("office")
    (ada, market) = (hire(office, "ada"), add_spot(office, "Market", 0))
    _ = add_spot(office, "New stop", 1_000)
    for _ in 0..7 {
      expect ada.client.get("/board?shift=morning").json_at("is_reserved") == "false"
      _ = ada.claim_pitch(market, "morning")
      wait(day)
    }

    board = ada.client.get("/board?shift=morning")
    expect board.json_at("is_reserved") == "true" and names_on(board) == ["New stop"]
  })
}

test "the board marks untried spots and market days, and shows each figure under its name"
    with scenarios {
  with_server(() => {
    office = log_in("office")
    ada = hire(office, "ada")
    (market, _) = (add_spot(office, "Market", 0), add_spot(office, "Stop", 1_106))
    _ = office.patch("/spots/{market}", `{"market_days":[{"every_days":5,"from":"2027-03-31"}]}`)
    pitch = ada.claim_pitch(market, "morning").text_at("id")
    _ = ada.report(pitch, numbers(0, 30))

    // The pitch is then partly judged, with 8 lines kept, 2 lost and 20 pending.
    wait(30 * day)
    _ = post_results(log_in("office"), "2027-03-31", numbers(0, 8), numbers(8, 10))
    later = Hired { ..ada, client: log_in("ada") }
    for shift in ["morning", "afternoon"] { _ = later.claim_pitch(market, shift) }

    board = later.client.get("/board?shift=evening")
    expect board.text_at("date") == "2027-03-31" and board.text_at("shift") == "evening"
    expect names_on(board) == ["Market", "Stop"]
    estimates = log_in("office").get("/estimates?area=ikeja&shift=evening")
    expect estimates.text_at("date") == "2027-03-31" and estimates.text_at("shift") == "evening"
    expect board.json_at("spots") == estimates.json_at("spots")
    expect both(board, "latitude") == ("6.6", "6.61")
      and both(board, "longitude") == ("3.35", "3.35")
    expect both(board, "is_untried") == ("false", "true")
    expect both(board, "is_market_day") == ("true", "false")

    // The area's retention is 9 in 12, and the market's is (8 + 7.5) in 20.
    expect both(board, "estimate.retention") == ("0.78", "0.75")

    // The stop has no history, so it's fresh, and worth 0.75 of the area's sign-ups a shift. Those
    // are 40 in 3.5: the 10 that an area begins with, and 30 on a market day, which counts as 2.5.
    expect board.json_at("spots.1.estimate.freshness") == "1"
    expect board.json_at("spots.1.estimate.worth") == "8.57"
      and board.json_at("spots.1.estimate.expected_customers") == "8.57"
  })
}

// ## The day's board

fn reserved_shifts_of(promoter: Hired) -> Text {
  promoter.client.get("/board/day").json_at("reserved_shifts")
}

test "the day's board has all that can be claimed, and ties go to the earlier shift"
    with scenarios {
  with_server(() => {
    office = log_in("office")
    (ada, bola) = (hire(office, "ada"), hire(office, "bola"))
    (a, _, c) = (add_spot(office, "A", 0), add_spot(office, "B", 100), add_spot(office, "C", 1_100))
    wait_until("03-02", "07:00:00")
    expect options_of(ada) == [
      "A morning", "B morning", "C morning",
      "A afternoon", "B afternoon", "C afternoon",
      "A evening", "B evening", "C evening",
    ]

    board = ada.client.get("/board/day")
    for at in 0..9 {
      expect board.json_at("options.{at}.estimate.expected_customers") == "5"
    }

    listing = ada.client.get("/board?shift=afternoon").json_at("spots.0")
    expect board.json_at("options.3") == `{"shift":"afternoon",` + listing[1..]

    expect bola.claim_pitch(a, "afternoon").status() == 201
    expect options_of(ada) == [
      "A morning", "B morning", "C morning", "C afternoon", "B evening", "C evening", "A evening",
    ]
    expect ada.claim_pitch(c, "morning").status() == 201
    expect options_of(ada).size == 4

    wait_until("03-02", "13:00:00")
    expect options_of(ada).size == 3
    wait_until("03-02", "17:00:00")
    expect ada.client.get("/board/day").body
      == `{"date":"2027-03-02","reserved_shifts":[],"options":[]}`

    expect refusal(office.get("/board/day")) == "403 not_a_promoter"
    expect anonymous().get("/board/day").status() == 401
    expect ada.client.get("/board").status() == 400
  })
}

test "the day's board names the reserved shifts, and has only untried spots in them"
    with scenarios {
  with_server(() => {
    office = log_in("office")
    (ada, tried) = (hire(office, "ada"), add_spot(office, "Old", 0))
    for _ in 0..7 {
      expect ada.claim_pitch(tried, "morning").status() == 201
      wait(day)
    }

    untried = add_spot(office, "New", 1_000)
    wait_until("03-09", "07:00:00")
    expect reserved_shifts_of(ada) == `["morning","afternoon","evening"]`

    set_shifts(office, untried, ["evening"])
    expect reserved_shifts_of(ada) == `["evening"]`
    expect options_of(ada).sorted() == ["New evening", "Old afternoon", "Old morning"]
    expect refusal(ada.claim_pitch(untried, "morning")) == "409 off_hours"
    expect refusal(ada.claim_pitch(tried, "evening")) == "409 reserved"

    expect ada.claim_pitch(tried, "morning").json_at("is_exploratory") == "false"
    expect reserved_shifts_of(ada) == `["evening"]`
    expect ada.claim_pitch(untried, "evening").json_at("is_exploratory") == "true"
    expect reserved_shifts_of(ada) == "[]" and options_of(ada) == ["Old afternoon"]
  })
}

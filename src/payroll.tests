import server/scenarios { day, TestClient, wait }
import ./scenes {
  add_spot, hire, log_in, numbers, post_results, refusal, with_new_server, with_server,
}

with scenarios

// Returns a pitch's commission, top-up and total.
fn pay_of(office: TestClient, pitch: Str) -> (Int, Int, Int) {
  shown = office.get("/pitches/{pitch}")
  (shown.int_at("commission"), shown.int_at("top_up"), shown.int_at("earned"))
}

test "nobody is placed until the office has said what it pays" {
  with_new_server(() => {
    office = log_in("office")
    (ada, market) = (hire(office, "ada"), add_spot(office, "Market", 0))
    expect ada.client.get("/terms").status() == 404
    expect refusal(ada.claim_pitch(market, "morning")) == "409 no_terms"
    expect office.put("/terms", `{"commission_per_line":0,"guarantee":500}`).status() == 400
    expect office.put("/terms", `{"commission_per_line":50,"guarantee":500}`).status() == 200
    expect ada.client.get("/terms").int_at("guarantee") == 500
    expect ada.claim_pitch(market, "morning").status() == 201
  })
}

test "a spot's first three shifts are topped up, on the terms that they were claimed under" {
  with_server(() => {
    office = log_in("office")
    (ada, market) = (hire(office, "ada"), add_spot(office, "Market", 0))
    trials =
      ["morning", "afternoon", "evening"].map(shift => ada.claim_pitch(market, shift).text_at("id"))
    wait(day)
    fourth = ada.claim_pitch(market, "morning")
    expect fourth.json_at("is_exploratory") == "false"
    regular = fourth.text_at("id")
    expect office.put("/terms", `{"commission_per_line":1,"guarantee":1}`).status() == 200

    _ = ada.report(trials[0], numbers(0, 10))
    _ = ada.report(trials[1], numbers(10, 20))
    _ = ada.report(regular, numbers(20, 30))
    expect pay_of(office, trials[0]) == (0, 1_000, 1_000) and pay_of(office, regular) == (0, 0, 0)

    wait(30 * day)
    later = log_in("office")
    _ = post_results(later, "2027-04-01", numbers(8, 22), numbers(0, 8) + numbers(22, 30))
    expect pay_of(later, trials[0]) == (400, 600, 1_000)
    expect pay_of(later, trials[1]) == (2_000, 0, 2_000)
    expect pay_of(later, trials[2]) == (0, 1_000, 1_000)
    expect pay_of(later, regular) == (400, 0, 400)
  })
}

import server/scenarios { day, TestClient, wait }
import ./scenes { add_spot, hire, log_in, numbers, post_report, post_results, refusal, with_server }

with scenarios

// Ada reports four lines on March 1. Returns her pitch.
fn report_four() -> Text {
  office = log_in("office")
  ada = hire(office, "ada")
  pitch = ada.claim_pitch(add_spot(office, "Market", 0), "morning").text_at("id")
  expect ada.report(pitch, numbers(0, 4)).status() == 200
  pitch
}

// Returns how many of the pitch's lines are kept, lost and pending.
fn tally(office: TestClient, pitch: Str) -> (Int, Int, Int) {
  shown = office.get("/pitches/{pitch}")
  (shown.int_at("kept"), shown.int_at("lost"), shown.int_at("pending"))
}

test "a line is judged from its 30th day, and one that isn't posted stays pending" {
  with_server(() => {
    pitch = report_four()
    wait(29 * day)
    office = log_in("office")
    expect office.get("/results/due").int_at("items.size") == 0
    early = post_results(office, "2027-03-30", numbers(0, 1), numbers(1, 3))
    expect early.int_at("too_recent.size") == 3 and tally(office, pitch) == (0, 0, 4)
    expect refusal(post_results(office, "2027-03-31", [], numbers(0, 4))) == "400 future_check"

    wait(day)
    expect office.get("/results/due").int_at("items.size") == 4

    // It's the date of the check that counts, and not the date that it's posted.
    expect post_results(office, "2027-03-30", [], numbers(0, 4)).int_at("too_recent.size") == 4

    due = post_results(office, "2027-03-31", numbers(0, 1), numbers(1, 3) + numbers(9, 10))
    expect due.body
      == `{"kept":1,"lost":2,"already_judged":0,"too_recent":[],"unknown":["+2348030000009"]}`
    expect tally(office, pitch) == (1, 2, 1)
    expect office.get("/results/due").json_at("items")
      == `[{"line":"+2348030000003","signed_up_on":"2027-03-01"}]`
    expect office.get("/pitches/{pitch}/sign-ups").text_at("items.1.verdict") == "lost"
  })
}

test "a repeat changes nothing, a lost line can be put right, and a kept one stays kept" {
  with_server(() => {
    pitch = report_four()
    wait(40 * day)
    office = log_in("office")
    _ = post_results(office, "2027-04-01", numbers(0, 2), numbers(2, 4))
    expect post_results(office, "2027-04-02", numbers(0, 2), numbers(2, 4)).int_at("already_judged")
      == 4
    expect tally(office, pitch) == (2, 2, 0)

    _ = post_results(office, "2027-04-03", numbers(2, 3), numbers(0, 2))
    expect tally(office, pitch) == (3, 1, 0)
    both = post_results(office, "2027-04-03", ["+2348030000003"], ["08030000003"])
    expect refusal(both) == "400 in_both_lists"
  })
}

test "a line that's added to an old pitch gets its own 30 days" {
  with_server(() => {
    pitch = report_four()
    wait(40 * day)
    expect post_report(log_in("office"), pitch, ["08039999999"]).status() == 200
    late = post_results(log_in("office"), "2027-04-10", [], ["08039999999"])
    expect late.int_at("too_recent.size") == 1 and late.int_at("lost") == 0
  })
}

test "a late report falls due by its own date, and is listed with its shift's" {
  with_server(() => {
    pitch = report_four()
    wait(5 * day)
    _ = post_report(log_in("office"), pitch, ["07011111111"])
    wait(29 * day)
    office = log_in("office")
    expect office.get("/results/due").int_at("items.size") == 4

    wait(day)
    first = office.get("/results/due?limit=4")
    expect first.text_at("items.0.line") == "+2348030000000"
    expect office.get("/results/due?from={first.text_at("next")}").body
      == `{"items":[{"line":"+2347011111111","signed_up_on":"2027-03-01"}],"next":null}`
    expect office.get("/pitches/{pitch}/sign-ups").json_at("items.0")
      == `{"line":"+2347011111111","reported_on":"2027-03-06","verdict":"pending"}`
  })
}

test "the largest batch is judged in one request" {
  with_server(() => {
    office = log_in("office")
    for at in 0..10 {
      promoter = hire(office, "promoter{at}")
      pitch = promoter.claim_pitch(add_spot(office, "Stop", 1_000 * at), "morning").text_at("id")
      expect promoter.report(pitch, numbers(1_000 * at, 1_000 * (at + 1))).status() == 200
    }

    wait(30 * day, jumps: 1)
    later = log_in("office")
    expect post_results(later, "2027-03-31", numbers(0, 5_001), []).status() == 400
    receipt = post_results(later, "2027-03-31", numbers(0, 5_000), numbers(5_000, 10_000))
    expect receipt.int_at("kept") == 5_000 and receipt.int_at("lost") == 5_000
  })
}

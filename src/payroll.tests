import tasks
import server/scenarios { day, move_clock, TestClient, wait }
import ./scenes {
  add_spot, hire, log_in, numbers, post_results, refusal, shift_names, wait_until, with_new_server,
  with_server,
}

with scenarios

// Returns a pitch's commission, top-up and total.
fn pay_of(office: TestClient, pitch: Str) -> (Int, Int, Int) {
  shown = office.get("/pitches/{pitch}")
  (shown.int_at("commission"), shown.int_at("top_up"), shown.int_at("earned"))
}

test "nobody is placed until the office has said what it pays" {
  with_new_server(() => {
    office = log_in("office")
    (ada, market) = (hire(office, "ada"), add_spot(office, "Market", 0))
    expect ada.client.get("/terms").status() == 404
    expect refusal(ada.claim_pitch(market, "morning")) == "409 no_terms"
    expect office.put("/terms", `{"commission_per_line":0,"guarantee":500}`).status() == 400
    expect office.put("/terms", `{"commission_per_line":50,"guarantee":500}`).status() == 200
    expect ada.client.get("/terms").int_at("guarantee") == 500
    expect ada.claim_pitch(market, "morning").status() == 201
  })
}

test "a guarantee can be up to ten million" {
  with_server(() => {
    office = log_in("office")
    expect office.put("/terms", `{"commission_per_line":200,"guarantee":10000000}`).status() == 200
    expect office.put("/terms", `{"commission_per_line":200,"guarantee":10000001}`).status() == 400
  })
}

test "a spot's first three shifts are topped up, on the terms that they were claimed under" {
  with_server(() => {
    office = log_in("office")
    (ada, market) = (hire(office, "ada"), add_spot(office, "Market", 0))
    trials = shift_names.map(shift => ada.claim_pitch(market, shift).text_at("id"))
    wait_until("03-01", "20:00:00")
    _ = ada.report(trials[0], numbers(0, 10))
    _ = ada.report(trials[1], numbers(10, 20))
    wait_until("03-02", "08:00:00")
    fourth = ada.claim_pitch(market, "morning")
    expect fourth.json_at("is_exploratory") == "false"
    regular = fourth.text_at("id")
    expect office.put("/terms", `{"commission_per_line":1,"guarantee":1}`).status() == 200

    _ = ada.report(regular, numbers(20, 30))
    expect pay_of(office, trials[0]) == (0, 1_000, 1_000) and pay_of(office, regular) == (0, 0, 0)

    wait(30 * day)
    later = log_in("office")
    _ = post_results(later, "2027-04-01", numbers(8, 22), numbers(0, 8) + numbers(22, 30))
    expect pay_of(later, trials[0]) == (400, 600, 1_000)
    expect pay_of(later, trials[1]) == (2_000, 0, 2_000)
    expect pay_of(later, trials[2]) == (0, 1_000, 1_000)
    expect pay_of(later, regular) == (400, 0, 400)
  })
}

test "a guarantee is paid when its shift ends, and commission only adds what's over it" {
  with_server(() => {
    office = log_in("office")
    ada = hire(office, "ada")
    payouts = "/promoters/{ada.id}/payouts"
    pitch = ada.claim_pitch(add_spot(office, "Market", 0), "morning").text_at("id")
    _ = ada.report(pitch, numbers(0, 10))
    expect refusal(office.post(payouts, "")) == "409 nothing_due"

    wait_until("03-01", "12:00:00")
    expect ada.client.post(payouts, "").status() == 403
    expect office.post(payouts, "").int_at("amount") == 1_000

    wait(30 * day)
    later = log_in("office")
    _ = post_results(later, "2027-03-31", numbers(0, 4), [])
    expect refusal(later.post(payouts, "")) == "409 nothing_due"
    _ = post_results(later, "2027-03-31", numbers(0, 7), numbers(7, 9))
    expect log_in("ada").get("/promoters/{ada.id}/earnings").body
      == `{"commission":1400,"top_up":0,"earned":1400,"paid":1000,"due":400,"pending_lines":1}`

    // Someone who has left is still paid.
    _ = later.patch("/promoters/{ada.id}", `{"is_active":false}`)
    expect later.post(payouts, "").int_at("payments.0.amount") == 400
    listed = later.get(payouts)
    expect listed.int_at("items.0.amount") == 400 and listed.int_at("items.1.amount") == 1_000
  })
}

test "earnings cover a promoter's own shifts, each from when it ends" {
  with_server(() => {
    office = log_in("office")
    (ada, bola) = (hire(office, "ada"), hire(office, "bola"))
    (market, stop) = (add_spot(office, "Market", 0), add_spot(office, "Stop", 900))
    earnings = "/promoters/{ada.id}/earnings"
    _ = ada.report(ada.claim_pitch(market, "morning").text_at("id"), numbers(0, 5))
    _ = bola.report(bola.claim_pitch(stop, "morning").text_at("id"), numbers(5, 9))
    _ = ada.claim_pitch(market, "afternoon")
    expect ada.client.get(earnings).body
      == `{"commission":0,"top_up":0,"earned":0,"paid":0,"due":0,"pending_lines":0}`

    wait_until("03-01", "12:00:00")
    expect ada.client.get(earnings).body
      == `{"commission":0,"top_up":1000,"earned":1000,"paid":0,"due":1000,"pending_lines":5}`
    expect office.post("/promoters/{ada.id}/payouts", "").int_at("amount") == 1_000

    wait(30 * day)
    _ = post_results(log_in("office"), "2027-03-31", numbers(0, 2), numbers(2, 3))
    expect log_in("ada").get(earnings).body
      == `{"commission":400,"top_up":1600,"earned":2000,"paid":1000,"due":1000,"pending_lines":2}`
  })
}

test "two payouts at once pay an unreported trial once, and it can't then be canceled" {
  with_server(() => {
    office = log_in("office")
    ada = hire(office, "ada")
    pitch = ada.claim_pitch(add_spot(office, "Market", 0), "afternoon").text_at("id")
    wait_until("03-01", "16:00:00")
    statuses = simulate(only: [], () => {
      tasks.map_index(2, _ => office.post("/promoters/{ada.id}/payouts", "").status())
    })

    expect statuses.sorted() == [201, 409]
    expect office.get("/pitches/{pitch}").int_at("paid") == 1_000
    move_clock(-6h)
    expect refusal(office.delete("/pitches/{pitch}")) == "409 shift_begun"
  })
}

test "a payout that's sent again with its key gets the first reply, and pays no more" {
  with_server(() => {
    office = log_in("office")
    (ada, market) = (hire(office, "ada"), add_spot(office, "Market", 0))
    for shift in ["morning", "afternoon"] { _ = ada.claim_pitch(market, shift) }
    (keyed, payouts) =
      (office.with_header("Idempotency-Key", "monday"), "/promoters/{ada.id}/payouts")
    wait_until("03-01", "12:00:00")
    first = keyed.post(payouts, "")
    expect first.status() == 201 and first.is_time_near("made_at", 0s)

    wait_until("03-01", "16:00:00")
    expect keyed.post(payouts, "").body == first.body
    expect ada.client.get("/promoters/{ada.id}/earnings").int_at("due") == 1_000
    expect office.post("/promoters/nobody/payouts", "").status() == 404
  })
}

test "results and payouts that arrive together, twice over, pay each line once" {
  with_server(() => {
    ada = hire(log_in("office"), "ada")
    pitch = ada.claim_pitch(add_spot(log_in("office"), "Market", 0), "morning").text_at("id")
    _ = ada.report(pitch, numbers(0, 8))
    wait(30 * day, jumps: 1)
    office = log_in("office")
    payouts = "/promoters/{ada.id}/payouts"
    replies = simulate(only: [], () => {
      tasks.map_index(4, i => if i < 2 {
        post_results(office, "2027-03-31", numbers(0, 8), [])
      } else {
        office.post(payouts, "")
      })
    })

    expect replies[0].int_at("kept") + replies[1].int_at("kept") == 8
    paid = [replies[2], replies[3], office.post(payouts, "")].filter(reply => reply.status() != 409)
    expect paid.sum(reply => reply.int_at("amount")) == 1_600
  })
}

// This runs many times, each with a crash, a power loss or a disk fault at a different step.
test "whatever fails, retried results and payouts pay each line once" {
  with_server(() => {
    ada = hire(log_in("office"), "ada")
    pitch = ada.claim_pitch(add_spot(log_in("office"), "Market", 0), "morning").text_at("id")
    _ = ada.report(pitch, numbers(0, 8))
    wait(30 * day, jumps: 1)
    office = log_in("office")
    payouts = "/promoters/{ada.id}/payouts"
    first_try = simulate(() => {
      _ = post_results(office, "2027-03-31", numbers(0, 7), numbers(7, 8))
      office.post(payouts, "")
    })

    if first_try.end is :status(201) {
      expect office.get(payouts).contains(first_try.text_at("id"))
    }

    expect post_results(office, "2027-03-31", numbers(0, 7), numbers(7, 8)).status() == 200
    _ = office.post(payouts, "")
    listed = office.get(payouts)
    amounts = List.filled_by(listed.int_at("items.size"), i => listed.int_at("items.{i}.amount"))
    expect amounts.sum() == 1_400
  })
}

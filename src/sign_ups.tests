import tasks
import server/scenarios { move_clock }
import ./scenes {
  add_spot, add_tried_spot, hire, log_in, numbers, post_report, post_results, refusal, wait_until,
  with_server,
}

with scenarios

test "a promoter reports once the shift has begun, and can add to the report" {
  with_server(() => {
    office = log_in("office")
    ada = hire(office, "ada")
    pitch = ada.claim_pitch(add_spot(office, "Market", 0), "afternoon").text_at("id")
    expect refusal(ada.report(pitch, numbers(0, 2))) == "409 shift_not_begun"

    wait_until("03-01", "12:00:00")
    expect ada.client.get("/pitches/{pitch}").json_at("is_reported") == "false"
    expect ada.report(pitch, []).status() == 200
    expect ada.client.get("/pitches/{pitch}").json_at("is_reported") == "true"
    expect ada.report(pitch, numbers(0, 2)).int_at("added.size") == 2
    expect ada.report(pitch, numbers(1, 3)).int_at("added.size") == 1
    expect ada.client.get("/pitches/{pitch}").int_at("sign_ups") == 3
    expect ada.client.get("/pitches/{pitch}/sign-ups").text_at("items.2.line") == "+2348030000002"
  })
}

test "a reported pitch can't be canceled, even if the clock is set back" {
  with_server(() => {
    office = log_in("office")
    ada = hire(office, "ada")
    pitch = ada.claim_pitch(add_spot(office, "Market", 0), "afternoon").text_at("id")
    wait_until("03-01", "12:00:00")
    _ = ada.report(pitch, numbers(0, 2))
    move_clock(-1h)
    expect refusal(ada.client.delete("/pitches/{pitch}")) == "409 shift_begun"
  })
}

test "a line goes to one pitch, however it's spelled and whoever races to report it" {
  with_server(() => {
    office = log_in("office")
    promoters = ["ada", "bola"].map(name => hire(office, name))
    spots = [0, 900].map(meters => add_spot(office, "Stop", meters))
    pitches = [0, 1].map(i => promoters[i].claim_pitch(spots[i], "morning").text_at("id"))
    spellings: List<List<Text>> = [["08031234567", "0803 123 4567"], ["+2348031234567"]]
    replies = simulate(only: [], () => {
      tasks.map_index(2, i => promoters[i].report(pitches[i], spellings[i]))
    })

    expect replies.sum(reply => reply.int_at("added.size")) == 1
    expect replies.sum(reply => reply.int_at("already_reported.size")) == 1
    expect pitches.sum(pitch => office.get("/pitches/{pitch}").int_at("sign_ups")) == 1
  })
}

test "a report with a bad number, or too many, saves nothing" {
  with_server(() => {
    office = log_in("office")
    ada = hire(office, "ada")
    pitch = ada.claim_pitch(add_spot(office, "Market", 0), "morning").text_at("id")
    bad = ada.report(pitch, ["08031234567", "0803"])
    expect bad.status() == 400 and bad.text_at("field") == "lines[1]"
    expect refusal(ada.report(pitch, numbers(0, 1_001))) == "409 too_many_lines"
    expect ada.report(pitch, numbers(0, 1_000)).int_at("added.size") == 1_000
  })
}

test "a pitch can be filled in parts, and a full one's report can be sent again" {
  with_server(() => {
    office = log_in("office")
    ada = hire(office, "ada")
    pitch = ada.claim_pitch(add_spot(office, "Market", 0), "morning").text_at("id")
    expect ada.report(pitch, numbers(0, 998)).int_at("added.size") == 998
    expect refusal(ada.report(pitch, numbers(0, 1_001))) == "409 too_many_lines"
    expect ada.report(pitch, numbers(0, 1_000)).int_at("added.size") == 2
    expect ada.report(pitch, numbers(0, 1_000)).int_at("already_reported.size") == 1_000
  })
}

test "a promoter's reports close at 08:00 on the day after the pitch's date" {
  with_server(() => {
    office = log_in("office")
    (ada, bola) = (hire(office, "ada"), hire(office, "bola"))
    market = add_spot(office, "Market", 0)
    wait_until("03-02", "08:00:00")
    pitches = ["morning", "evening"].map(shift => ada.claim_pitch(market, shift).text_at("id"))

    wait_until("03-03", "07:59:59")
    for at, pitch in pitches {
      expect ada.report(pitch, numbers(at, at + 1)).int_at("added.size") == 1
    }

    wait_until("03-03", "08:00:00")
    for at, pitch in pitches {
      late = ada.report(pitch, numbers(at + 2, at + 3))
      expect late.status() == 409 and refusal(late) == "409 reports_closed"
      expect ada.client.get("/pitches/{pitch}").int_at("sign_ups") == 1
    }

    own = bola.claim_pitch(market, "morning").text_at("id")
    expect bola.report(own, numbers(2, 4)).int_at("added.size") == 2
  })
}

test "a trial's lines can't go on an old pitch, to earn commission on top of the guarantee" {
  with_server(() => {
    office = log_in("office")
    (ada, market) = (hire(office, "ada"), add_tried_spot(office, "Market", 0))
    wait_until("03-02", "08:00:00")
    regular = ada.claim_pitch(market, "morning").text_at("id")
    wait_until("03-10", "12:00:00")
    trial = ada.claim_pitch(add_spot(office, "Stop", 900), "afternoon").text_at("id")

    wait_until("03-10", "16:30:00")
    moved = ada.report(regular, numbers(0, 5))
    expect moved.status() == 409 and refusal(moved) == "409 reports_closed"
    expect ada.report(trial, numbers(0, 5)).int_at("added.size") == 5

    wait_until("04-15", "10:00:00")
    expect post_results(log_in("office"), "2027-04-15", numbers(0, 5), []).int_at("kept") == 5
    expect log_in("ada").get("/promoters/{ada.id}/earnings").body
      == `{"commission":1000,"top_up":0,"earned":1000,"paid":0,"due":1000,"pending_lines":0}`
  })
}

test "a closed pitch refuses any numbers alike, after the checks for a bad report or a colleague" {
  with_server(() => {
    office = log_in("office")
    (ada, bola) = (hire(office, "ada"), hire(office, "bola"))
    wait_until("03-02", "08:00:00")
    pitch = ada.claim_pitch(add_spot(office, "Market", 0), "morning").text_at("id")
    his = bola.claim_pitch(add_spot(office, "Stop", 900), "morning").text_at("id")
    expect bola.report(his, numbers(0, 1)).status() == 200

    wait_until("03-04", "10:00:00")
    empty = ada.report(pitch, [])
    expect empty.status() == 409 and refusal(empty) == "409 reports_closed"
    for lines in [numbers(1, 2), numbers(0, 1), numbers(0, 1_001)] {
      reply = ada.report(pitch, lines)
      expect reply.status() == 409 and reply.body == empty.body
    }

    expect ada.client.get("/pitches/{pitch}").json_at("is_reported") == "false"
    expect ada.report(pitch, ["0803"]).status() == 400
    expect bola.report(pitch, numbers(1, 2)).status() == 404
  })
}

test "only the office can add lines to a closed pitch, and they earn on its terms" {
  with_server(() => {
    office = log_in("office")
    (ada, market) = (hire(office, "ada"), add_tried_spot(office, "Market", 0))
    wait_until("03-02", "08:00:00")
    pitch = ada.claim_pitch(market, "morning").text_at("id")
    wait_until("03-06", "10:00:00")
    expect office.put("/terms", `{"commission_per_line":100,"guarantee":1000}`).status() == 200
    late = ada.report(pitch, numbers(2, 7))
    expect late.status() == 409 and refusal(late) == "409 reports_closed"

    wait_until("03-20", "10:00:00")
    expect post_report(log_in("office"), pitch, numbers(0, 2)).int_at("added.size") == 2

    wait_until("04-19", "10:00:00")
    later = log_in("office")
    expect post_results(later, "2027-04-18", numbers(0, 2), []).int_at("too_recent.size") == 2
    expect post_results(later, "2027-04-19", numbers(0, 2), []).int_at("kept") == 2
    expect later.get("/pitches/{pitch}").int_at("earned") == 400
  })
}

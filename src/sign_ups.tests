import tasks
import server/scenarios { move_clock }
import ./scenes { add_spot, hire, log_in, numbers, refusal, wait_until, with_server }

with scenarios

test "a promoter reports once the shift has begun, and can add to the report" {
  with_server(() => {
    office = log_in("office")
    ada = hire(office, "ada")
    pitch = ada.claim_pitch(add_spot(office, "Market", 0), "afternoon").text_at("id")
    expect refusal(ada.report(pitch, numbers(0, 2))) == "409 shift_not_begun"

    wait_until("03-01", "12:00:00")
    expect ada.client.get("/pitches/{pitch}").json_at("is_reported") == "false"
    expect ada.report(pitch, []).status() == 200
    expect ada.client.get("/pitches/{pitch}").json_at("is_reported") == "true"
    expect ada.report(pitch, numbers(0, 2)).int_at("added.size") == 2
    expect ada.report(pitch, numbers(1, 3)).int_at("added.size") == 1
    expect ada.client.get("/pitches/{pitch}").int_at("sign_ups") == 3
    expect ada.client.get("/pitches/{pitch}/sign-ups").text_at("items.2.line") == "+2348030000002"
  })
}

test "a reported pitch can't be canceled, even if the clock is set back" {
  with_server(() => {
    office = log_in("office")
    ada = hire(office, "ada")
    pitch = ada.claim_pitch(add_spot(office, "Market", 0), "afternoon").text_at("id")
    wait_until("03-01", "12:00:00")
    _ = ada.report(pitch, numbers(0, 2))
    move_clock(-1h)
    expect refusal(ada.client.delete("/pitches/{pitch}")) == "409 shift_begun"
  })
}

test "a line goes to one pitch, however it's spelled and whoever races to report it" {
  with_server(() => {
    office = log_in("office")
    promoters = ["ada", "bola"].map(name => hire(office, name))
    spots = [0, 900].map(meters => add_spot(office, "Stop", meters))
    pitches = [0, 1].map(i => promoters[i].claim_pitch(spots[i], "morning").text_at("id"))
    spellings: List<List<Text>> = [["08031234567", "0803 123 4567"], ["+2348031234567"]]
    replies = simulate(only: [], () => {
      tasks.map_index(2, i => promoters[i].report(pitches[i], spellings[i]))
    })

    expect replies.sum(reply => reply.int_at("added.size")) == 1
    expect replies.sum(reply => reply.int_at("already_reported.size")) == 1
    expect pitches.sum(pitch => office.get("/pitches/{pitch}").int_at("sign_ups")) == 1
  })
}

test "a report with a bad number, or too many, saves nothing" {
  with_server(() => {
    office = log_in("office")
    ada = hire(office, "ada")
    pitch = ada.claim_pitch(add_spot(office, "Market", 0), "morning").text_at("id")
    bad = ada.report(pitch, ["08031234567", "0803"])
    expect bad.status() == 400 and bad.text_at("field") == "lines[1]"
    expect refusal(ada.report(pitch, numbers(0, 1_001))) == "409 too_many_lines"
    expect ada.report(pitch, numbers(0, 1_000)).int_at("added.size") == 1_000
  })
}

test "a pitch can be filled in parts, and a full one's report can be sent again" {
  with_server(() => {
    office = log_in("office")
    ada = hire(office, "ada")
    pitch = ada.claim_pitch(add_spot(office, "Market", 0), "morning").text_at("id")
    expect ada.report(pitch, numbers(0, 998)).int_at("added.size") == 998
    expect refusal(ada.report(pitch, numbers(0, 1_001))) == "409 too_many_lines"
    expect ada.report(pitch, numbers(0, 1_000)).int_at("added.size") == 2
    expect ada.report(pitch, numbers(0, 1_000)).int_at("already_reported.size") == 1_000
  })
}

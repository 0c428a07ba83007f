// Each of these plays a scene twice, with and without a secret of Ada's. Bola then tries every
// route, and has to be sent just the same both times.
import server/scenarios { anonymous, Reply, TestClient }
import server/two_worlds
import ./scenes { add_spot, hire, Hired, log_in, numbers, refusal, wait_until, with_server }

with scenarios

// Ada and Bola work in one area this morning. Returns them, and Ada's pitch.
fn set_up_colleagues() -> (Hired, Hired, Text) {
  office = log_in("office")
  (ada, bola) = (hire(office, "ada"), hire(office, "bola"))
  own = bola.claim_pitch(add_spot(office, "Stop", 900), "morning").text_at("id")
  _ = bola.report(own, numbers(90, 92))
  (ada, bola, ada.claim_pitch(add_spot(office, "Market", 0), "morning").text_at("id"))
}

// two_worlds finds no pitch to cancel by itself, and no shift to ask the board for.
fn snoop(edit worlds: two_worlds.Worlds, outsider: Hired, pitch: Str) {
  expect outsider.client.delete("/pitches/{pitch}").status() == 404
  expect anonymous().delete("/pitches/{pitch}").status() == 401
  worlds.also_get(["/board?shift=afternoon", "/board?shift=evening"])
}

// A report that's saved is meant to tell whether its numbers are taken. The next three tests are
// about those that aren't saved.
test "a colleague can't tell which numbers Ada signed up" {
  two_worlds.run(
    with_server,
    worlds => {
      (ada, bola, pitch) = set_up_colleagues()
      _ = worlds.secretly_either(
        owner: ada.client,
        outsiders: [bola.client, anonymous()],
        () => ada.report(pitch, numbers(0, 2)),
        () => ada.report(pitch, numbers(2, 4)),
      )
      snoop(edit worlds, bola, pitch)
    },
    except: ["POST /pitches/:id/sign-ups"],
  )
}

test "a colleague whose pitch is full can't search for Ada's numbers" {
  with_server(() => {
    office = log_in("office")
    (ada, bola) = (hire(office, "ada"), hire(office, "bola"))
    hers = ada.claim_pitch(add_spot(office, "Market", 0), "morning").text_at("id")
    full = bola.claim_pitch(add_spot(office, "Stop", 900), "morning").text_at("id")
    expect ada.report(hers, numbers(2_001, 2_002)).status() == 200
    expect bola.report(full, numbers(0, 1_000)).status() == 200

    for guess in 2_000..2_003 {
      reply = bola.report(full, numbers(guess, guess + 1))
      expect reply.status() == 409 and refusal(reply) == "409 too_many_lines"
    }
  })
}

// A new promoter fills a pitch with the numbers from `first`, leaving `room`. Returns the reply to
// their next report, which repeats some of those, and has guesses from `first + 1_000` on.
fn probe(office: TestClient, first: Int, room: Int, repeats: Int, guesses: Int) -> Reply {
  prober = hire(office, "prober{first}")
  pitch = prober.claim_pitch(add_spot(office, "Stop", first), "morning").text_at("id")
  expect prober.report(pitch, numbers(first, first + 1_000 - room)).status() == 200
  guessed = numbers(first + 1_000, first + 1_000 + guesses)
  prober.report(pitch, numbers(first, first + repeats) + guessed)
}

// Two promoters send reports that are alike, except that Ada has some of the first one's guesses.
test "whether a report is refused, and how, never depends on a colleague's numbers" {
  set_time_limit(120s)
  (room, repeats, guesses) = (each(0, 1, 2, 1_000), each(0, 1), each(1, 2, 3, 1_001))
  adas = each(1, 2, 1_000)
  with_server(() => {
    office = log_in("office")
    ada = hire(office, "ada")
    pitch = ada.claim_pitch(add_spot(office, "Market", 0), "morning").text_at("id")
    expect ada.report(pitch, numbers(4_000, 4_000 + adas)).status() == 200

    hit = probe(office, 3_000, room, repeats, guesses)
    miss = probe(office, 6_000, room, repeats, guesses)
    expect hit.status() == miss.status()
    if hit.status() != 200 { expect hit.body == miss.body }
  })
}

test "a closed pitch can't be used to search for Ada's numbers" {
  (first, count) = (each(0, 1, 2), each(0, 1, 2, 1_001))
  with_server(() => {
    (ada, bola, pitch) = set_up_colleagues()
    closed = bola.client.get("/promoters/{bola.id}/pitches").text_at("items.0.id")
    expect ada.report(pitch, numbers(1, 3)).status() == 200

    wait_until("03-02", "08:00:00")
    hit = bola.report(closed, numbers(first, first + count))
    miss = bola.report(closed, numbers(5_000, 5_001))
    expect hit.status() == 409 and miss.status() == 409 and hit.body == miss.body
  })
}

test "a colleague can't tell whether Ada has been paid" {
  two_worlds.run(with_server, worlds => {
    (ada, bola, pitch) = set_up_colleagues()
    office = log_in("office")
    wait_until("03-01", "12:00:00")
    _ = worlds.secretly(
      owner: ada.client,
      outsiders: [bola.client, anonymous()],
      () => office.post("/promoters/{ada.id}/payouts", ""),
    )
    snoop(edit worlds, bola, pitch)
  })
}

test "a colleague can tell that a spot is taken, but not by whom" {
  two_worlds.run(with_server, worlds => {
    (ada, bola, _) = set_up_colleagues()
    office = log_in("office")
    (chi, park) = (hire(office, "chi"), add_spot(office, "Park", 2_000))
    claimed = worlds.secretly_either(
      owner: ada.client,
      outsiders: [bola.client, anonymous()],
      () => ada.claim_pitch(park, "evening"),
      () => chi.claim_pitch(park, "evening"),
    )
    expect bola.claim_pitch(park, "evening").status() == 409
    snoop(edit worlds, bola, claimed.text_at("id"))
  })
}

test "a promoter in another area can't tell that Ada has a shift" {
  two_worlds.run(with_server, worlds => {
    (ada, bola, _) = set_up_colleagues()
    office = log_in("office")
    park = add_spot(office, "Park", 9_000, area: "yaba")
    _ = office.patch("/promoters/{ada.id}", `{"area":"yaba"}`)
    claimed = worlds.secretly(
      owner: ada.client,
      outsiders: [bola.client, anonymous()],
      () => ada.claim_pitch(park, "afternoon"),
    )
    expect bola.report(claimed.text_at("id"), numbers(0, 1)).status() == 404
    snoop(edit worlds, bola, claimed.text_at("id"))
  })
}

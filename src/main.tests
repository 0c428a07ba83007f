// Tests of the whole server, which find each route by themselves.
import server/access_test { Customer }
import server/request_search
import server/scenarios { day, wait }
import ./scenes {
  add_spot, correct_spot, hire, log_in, numbers, post_results, set_shifts, shift_names, with_server,
}

with scenarios

// Begins on March 31, with ten lines that are old enough to judge.
fn with_history(scene: fn()) {
  with_server(() => {
    office = log_in("office")
    veteran = hire(office, "veteran")
    pitch = veteran.claim_pitch(add_spot(office, "Market", 0), "morning").text_at("id")
    _ = veteran.report(pitch, numbers(0, 10))
    wait(30 * day, jumps: 1)
    scene()
  })
}

// Each customer is one promoter, in an area of their own.
fn set_up_customer(name: Str) -> Customer {
  office = log_in("office")
  place = office.get("/spots").int_at("items.size")
  spot = add_spot(office, "{name} market", 1_000 * place, area: name)
  set_shifts(office, spot, shift_names)
  stop = `{"name":"Stop","area":"yaba","latitude":7,"longitude":4,"shifts":["morning","evening"]}`
  expect office.post("/spots", stop).status() == 201
  promoter = hire(office, name, area: name)
  pitch = promoter.claim_pitch(spot, "morning").text_at("id")
  _ = promoter.report(pitch, numbers(100 * place, 100 * place + 2))
  wait(day, jumps: 1)
  _ = office.post("/promoters/{promoter.id}/payouts", "")
  _ = promoter.claim_pitch(spot, "afternoon")
  _ = promoter.client.delete("/pitches/{promoter.claim_pitch(spot, "evening").text_at("id")}")
  expect correct_spot(office, spot, 1_000 * place + 100).status() == 200
  _ = post_results(office, "2027-03-31", numbers(place, place + 1), numbers(place + 1, place + 2))
  _ = promoter.client.get("/board?shift=evening")
  _ = office.get("/estimates?area={name}&shift=evening")
  _ = office.get("/roster?date=2027-03-31&shift=morning")
  Customer {
    people: [promoter.client],
    staff: [office],
    staff_only: [
      "/spots/*",
      "/roster",
      "/estimates",
      "PUT /terms",
      "/results/*",
      "GET POST /promoters",
      "POST /promoters/:id/payouts",
      "PATCH PUT /promoters/*",
    ],
  }
}

// This fails if one promoter can see or change another's data, or use one of the office's routes.
test "each route keeps promoters apart" {
  set_time_limit(5m)
  access_test.run(with_history, set_up_customer)
}

// This sends thousands of generated requests, and fails if one breaks a rule in state.stet, causes
// a panic or gets a 500. A change of password ends the session that the search would replay it in,
// so promoters.tests covers that route instead.
test "no sequence of requests breaks a rule" (seed: request_search.Seed) {
  request_search.run(with_history, seed, except: ["POST /password"], name => {
    customer = set_up_customer(name)
    Customer { people: customer.staff + customer.people }
  })
}

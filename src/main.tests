// Tests of the whole server, which find each route by themselves.
import server/access_test { Customer }
import server/request_search
import server/scenarios
import ./scenes { add_spot, hire, log_in, numbers, with_server }

with scenarios

fn set_up_customer(name: Str) -> Customer {
  office = log_in("office")
  meters = 1_000 * office.get("/spots").int_at("items.size")
  spot = add_spot(office, "{name} market", meters, area: name)
  promoter = hire(office, name, area: name)
  pitch = promoter.claim_pitch(spot, "morning").text_at("id")
  _ = promoter.report(pitch, numbers(meters, meters + 2))
  _ = promoter.claim_pitch(spot, "evening")
  _ = office.get("/roster?date=2027-03-01&shift=morning")
  Customer {
    people: [promoter.client],
    staff: [office],
    staff_only: ["/spots/*", "/roster", "GET POST /promoters", "PATCH PUT /promoters/*"],
  }
}

// This fails if one promoter can see or change another's data, or use one of the office's routes.
test "each route keeps promoters apart" {
  set_time_limit(5m)
  access_test.run(with_server, set_up_customer)
}

// This sends thousands of generated requests, and fails if one breaks a rule in state.stet, causes
// a panic or gets a 500.
test "no sequence of requests breaks a rule" (seed: request_search.Seed) {
  request_search.run(with_server, seed, set_up_customer)
}

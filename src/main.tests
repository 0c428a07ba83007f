// Tests of the whole server, which find each route by themselves.
import server/access_test { Customer }
import server/request_search
import server/scenarios
import ./scenes { add_spot, log_in, with_server }

with scenarios

fn set_up_customer(name: Str) -> Customer {
  office = log_in("office")
  _ = add_spot(office, "{name} market", 0, area: name)
  Customer { people: [office] }
}

// This sends thousands of generated requests, and fails if one breaks a rule in state.stet, causes
// a panic or gets a 500.
test "no sequence of requests breaks a rule" (seed: request_search.Seed) {
  request_search.run(with_server, seed, set_up_customer)
}

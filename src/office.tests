import json
import server/scenarios { anonymous, Reply, start }
import ./scenes { add_spot, hire, log_in, refusal, wait_until, with_server }

with scenarios

// Restarts the server. An empty name unsets OFFICE_NAME.
fn restart_as(name: Str) {
  start(["OFFICE_NAME={name}", "OFFICE_PASSWORD={name} password"])
}

fn try_login(name: Str) -> Reply {
  login = json.object().put("name", name).put("password", "{name} password")
  anonymous().post("/login", login.finish())
}

const new_terms = `{"commission_per_line":9999,"guarantee":1000}`

test "a new office account shuts out the old one for good" {
  with_server(() => {
    office = log_in("office")
    (office_id, ada) = (try_login("office").text_at("id"), hire(office, "ada"))
    _ = ada.claim_pitch(add_spot(office, "Market", 0), "morning")
    wait_until("03-01", "12:00:00")

    restart_as("office2")
    expect office.put("/terms", new_terms).status() == 401
    expect refusal(try_login("office")) == "403 shut_out"
    office2 = log_in("office2")
    expect office2.put("/terms", new_terms).status() == 200
    expect office2.post("/promoters/{ada.id}/payouts", "").int_at("amount") == 1_000
    expect ada.client.get("/promoters/{ada.id}/earnings").int_at("paid") == 1_000

    // Unlike a promoter, it can't be let back in.
    expect office2.patch("/promoters/{office_id}", `{"is_active":true}`).status() == 404
    restart_as("office")
    expect office.put("/terms", new_terms).status() == 401
    expect refusal(try_login("office")) == "403 shut_out"
    expect office2.put("/terms", new_terms).status() == 200 and try_login("office2").status() == 200
  })
}

test "a start that makes no account shuts out nobody" {
  with_server(() => {
    office = log_in("office")
    ada = hire(office, "ada")
    for (name, password) in [
      ("", "a long password"),
      ("office", "a long password"),
      ("ada", "a long password"),
      ("office2", "short"),
    ] {
      start(["OFFICE_NAME={name}", "OFFICE_PASSWORD={password}"])
      for client in [office, log_in("office")] {
        expect client.put("/terms", new_terms).status() == 200
      }

      for client in [ada.client, log_in("ada")] {
        expect client.get("/board?shift=evening").status() == 200
        expect client.put("/terms", new_terms).status() == 403
      }
    }
  })
}

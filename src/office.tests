import json
import server/members
import server/saved_state
import server/scenarios { anonymous, Reply, start, TestClient }
import ./main
import ./state { database, office_role }
import ./scenes { add_spot, hire, log_in, refusal, wait_until, with_server }

with scenarios

// Restarts the server. An empty name unsets OFFICE_NAME.
fn restart_as(name: Str) {
  start(["OFFICE_NAME={name}", "OFFICE_PASSWORD={name} password"])
}

fn try_login(name: Str) -> Reply {
  login = json.object().put("name", name).put("password", "{name} password")
  anonymous().post("/login", login.finish())
}

const new_terms = `{"commission_per_line":9999,"guarantee":1000}`

test "a first start with no name runs with no account, until a later start makes one" {
  scenarios.run(main.main, () => {
    expect anonymous().get("/healthz").status() == 200
    expect try_login("office").status() == 401

    restart_as("office")
    expect try_login("office").status() == 200
    expect log_in("office").get("/spots").json_at("items") == "[]"
  })
}

test "a new office account shuts out the old one for good" {
  with_server(() => {
    office = log_in("office")
    (office_id, ada) = (try_login("office").text_at("id"), hire(office, "ada"))
    _ = ada.claim_pitch(add_spot(office, "Market", 0), "morning")
    wait_until("03-01", "12:00:00")

    restart_as("office2")
    expect office.put("/terms", new_terms).status() == 401
    expect refusal(try_login("office")) == "403 shut_out"
    office2 = log_in("office2")
    expect office2.put("/terms", new_terms).status() == 200
    expect office2.post("/promoters/{ada.id}/payouts", "").int_at("amount") == 1_000
    expect ada.client.get("/promoters/{ada.id}/earnings").int_at("paid") == 1_000

    // Unlike a promoter, it can't be let back in.
    expect office2.patch("/promoters/{office_id}", `{"is_active":true}`).status() == 404
    restart_as("office")
    expect office.put("/terms", new_terms).status() == 401
    expect refusal(try_login("office")) == "403 shut_out"
    expect office2.put("/terms", new_terms).status() == 200 and try_login("office2").status() == 200
  })
}

test "a start that makes no account shuts out nobody" {
  with_server(() => {
    office = log_in("office")
    ada = hire(office, "ada")
    for (name, password) in [
      ("", "a long password"),
      ("office", "a long password"),
      ("ada", "a long password"),
      ("office2", "short"),
    ] {
      start(["OFFICE_NAME={name}", "OFFICE_PASSWORD={password}"])
      for client in [office, log_in("office")] {
        expect client.put("/terms", new_terms).status() == 200
      }

      for client in [ada.client, log_in("ada")] {
        expect client.get("/board?shift=evening").status() == 200
        expect client.put("/terms", new_terms).status() == 403
      }
    }
  })
}

fn expect_working(name: Str, client: TestClient) {
  expect client.get("/spots").status() == 200 and try_login(name).status() == 200
}

fn expect_shut_out(name: Str, client: TestClient) {
  expect client.get("/spots").status() == 401 and refusal(try_login(name)) == "403 shut_out"
}

// Names are compared without regard to case, so `shouted` is the same name as `second`.
table Name | setting: Str | account: Str {
  first    | "office"     | "office"
  second   | "office2"    | "office2"
  shouted  | "OFFICE2"    | "office2"
  third    | "office3"    | "office3"
  promoter | "ada"        | "ada"
  unset    | ""           | ""
}

data Start { name: Name, has_good_password: Bool }

test "after any starts, the newest office account works and no other does" (starts: [Start; 5]) {
  with_server(() => {
    var offices: List<(Text, TestClient)> = [("office", log_in("office"))]
    ada = hire(offices[0].1, "ada")
    for Start { name, has_good_password } in starts {
      password = if has_good_password { "{name.account} password" } else { "short" }
      start(["OFFICE_NAME={name.setting}", "OFFICE_PASSWORD={password}"])
      is_new = name is not (:promoter | :unset) and offices.all(((made, _)) => made != name.account)
      if is_new and has_good_password { offices.push((name.account, log_in(name.account))) }

      for at, (made, client) in offices {
        if at == offices.size - 1 {
          expect_working(made, client)
        } else {
          expect_shut_out(made, client)
        }
      }

      expect ada.client.get("/terms").status() == 200 and ada.client.get("/spots").status() == 403
    }
  })
}

// This runs many times, each with a crash, a power loss or a disk fault at a different step.
test "whatever fails as the office's account is replaced, just one of the two works" {
  with_server(() => {
    office = log_in("office")
    simulate(() => restart_as("office2"))

    // This start can't make up for one that was left half done.
    restart_as("")
    if try_login("office2").status() == 200 {
      expect_shut_out("office", office)
    } else {
      expect_working("office", office)
    }
  })
}

// Earlier releases added each new name's account beside the others, as this does for SPARE_NAME.
fn main_with_spare_account() -> u8 {
  add_spare_account() catch e { panic("the spare account wasn't added: {e}") }
  main.main()
}

fn add_spare_account() {
  with saved_state.Store = database.open() {
    members.add_admin_from_env("SPARE_NAME", "SPARE_PASSWORD", database, role: office_role)
  }
}

test "where older data has several office accounts, they all work until a new one is made" {
  settings = ["OFFICE_NAME=office", "OFFICE_PASSWORD=office password"]
  scenarios.run(main_with_spare_account, settings: settings, () => {
    start(["SPARE_NAME=spare", "SPARE_PASSWORD=spare password"])
    offices = ["office", "spare"].map(name => (name, log_in(name)))
    restart_as(each("", "office", "spare"))
    for (name, client) in offices { expect_working(name, client) }

    restart_as("office2")
    for (name, client) in offices { expect_shut_out(name, client) }
    expect_working("office2", log_in("office2"))
  })
}

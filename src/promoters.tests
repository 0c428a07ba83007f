import server/scenarios { anonymous }
import ./scenes { log_in, refusal, Village, wait_until, with_server, with_village }

with scenarios

fn login_status(password: Str) -> Int {
  anonymous()
    .post("/login", json.object().put("name", "ada").put("password", password).finish())
    .status()
}

test "the office hires promoters, moves one, and lists them in pages" {
  with_server(() => {
    office = log_in("office")
    (ada, _) = (scenes.hire(office, "ada"), scenes.hire(office, "bola"))
    again = `{"name":"Ada","password":"another password","area":"yaba"}`
    expect refusal(office.post("/promoters", again)) == "409 taken"
    expect office.patch("/promoters/{ada.id}", `{"area":"yaba"}`).status() == 200

    first = office.get("/promoters?limit=1")
    expect first.text_at("items.0.name") == "ada" and first.text_at("items.0.area") == "yaba"
    second = office.get("/promoters?limit=1&from={first.text_at("next")}")
    expect second.text_at("items.0.name") == "bola" and second.json_at("next") == "null"
  })
}

test "an inactive promoter is shut out until the office lets them back" {
  with_server(() => {
    office = log_in("office")
    ada = scenes.hire(office, "ada")
    expect office.patch("/promoters/{ada.id}", `{"is_active":false}`).json_at("is_active")
      == "false"
    expect ada.client.post("/logout", "").status() == 401
    expect login_status("ada password") == 403
    expect office.patch("/promoters/{ada.id}", `{"is_active":true}`).status() == 200
    expect login_status("ada password") == 200
  })
}

test "a pitch stands, and is paid, when its promoter is moved and shut out" {
  with_village((Village { office, ada, bola, market }) => {
    claimed = ada.claim_pitch(market, "evening")
    expect office.patch("/promoters/{ada.id}", `{"area":"yaba","is_active":false}`).status() == 200
    expect office.get("/roster?date=2027-03-01&shift=evening").json_at("items")
      == "[{claimed.body}]"
    expect refusal(bola.claim_pitch(market, "evening")) == "409 taken"

    wait_until("03-01", "20:00:00")
    expect office.post("/promoters/{ada.id}/payouts", "").int_at("amount") == 3_000
  })
}

test "a promoter changes their password, and the office replaces a forgotten one" {
  with_server(() => {
    office = log_in("office")
    ada = scenes.hire(office, "ada")
    change = `{"password":"ada password","new_password":"her own password"}`
    expect ada.client.post("/password", change).status() == 200
    expect login_status("ada password") == 401 and login_status("her own password") == 200

    expect office.put("/promoters/{ada.id}/password", `{"password":"a third one"}`).status() == 204
    expect login_status("her own password") == 401 and login_status("a third one") == 200
  })
}

test "logging out ends that session" {
  with_server(() => {
    ada = scenes.hire(log_in("office"), "ada")
    expect ada.client.get("/terms").status() == 200
    expect ada.client.post("/logout", "").status() == 204
    expect ada.client.get("/terms").status() == 401
  })
}

test "the office's own password can't be replaced as a promoter's is" {
  with_server(() => {
    login = anonymous().post("/login", `{"name":"office","password":"office password"}`)
    path = "/promoters/{login.text_at("id")}/password"
    expect log_in("office").put(path, `{"password":"a stolen account"}`).status() == 404
  })
}

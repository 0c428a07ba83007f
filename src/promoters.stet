// The routes by which the office hires promoters, moves them and shuts them out.
import error
import json { Json }
import server/http { Created, Reply, Request, Response, Staff }
import server/members { Member }
import server/verbs { Verbs }
import ./geography { Area }
import ./paging { Page, Wanted }
import ./state { database, Promoter }

pub fn add_routes(edit router: http.Router<Text>) {
  router.read("GET /promoters", list)
  router.write("PATCH /promoters/:id", amend)

  // These hash a password, so they get a longer time limit.
  router.with(members.slow, group => {
    group.write("POST /promoters", hire)
    group.write("PUT /promoters/:id/password", reset_password)
  })
}

data PromoterView is Json { id: Text, name: Text, area: Text, is_active: Bool }

fn view(accounts: members.Members, id: Str, promoter: Promoter) -> PromoterView {
  member = accounts.get(id) else panic("a promoter's account is never removed")
  PromoterView { id, name: member.name, area: promoter.area, is_active: not member.disabled }
}

data NewPromoter is Json { name: Text, password: Text, area: Area }

fn hire(office: Staff<Text>, request: Request, new: NewPromoter) -> Response {
  password = members.hash_password(new.password, database)
  database.write(request, office, (state, tx) => {
    member = members.add_account(edit tx, new.name, password, database)
    promoter = Promoter { area: new.area }
    state.promoters.insert(member.id, promoter)
    Created(view(tx.members, member.id, promoter)).respond()
  })
}

fn list(_: Staff<Text>, wanted: Wanted) -> Page<PromoterView> {
  // The accounts are read second, so that they include every promoter in the state.
  state = database.state()
  accounts = database.members()
  rows = state.promoters.all()
  Page.of(rows.page(wanted.from, wanted.limit, (id, promoter) => view(accounts, id, promoter)))
}

data Amendment is Json { area: Area?, is_active: Bool? }

// An inactive promoter can't log in. Their rows stay, since they may still be owed money.
fn amend(office: Staff<Text>, request: Request, id: Str, amendment: Amendment) -> Response {
  database.write(request, office, (state, tx) => {
    var promoter = error.found(state.promoters.get(id))
    if amendment.area is some(area) { promoter.area = area }
    state.promoters.put(id, promoter)

    match amendment.is_active {
      some(true) => members.enable(edit tx, id, members.as_staff(office), database)
      some(false) => members.disable(edit tx, id, members.as_staff(office), database)
      none => {}
    }

    http.json_of(200, view(tx.members, id, promoter))
  })
}

data NewPassword is Json { password: Text }

fn reset_password(office: Staff<Text>, request: Request, id: Str, new: NewPassword) -> Response {
  password = members.hash_password(new.password, database)
  database.write(request, office, (state, tx) => {
    _ = error.found(state.promoters.get(id))
    members.set_password(edit tx, id, password, members.as_staff(office), database)
    http.empty(204)
  })
}

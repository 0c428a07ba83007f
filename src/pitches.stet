// The routes for claiming a place and a shift.
import error
import json { Json }
import time { Date }
import server/http { Created, Reply, Request, Response, SignedIn, Staff }
import server/verbs { Verbs }
import ./access { Viewer }
import ./calendar { Shift, Slot }
import ./paging { Page, PageSize, Wanted }
import ./placement { Situation }
import ./state { database, Pitch, State }

pub fn add_routes(edit router: http.Router<Text>) {
  router.write("POST /pitches", claim_pitch)
  router.read("GET /pitches/:id", show)
  router.write("DELETE /pitches/:id", cancel)
  router.read("GET /promoters/:id/pitches", list)
  router.read("GET /roster", roster)
}

data PitchView is Json {
  id: Text,
  promoter_id: Text,
  spot_id: Text,
  spot_name: Text,
  latitude: F64,
  longitude: F64,
  date: Date,
  shift: Shift,
  is_reported: Bool,
  sign_ups: Int,
  kept: Int,
  lost: Int,
  pending: Int,
  is_exploratory: Bool,
  commission_per_line: Int,
  guarantee: Int?,
  commission: Int,
  top_up: Int,
  earned: Int,
  paid: Int,
}

fn view(state: State, id: Str, pitch: Pitch) -> PitchView {
  // It shows the position that the stored rules keep clear of colleagues, and not its spot's
  // latest.
  claim identical(result.latitude, pitch.position.latitude())
  claim identical(result.longitude, pitch.position.longitude())

  spot = state.spots.get(pitch.spot_id) else panic("a spot is never removed")
  pay = pitch.pay()
  PitchView {
    id,
    promoter_id: pitch.promoter_id,
    spot_id: pitch.spot_id,
    spot_name: spot.name,
    latitude: pitch.position.latitude(),
    longitude: pitch.position.longitude(),
    date: pitch.slot.date,
    shift: pitch.slot.shift,
    is_reported: pitch.is_reported,
    sign_ups: pitch.sign_ups,
    kept: pitch.kept,
    lost: pitch.lost,
    pending: pitch.pending(),
    is_exploratory: pitch.is_exploratory,
    commission_per_line: pitch.terms.commission_per_line,
    guarantee: if pitch.is_exploratory { pitch.terms.guarantee } else { none },
    commission: pay.commission,
    top_up: pay.top_up,
    earned: pay.total(),
    paid: pitch.paid,
  }
}

data NewPitch is Json { spot_id: Text, shift: Shift }

fn claim_pitch(caller: SignedIn<Text>, request: Request, new: NewPitch) -> Response {
  response = database.write(request, caller, (state, tx) => {
    promoter = Viewer(tx.user_id, tx.role).as_promoter(state)
    spot = error.found(state.spots.get(new.spot_id))
    slot = Slot { date: calendar.date_at(tx.now), shift: new.shift }
    situation = Situation(state, tx.user_id, promoter.area, slot, tx.now)
    is_exploratory = state.is_untried(new.spot_id)
    if situation.refusal(spot, is_exploratory) is some(refusal) {
      fail error.conflict(refusal.reason, code: "{refusal}")
    }

    terms = state.terms else panic("a claim is refused until there are terms")
    id = tx.new_id()
    pitch = Pitch {
      promoter_id: tx.user_id,
      spot_id: new.spot_id,
      position: spot.position,
      slot,
      terms,
      is_exploratory,
    }

    state.pitches.insert(id, pitch)
    Created(view(state, id, pitch)).respond()
  })

  if not response.is_repeat or response.status != 201 { return response }
  with_current_position(request, response)
}

// A claim that's sent again with its idempotency key gets the first reply, but its spot may have
// been corrected since. The reply is edited as a tree and not read as a `PitchView`, since one that
// was saved by an older release may have no position.
fn with_current_position(request: Request, repeat: Response) -> Response {
  var reply = json.decode<json.Tree>(repeat.bytes() else panic("a claim's reply has a body"))
  id = reply.at("id").text()
  position = database.read(request, state => state.pitches.get(id)?.position)
    else return repeat  // It's been canceled.
  _ = reply.put("latitude", json.from_float(position.latitude()))
  _ = reply.put("longitude", json.from_float(position.longitude()))
  http.json(201, reply.json()).as_repeat()
}

fn show(caller: SignedIn<Text>, request: Request, id: Str) -> PitchView {
  database.read(request, state => view(state, id, Viewer(caller.id, caller.role).pitch(state, id)))
}

// Once a shift has begun, its promoter may be standing there, so the place can't go to another.
fn cancel(caller: SignedIn<Text>, request: Request, id: Str) -> Response {
  database.write(request, caller, (state, tx) => {
    viewer = Viewer(tx.user_id, tx.role)
    pitch = viewer.pitch(state, id)
    if pitch.has_begun(tx.now) {
      fail error.conflict("That shift has begun.", code: "shift_begun")
    }

    if not viewer.is_office() and placement.is_turn_spent(state, id, pitch) {
      fail error.conflict("First cancel the pitches claimed after this one.", code: "later_pitch")
    }

    state.pitches.remove(id)
    http.empty(204)
  })
}

fn list(caller: SignedIn<Text>, request: Request, id: Str, wanted: Wanted) -> Page<PitchView> {
  database.read(request, state => {
    Page { items, next } = pitches_of(state, Viewer(caller.id, caller.role), id, wanted)
    Page { items: items.map(((pitch_id, pitch)) => view(state, pitch_id, pitch)), next }
  })
}

// The latest claim comes first.
fn pitches_of(
  state: State,
  viewer: Viewer,
  promoter_id: Str,
  wanted: Wanted,
) -> Page<(Text, Pitch)> {
  claim if succeeds {
    viewer.is_entitled(promoter_id)
      and every (_, pitch) in result.items { pitch.promoter_id == promoter_id }
  }

  viewer.check_promoter(state, promoter_id)
  rows = state.pitches.all_with_key(it => it.promoter, promoter_id).reversed()
  Page.of(rows.page<(Text, Pitch)>(wanted.from, wanted.limit, (id, pitch) => (id, pitch)))
}

data RosterWanted is http.Query { date: Date, shift: Shift, from: Text = "", limit: PageSize = 100 }

fn roster(_: Staff<Text>, request: Request, wanted: RosterWanted) -> Page<PitchView> {
  slot = Slot { date: wanted.date, shift: wanted.shift }
  database.read(request, state => {
    rows = state.pitches.all_with_key(it => it.slot, slot.key())
    Page.of(rows.page(wanted.from, wanted.limit, (id, pitch) => view(state, id, pitch)))
  })
}

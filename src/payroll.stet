// The routes about money.
import error
import json { Json }
import server/http { Created, Reply, Request, Response, SignedIn, Staff }
import server/verbs { Verbs }
import ./access { Viewer }
import ./paging { Page, Wanted }
import ./pay { Rate, Terms }
import ./state { database, Payment, Payout, Pitch, State }

pub fn add_routes(edit router: http.Router<Text>) {
  router.read("GET /terms", show_terms)
  router.write("PUT /terms", set_terms)
  router.read("GET /promoters/:id/earnings", show_earnings)
  router.write("POST /promoters/:id/payouts", pay_out)
  router.read("GET /promoters/:id/payouts", list_payouts)
}

data Offer is Json { commission_per_line: Rate, guarantee: Rate }

fn show_terms(_: SignedIn<Text>) -> Offer {
  Terms { commission_per_line, guarantee } = error.found(database.state().terms)
  Offer { commission_per_line, guarantee }
}

fn set_terms(office: Staff<Text>, request: Request, offer: Offer) -> Response {
  database.write(request, office, (state, _) => {
    state.terms = Terms {
      commission_per_line: offer.commission_per_line,
      guarantee: offer.guarantee,
    }

    http.json_of(200, offer)
  })
}

data Earnings is Json {
  commission: Int = 0,
  top_up: Int = 0,
  earned: Int = 0,
  paid: Int = 0,
  due: Int = 0,
  pending_lines: Int = 0,
}

fn show_earnings(caller: SignedIn<Text>, request: Request, id: Str) -> Earnings {
  now = Clock.now()
  viewer = Viewer(caller.id, caller.role)
  database.read(request, state => Earnings.of(all_pitches_of(state, viewer, id), now))
}

fn all_pitches_of(state: State, viewer: Viewer, promoter_id: Str) -> List<Pitch> {
  claim if succeeds {
    viewer.is_entitled(promoter_id) and every pitch in result { pitch.promoter_id == promoter_id }
  }

  // None is left out.
  claim if succeeds {
    every id: Text {
      if state.pitches.row(id) is some(pitch) and pitch.promoter_id == promoter_id {
        result.has(pitch)
      }
    }
  }

  // And none is there twice.
  claim if succeeds {
    result.size == state.pitches.count_by(it => it.promoter, promoter_id)
  }

  viewer.check_promoter(state, promoter_id)
  state.pitches.all_with_key(it => it.promoter, promoter_id).values()
}

// The totals of the shifts that have ended.
fn Earnings.of(pitches: [Pitch], now: Moment) -> Earnings {
  claim result.earned == result.commission + result.top_up
  claim result.earned == result.paid + result.due
  claim result.earned == ended_total(pitches, now, pitch => full_pay(pitch))
  claim result.commission
    == ended_total(pitches, now, pitch => pitch.kept * pitch.terms.commission_per_line)
  claim result.paid == ended_total(pitches, now, pitch => pitch.paid)
  claim result.pending_lines
    == ended_total(pitches, now, pitch => pitch.sign_ups - pitch.kept - pitch.lost)

  var earnings = Earnings {}
  for pitch in pitches {
    if now < pitch.slot.ends() { continue }
    pay = pitch.pay()
    earnings.commission += pay.commission
    earnings.top_up += pay.top_up
    earnings.earned += pay.total()
    earnings.paid += pitch.paid
    earnings.due += pitch.due(now)
    earnings.pending_lines += pitch.pending()
  }

  earnings
}

spec fn ended_total(pitches: [Pitch], now: Moment, amount: fn(Pitch) -> Int) -> Int {
  pitches.sum(pitch => if now >= pitch.slot.ends() { amount(pitch) } else { 0 })
}

// What a pitch has earned, without asking the code that works it out.
spec fn full_pay(pitch: Pitch) -> Int {
  guarantee = if pitch.is_exploratory { pitch.terms.guarantee } else { 0 }
  max(pitch.kept * pitch.terms.commission_per_line, guarantee)
}

data PayoutView is Json { id: Text, made_at: Moment, amount: Int, payments: List<Payment> }

fn view(id: Str, payout: Payout) -> PayoutView {
  PayoutView { id, made_at: payout.made_at, amount: payout.amount, payments: payout.payments }
}

// Records that the office pays all that's due. Sending the money is up to the office.
fn pay_out(office: Staff<Text>, request: Request, id: Str) -> Response {
  database.write(request, office, (state, tx) => {
    _ = error.found(state.promoters.get(id))
    payout = settle(edit state, id, tx.now)
    if payout.amount == 0 { fail error.conflict("Nothing is due.", code: "nothing_due") }

    payout_id = tx.new_id()
    state.payouts.insert(payout_id, payout)
    Created(view(payout_id, payout)).respond()
  })
}

// Marks what's due to a promoter as paid, and returns the payout that covers it.
fn settle(edit state: State, promoter_id: Str, now: Moment) -> Payout {
  // No shift of theirs that has ended is left short.
  claim every id: Text {
    if state.pitches.row(id) is some(pitch) and pitch.promoter_id == promoter_id {
      is_paid_up(pitch, now)
    }
  }

  // The payout lists what it adds up.
  claim result.payments.sum(payment => payment.amount) == result.amount

  var payout = Payout { promoter_id, made_at: now, amount: 0, payments: [] }
  pitch_ids = state.pitches.all_with_key(it => it.promoter, promoter_id).keys()
  for done, pitch_id in pitch_ids {
    invariant every id: Text {
      if state.pitches.row(id) is some(row) and row.promoter_id == promoter_id {
        is_paid_up(row, now) or pitch_ids[done..].has(id)
      }
    }

    invariant state.pitches.sum_change((old state).pitches, pitch => pitch.paid) == payout.amount

    pitch = state.pitches.get(pitch_id) else panic("the index has just listed it")
    amount = pitch.due(now)
    if amount == 0 { continue }

    state.pitches.put(pitch_id, Pitch { ..pitch, paid: pitch.paid + amount })
    payout.payments.push(Payment { pitch_id, amount })
    payout.amount += amount
  }

  payout
}

spec fn is_paid_up(pitch: Pitch, now: Moment) -> Bool {
  now < pitch.slot.ends() or pitch.paid >= full_pay(pitch)
}

fn list_payouts(
  caller: SignedIn<Text>,
  request: Request,
  id: Str,
  wanted: Wanted,
) -> Page<PayoutView> {
  database.read(request, state => payouts_of(state, Viewer(caller.id, caller.role), id, wanted))
}

// The latest comes first.
fn payouts_of(state: State, viewer: Viewer, promoter_id: Str, wanted: Wanted) -> Page<PayoutView> {
  claim if succeeds {
    viewer.is_entitled(promoter_id)
      and every item in result.items { state.payouts.row(item.id)?.promoter_id == promoter_id }
  }

  viewer.check_promoter(state, promoter_id)
  rows = state.payouts.all_with_key(it => it.promoter, promoter_id).reversed()
  Page.of(rows.page(wanted.from, wanted.limit, (id, payout) => view(id, payout)))
}

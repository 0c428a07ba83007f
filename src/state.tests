// These tests break each rule in `State.rules` on purpose. The routes never do, so nothing else
// would notice if a rule were weakened or removed.
import ./calendar { Shift }

const monday = Date { year: 2027, month: 3, day: 1 }

const offer = Terms { commission_per_line: 200, guarantee: 1_000 }

fn spot_at(north: Int) -> Spot {
  Spot { name: "Stop", area: "ikeja", position: Position { north, east: 3_350_000 } }
}

fn pitch_at(state: State, promoter_id: Str, spot_id: Str, shift: Shift) -> Pitch {
  spot = state.spots.get(spot_id) else panic("the sample has that spot")
  Pitch {
    promoter_id,
    spot_id,
    position: spot.position,
    slot: Slot { date: monday, shift },
    terms: offer,
    is_exploratory: true,
  }
}

// Ada has the market on Monday morning. The gate is beside it, and the stop is far away.
fn sample() -> State {
  var state = State { terms: offer }
  state.spots.insert("market", spot_at(6_600_000))
  state.spots.insert("gate", spot_at(6_601_000))
  state.spots.insert("stop", spot_at(6_700_000))
  state.pitches.insert("first", pitch_at(state, "ada", "market", :morning))
  state
}

// Returns the rule that this edit breaks, or "" if it's allowed. It's made at 01:00 on Monday,
// unless it's `later`.
fn broken_rule(
  user_id: Str,
  make_edit: fn(edit State),
  before: State = sample(),
  later: Duration = 0s,
) -> Text {
  role = if user_id == "office" { office_role } else { 0 }
  var after = copy before, tx = saved_state.fake_tx(user_id, monday.start_of_day() + later, role)
  make_edit(edit after)
  saved_state.run_rules(before, after, edit tx)
  if tx.broken_rule is some(failure) { "{failure.text()}" } else { "" }
}

fn place_bola(edit state: State, spot_id: Str, shift: Shift) {
  state.pitches.insert("second", pitch_at(state, "bola", spot_id, shift))
}

fn edit_first(edit state: State, make_edit: fn(edit Pitch)) {
  expect state.pitches.update("first", make_edit)
}

test "only the office changes terms, spots and promoters, and it can't remove a spot or change its area" {
  expect broken_rule("ada", state => state.terms = none).contains("office")
  expect broken_rule("office", state => state.spots.insert("new", spot_at(7_000_000))) == ""
  expect broken_rule("ada", state => state.spots.insert("new", spot_at(7_000_000)))
    .contains("office")
  expect broken_rule("ada", state => state.promoters.put("ada", Promoter { area: "yaba" }))
    .contains("office")
  expect broken_rule("office", state => state.spots.put("stop", spot_at(7_000_000))) == ""
  expect broken_rule("ada", state => state.spots.put("stop", spot_at(7_000_000))).contains("office")
  elsewhere = Spot { ..spot_at(6_700_000), area: "yaba" }
  expect broken_rule("office", state => state.spots.put("stop", elsewhere)).contains("area")
  expect broken_rule("office", state => state.spots.remove("stop")).contains("removed")
}

test "a promoter changes only their own pitches" {
  expect broken_rule("ada", state => place_bola(edit state, "stop", :morning)).contains("own")
  expect broken_rule("bola", state => state.pitches.remove("first")).contains("own")
}

test "a pitch is placed clear of others, and stays there" {
  expect broken_rule("bola", state => place_bola(edit state, "stop", :morning)) == ""
  expect broken_rule("bola", state => place_bola(edit state, "gate", :evening)) == ""
  expect broken_rule("bola", state => place_bola(edit state, each("market", "gate"), :morning))
    .contains("clear")
  expect broken_rule("ada", state => edit_first(edit state, pitch => pitch.slot.shift = :evening))
    .contains("its spot and its shift")
}

test "a pitch stands at its spot, and keeps its spot and its promoter" {
  far = spot_at(7_000_000).position
  astray = Pitch { ..pitch_at(sample(), "bola", "gate", :morning), position: far }
  expect broken_rule("bola", state => state.pitches.insert("second", astray)).contains("clear")

  first = pitch_at(sample(), "ada", "market", :morning)
  (edited, rule) = each(
    (Pitch { ..first, position: far }, "keeps its position"),
    (Pitch { ..first, spot_id: "stop" }, "its spot and its shift"),
    (Pitch { ..first, promoter_id: "bola" }, "its promoter"),
  )
  expect broken_rule("office", state => state.pitches.put("first", edited)).contains(rule)
}

test "nobody gets a pitch once an hour of its shift has gone" {
  (shift, closing) = each((Shift.morning, 8h), (Shift.afternoon, 12h), (Shift.evening, 16h))
  user_id = each("bola", "office")
  expect broken_rule(user_id, state => place_bola(edit state, "stop", shift), later: closing - 1ms)
    == ""
  expect broken_rule(user_id, state => place_bola(edit state, "stop", shift), later: closing)
    .contains("an hour")
}

fn set_shifts(edit state: State, spot_id: Str, shifts: OpenShifts) {
  expect state.spots.update(spot_id, spot => spot.shifts = shifts)
}

test "a pitch is claimed only in a shift that its spot is open for" {
  var before = sample()
  set_shifts(edit before, "stop", [:morning, :evening])
  expect broken_rule("bola", state => place_bola(edit state, "stop", :evening), before) == ""
  expect broken_rule("bola", state => place_bola(edit state, "stop", :afternoon), before)
    .contains("open for")

  expect before.spots.update("stop", spot => spot.is_open = false)
  expect broken_rule("bola", state => place_bola(edit state, "stop", :evening), before)
    .contains("open for")
}

test "changing a spot's shifts leaves its pitches standing" {
  expect broken_rule("office", state => set_shifts(edit state, "market", [:evening])) == ""
  expect broken_rule("office", state => {
    set_shifts(edit state, "market", [:evening])
    state.pitches.remove("first")
  }).contains("standing")
}

// Corrects the market, and takes Ada's pitch along.
fn move_market(edit state: State, north: Int) {
  state.spots.put("market", spot_at(north))
  edit_first(edit state, pitch => pitch.position = spot_at(north).position)
}

test "a corrected spot takes its pitches along until their shifts end, and not after" {
  (going, ended) = (each(0s, noon - 1ms), noon)
  moved = spot_at(7_000_000)
  expect broken_rule("office", state => move_market(edit state, 7_000_000), later: going) == ""
  expect broken_rule("office", state => state.spots.put("market", moved), later: going)
    .contains("takes along")
  expect broken_rule("office", state => state.spots.put("market", moved), later: ended) == ""
  expect broken_rule("office", state => move_market(edit state, 7_000_000), later: ended)
    .contains("keeps its position")
}

test "a correction can't put a pitch beside another in its shift" {
  var same_shift = sample(), other_shift = sample()
  place_bola(edit same_shift, "stop", :morning)
  place_bola(edit other_shift, "stop", :evening)
  north = each(6_700_000, 6_701_000)
  expect broken_rule("office", state => move_market(edit state, north), same_shift)
    .contains("clear")
  expect broken_rule("office", state => move_market(edit state, north), other_shift) == ""
}

test "a pitch that a correction left behind still can't share its spot" {
  var before = sample()
  before.spots.put("market", spot_at(7_000_000))
  expect broken_rule("bola", state => place_bola(edit state, "market", :morning), before)
    .contains("clear")
}

test "a correction changes nothing about a pitch but its position" {
  first = Pitch {
    ..pitch_at(sample(), "ada", "market", :morning),
    position: spot_at(7_000_000).position,
  }

  edited = each(
    Pitch { ..first, slot: Slot { date: monday, shift: :evening } },
    Pitch { ..first, terms: Terms { ..offer, guarantee: 1 } },
    Pitch { ..first, is_exploratory: false },
    Pitch { ..first, is_reported: true },
  )
  expect broken_rule("office", state => {
    move_market(edit state, 7_000_000)
    state.pitches.put("first", edited)
  }).contains("standing")

  expect broken_rule("office", state => {
    move_market(edit state, 7_000_000)
    state.pitches.remove("first")
  }).contains("standing")
}

test "a corrected spot doesn't get its trials back" {
  var tried = sample()
  place_bola(edit tried, "market", :afternoon)
  tried.pitches.insert("third", pitch_at(tried, "bola", "market", :evening))
  expect broken_rule("office", state => {
    state.spots.put("market", spot_at(7_000_000))
    state.pitches.remove("first")
  }, tried, 24h).contains("untried")
}

test "a pitch can be canceled only before its shift" {
  expect broken_rule("ada", state => state.pitches.remove("first")) == ""
  expect broken_rule("ada", state => state.pitches.remove("first"), later: 7h).contains("canceled")
}

const number = 8_031_234_567

fn report_line(edit state: State) {
  state.lines.insert(number, Line { pitch_id: "first", reported_on: monday })
  edit_first(edit state, pitch => pitch = Pitch { ..pitch, is_reported: true, sign_ups: 1 })
}

// The sample, once Ada has reported a line on Monday.
fn reported() -> State {
  var state = sample()
  report_line(edit state)
  state
}

fn edit_line(edit state: State, make_edit: fn(edit Line)) {
  expect state.lines.update(number, make_edit)
}

test "a line stays with its pitch, which counts it once" {
  expect broken_rule("office", state => state.lines.remove(number), reported())
    .contains("line stays")
  expect broken_rule(
    "office",
    state => edit_line(edit state, line => line.pitch_id = "second"),
    reported(),
  ).contains("line stays")
  expect broken_rule(
    "ada",
    state => edit_first(edit state, pitch => pitch.sign_ups = 2),
    reported(),
  ).contains("counts")
}

// 08:00 on Tuesday.
const next_morning = 31h

fn report_on_tuesday(edit state: State) {
  report_line(edit state)
  edit_line(edit state, line => line.reported_on.day = 2)
}

fn report_nothing(edit state: State) { edit_first(edit state, pitch => pitch.is_reported = true) }

test "only the office adds to a pitch once its reports have closed" {
  report = each(report_on_tuesday, report_nothing)
  expect broken_rule("ada", state => report(edit state), later: next_morning - 1ms) == ""
  expect broken_rule("ada", state => report(edit state), later: next_morning).contains("closed")
  expect broken_rule("office", state => report(edit state), later: next_morning) == ""
}

fn set_verdict(edit state: State, verdict: Verdict) {
  edit_line(edit state, line => line.verdict = verdict)
  edit_first(edit state, pitch => {
    pitch = Pitch { ..pitch, kept: verdict.kept_count(), lost: verdict.lost_count() }
  })
}

const day_29 = Date { year: 2027, month: 3, day: 30 }
const day_30 = Date { year: 2027, month: 3, day: 31 }

test "the office judges a line only when it's old enough, and kept is final" {
  month = 30 * 24h
  expect broken_rule("office", state => set_verdict(edit state, :lost(day_30)), reported(), month)
    == ""
  expect broken_rule("office", state => set_verdict(edit state, :lost(day_29)), reported(), month)
    .contains("judges")
  expect broken_rule("office", state => set_verdict(edit state, :lost(day_30)), reported())
    .contains("judges")
  expect broken_rule("ada", state => set_verdict(edit state, :kept(day_30)), reported(), month)
    .contains("judges")

  var kept = reported()
  set_verdict(edit kept, :kept(day_30))
  expect broken_rule(
    "office",
    state => set_verdict(edit state, each(Verdict.pending, Verdict.lost(day_30))),
    kept,
    month,
  ).contains("final")
  expect broken_rule("office", state => edit_first(edit state, pitch => pitch.kept = 0), kept)
    .contains("counts")
  expect broken_rule("office", state => edit_first(edit state, pitch => pitch.lost = 1), reported())
    .contains("counts")
}

test "a line can't be made to look older, or arrive with a verdict" {
  expect broken_rule("ada", state => report_line(edit state)) == ""
  expect broken_rule("ada", state => report_line(edit state), later: 24h).contains("judges")
  expect broken_rule("office", state => {
    report_line(edit state)
    set_verdict(edit state, :kept(monday))
  }).contains("judges")

  expect broken_rule(
    "office",
    state => edit_line(edit state, line => line.reported_on.month = 1),
    reported(),
  ).contains("line stays")
}

test "a lost line can be put right, but can't go back to pending" {
  var lost = reported()
  set_verdict(edit lost, :lost(day_30))
  expect broken_rule("office", state => set_verdict(edit state, :kept(day_30)), lost, 30 * 24h)
    == ""
  expect broken_rule("office", state => set_verdict(edit state, :pending), lost, 30 * 24h)
    .contains("judges")
}

test "a pitch gets the terms on offer, and keeps them" {
  expect broken_rule("office", state => edit_first(edit state, pitch => pitch.terms.guarantee = 1))
    .contains("terms")
  expect broken_rule(
    "office",
    state => edit_first(edit state, pitch => pitch.is_exploratory = false),
  ).contains("terms")

  fair = pitch_at(sample(), "bola", "stop", :morning)
  unfair = each(
    Pitch { ..fair, is_exploratory: false },
    Pitch { ..fair, terms: Terms { ..offer, guarantee: 1 } },
  )
  expect broken_rule("bola", state => state.pitches.insert("second", unfair)).contains("terms")
}

fn pay_first(edit state: State, paid: Naira, amount: Naira, promoter_id: Str = "ada") {
  edit_first(edit state, pitch => pitch.paid = paid)
  payout = Payout { promoter_id, made_at: Moment.epoch(), amount, payments: [] }
  state.payouts.insert("payout {state.payouts.size()}", payout)
}

// When Ada's shift ends.
const noon = 11h

test "the office pays just what's earned, and a payout is final" {
  expect broken_rule("office", state => pay_first(edit state, 1_000, 1_000), later: noon) == ""
  expect broken_rule("ada", state => pay_first(edit state, 1_000, 1_000), later: noon)
    .contains("office")
  wrong = each(999, 1_001)
  expect broken_rule("office", state => pay_first(edit state, wrong, wrong), later: noon)
    .contains("earned")

  var paid = sample()
  pay_first(edit paid, 1_000, 1_000)
  expect broken_rule("office", state => pay_first(edit state, 1_000, 1_000), paid, noon)
    .contains("add up")
  expect broken_rule("office", state => pay_first(edit state, 0, 0), paid, noon).contains("earned")
  expect broken_rule("office", state => {
    _ = state.payouts.update("payout 0", payout => payout.promoter_id = "bola")
  }, paid, noon).contains("final")
}

test "a pitch is paid after its shift, and to its own promoter" {
  expect broken_rule("office", state => pay_first(edit state, 1_000, 1_000), later: noon - 1ms)
    .contains("ended")
  expect broken_rule("office", state => pay_first(edit state, 1_000, 1_000, "bola"), later: noon)
    .contains("whose pitches")
}

test "a paid pitch can't be canceled, even if the clock is set back" {
  var paid = sample()
  pay_first(edit paid, 1_000, 1_000)
  expect broken_rule("office", state => state.pitches.remove("first"), paid).contains("canceled")
}

// The stored data, and the rules that it follows. Rows are kept in memory, and each change is
// synced to a log on disk before its response is sent.
import time { Date }
import server/saved_state { Tx }
import server/store
import ./calendar { MarketDays, Slot }
import ./geography { Area, Position, are_neighbors }
import ./judging { days_to_judge, Verdict }
import ./pay { Naira, Pay, Terms }
import ./phone { Number }

// The members' role that the office has. Promoters have 0.
pub const office_role = 1

pub type SpotName = Text
  where not it.is_blank() and it.char_count() <= 120, "must be 1 to 120 characters"

pub data Spot {
  name: SpotName,
  area: Area,
  position: Position,
  market_days: MarketDays = [],
  is_open: Bool = true,
}

pub data SpotIndexes { area: store.Index<Text> }

pub SpotIndexes is store.Indexes<Text, Spot> {
  fn add_keys(edit self, _id: Text, spot: Spot) { @area.add(spot.area) }
}

// The members' library has a promoter's name and password, under the same id.
pub data Promoter { area: Area }

pub const max_lines_per_pitch = 1_000
pub type LineCount = Int where 0 <= it <= max_lines_per_pitch

// A promoter's claim on a spot for one shift.
pub data Pitch {
  promoter_id: Text,
  spot_id: Text,
  position: Position,
  slot: Slot,
  terms: Terms,
  is_exploratory: Bool,
  is_reported: Bool = false,
  sign_ups: LineCount = 0,
  kept: LineCount = 0,
  lost: LineCount = 0,
  paid: Naira = 0,
}

// A report or a payment settles it, in case the clock is set back.
pub fn Pitch.has_begun(self, now: Moment) -> Bool {
  @is_reported or @paid > 0 or now >= @slot.starts()
}

pub fn Pitch.pending(self) -> Int { @sign_ups - @kept - @lost }

pub fn Pitch.pay(self) -> Pay { pay.pay_for(@terms, u16(@kept), @is_exploratory) }

// What a payout would include now. A guarantee falls due when its shift ends.
pub fn Pitch.due(self, now: Moment) -> Int {
  if now >= @slot.ends() { @pay().total() - @paid } else { 0 }
}

pub data PitchIndexes {
  spot: store.Index<Text>,
  slot: store.Index<(Date, Int)>,
  promoter: store.Index<Text>,
  promoter_slot: store.Index<(Text, Date, Int)>,
}

pub PitchIndexes is store.Indexes<Text, Pitch> {
  fn add_keys(edit self, _id: Text, pitch: Pitch) {
    (date, hour) = pitch.slot.key()
    @spot.add(pitch.spot_id)
    @slot.add((date, hour))
    @promoter.add(pitch.promoter_id)
    @promoter_slot.add_unique((pitch.promoter_id, date, hour))
  }
}

// A customer's line, which is stored under its number.
pub data Line { pitch_id: Text, reported_on: Date, verdict: Verdict = :pending }

pub data LineIndexes { pitch: store.Index<Text>, pending_since: store.Index<Date> }

pub LineIndexes is store.Indexes<Number, Line> {
  fn add_keys(edit self, _number: Number, line: Line) {
    @pitch.add(line.pitch_id)
    if line.verdict is :pending { @pending_since.add(line.reported_on) }
  }
}

// What a payout paid for one pitch.
pub data Payment { pitch_id: Text, amount: Naira }

pub data Payout { promoter_id: Text, made_at: Moment, amount: Naira, payments: List<Payment> }

pub data PayoutIndexes { promoter: store.Index<Text> }

pub PayoutIndexes is store.Indexes<Text, Payout> {
  fn add_keys(edit self, _id: Text, payout: Payout) { @promoter.add(payout.promoter_id) }
}

pub type State {
  pub terms: Terms? = none,
  pub spots: store.Table<Text, Spot, store.InMemory, SpotIndexes> = store.Table(),
  pub promoters: store.Table<Text, Promoter> = store.Table(),
  pub pitches: store.Table<Text, Pitch, store.InMemory, PitchIndexes> = store.Table(),
  pub lines: store.Table<Number, Line, store.InMemory, LineIndexes> = store.Table(),
  pub payouts: store.Table<Text, Payout, store.InMemory, PayoutIndexes> = store.Table(),
}

pub State is store.Tables

// One shift says little about a place, so it counts as untried until this many have been claimed.
const trial_shifts = 3

pub fn State.is_untried(self, spot_id: Str) -> Bool {
  @pitches.count_by(it => it.spot, spot_id) < trial_shifts
}

// The latest claim comes first.
pub fn State.latest_pitches(self, promoter_id: Str, count: Int) -> List<(Text, Pitch)> {
  @pitches.all_with_key(it => it.promoter, promoter_id).reversed().limit(count).to_list()
}

pub const database = saved_state.Database<State>.new()

pub State is saved_state.Stored {
  keeps_members = true

  // This runs after every change, whichever route made it. If a rule is broken, nothing is saved.
  fn rules(before: State, after: State, edit tx: Tx) {
    // A new table won't compile until it's listed here.
    State { terms, spots, promoters, pitches, lines, payouts } = after
    is_office = tx.role >= office_role
    today = calendar.date_at(tx.now)

    keeps_office_rows = terms == before.terms
      and spots.all_changes(before.spots, (_, _, _) => false)
      and promoters.all_changes(before.promoters, (_, _, _) => false)
      and payouts.all_changes(before.payouts, (_, _, _) => false)
    tx.guard_rule(
      "only the office changes terms, spots, promoters and payouts",
      is_office or keeps_office_rows,
    )

    only_own_pitches = pitches.all_changes(before.pitches, (_, old_pitch, new_pitch) => {
      [old_pitch?.promoter_id, new_pitch?.promoter_id].all(id => id is none or id == tx.user_id)
    })

    tx.guard_rule("a promoter changes only their own pitches", is_office or only_own_pitches)

    spots_stay_put = spots.all_changes(before.spots, (_, old_spot, new_spot) => {
      old_spot is none or old_spot?.position == new_spot?.position
    })

    tx.guard_rule("a spot is never moved or removed", spots_stay_put)

    placed_apart = pitches.all_changes(before.pitches, (id, old_pitch, new_pitch) => {
      pitch = new_pitch else return true
      if old_pitch is not none { return true }
      spots.get(pitch.spot_id)?.position == pitch.position and not after.has_neighbor(id, pitch)
    })

    tx.guard_rule("a pitch is placed clear of others in its shift", placed_apart)

    keeps_its_terms = pitches.all_changes(before.pitches, (_, old_pitch, new_pitch) => {
      pitch = new_pitch else return true
      if old_pitch is some(was) { return pitch.is_same_claim(was) }
      terms == pitch.terms and pitch.is_exploratory == before.is_untried(pitch.spot_id)
    })

    tx.guard_rule("a pitch gets the terms on offer, and keeps them and its place", keeps_its_terms)

    canceled_in_time = pitches.all_changes(before.pitches, (_, old_pitch, new_pitch) => {
      pitch = old_pitch else return true
      new_pitch is not none or not pitch.has_begun(tx.now)
    })

    tx.guard_rule("a pitch can be canceled only before its shift", canceled_in_time)

    lines_stay = lines.all_changes(before.lines, (_, old_line, new_line) => {
      was = old_line else return true
      new_line is some(line)
        and line.pitch_id == was.pitch_id
        and line.reported_on == was.reported_on
    })

    tx.guard_rule("a line stays with the pitch that first reported it", lines_stay)

    judged_fairly = lines.all_changes(before.lines, (_, old_line, new_line) => {
      line = new_line else return true
      was = old_line else return line.verdict is :pending and line.reported_on == today
      match line.verdict {
        _ if line.verdict == was.verdict => true
        :pending => false
        :kept(checked_on) | :lost(checked_on) => is_office
          and was.verdict is not :kept(_)
          and checked_on <= today
          and time.days_between(line.reported_on, checked_on) >= days_to_judge
      }
    })

    tx.guard_rule(
      "the office judges a line only when it's old enough, and kept is final",
      judged_fairly,
    )

    counts_add_up = counts_match(before, after, _ => 1, pitch => pitch.sign_ups)
      and counts_match(before, after, line => line.verdict.kept_count(), pitch => pitch.kept)
      and counts_match(before, after, line => line.verdict.lost_count(), pitch => pitch.lost)
    tx.guard_rule("a pitch counts each of its lines once", counts_add_up)

    paid_fairly = pitches.all_changes(before.pitches, (_, old_pitch, new_pitch) => {
      pitch = new_pitch else return true
      paid_before = old_pitch?.paid else 0
      pitch.paid == paid_before or paid_before < pitch.paid == pitch.pay().total()
    })

    tx.guard_rule("a payment brings a pitch up to just what it has earned", paid_fairly)

    payouts_add_up = payouts.all_old_rows(before.payouts, _ => false)
      and payouts.total_change(before.payouts, payout => payout.amount)
        == pitches.total_change(before.pitches, pitch => pitch.paid)
    tx.guard_rule("payouts are final, and add up to what pitches were paid", payouts_add_up)
  }
}

// Whether each pitch's `total` has moved by as much as the `amount` of its lines.
inline fn counts_match(
  before: State,
  after: State,
  amount: fn(Line) -> Int,
  total: fn(Pitch) -> Int,
) -> Bool {
  after.lines.totals_match(
    before.lines,
    key: line => line.pitch_id,
    amount: amount,
    totals: after.pitches,
    totals_before: before.pitches,
    total: total,
  )
}

// Whether all that was settled when the pitch was claimed is still the same.
fn Pitch.is_same_claim(self, was: Pitch) -> Bool {
  @promoter_id == was.promoter_id
    and @spot_id == was.spot_id
    and @position == was.position
    and @slot == was.slot
    and @terms == was.terms
    and @is_exploratory == was.is_exploratory
}

fn State.has_neighbor(self, id: Str, pitch: Pitch) -> Bool {
  for row in @pitches.all_with_key(it => it.slot, pitch.slot.key()) {
    if row.key() != id and are_neighbors(row.value().position, pitch.position) { return true }
  }

  false
}

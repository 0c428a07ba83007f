// The stored data. Rows are kept in memory, and each change is synced to a log on disk before its
// response is sent. state_rules.stet has the rules that every change follows.
part state_rules

import time { Date }
import server/saved_state { Tx }
import server/store
import ./calendar { MarketDays, OpenShifts, Slot }
import ./geography { Area, Position, are_neighbors }
import ./judging { days_to_judge, Verdict }
import ./pay { Naira, Pay, Terms }
import ./phone { Number }

// The members' role that the office has. Promoters have 0.
pub const office_role = 1

pub type SpotName = Text
  where not it.is_blank() and it.char_count() <= 120, "must be 1 to 120 characters"

pub data Spot {
  name: SpotName,
  area: Area,
  position: Position,
  market_days: MarketDays = [],
  is_open: Bool = true,
  shifts: OpenShifts = [:morning, :afternoon, :evening],
}

pub data SpotIndexes { area: store.Index<Text> }

pub SpotIndexes is store.Indexes<Text, Spot> {
  fn add_keys(edit self, _id: Text, spot: Spot) { @area.add(spot.area) }
}

// The members' library has a promoter's name and password, under the same id.
pub data Promoter { area: Area }

pub const max_lines_per_pitch = 1_000
pub type LineCount = Int where 0 <= it <= max_lines_per_pitch

// A promoter's claim on a spot for one shift.
pub data Pitch {
  promoter_id: Text,
  spot_id: Text,
  position: Position,  // its spot's, which it follows until the shift ends
  slot: Slot,
  terms: Terms,
  is_exploratory: Bool,
  is_reported: Bool = false,
  sign_ups: LineCount = 0,
  kept: LineCount = 0,
  lost: LineCount = 0,
  paid: Naira = 0,
} where kept + lost <= sign_ups, is_reported or sign_ups == 0

// A report or a payment settles it, in case the clock is set back.
pub fn Pitch.has_begun(self, now: Moment) -> Bool {
  @is_reported or @paid > 0 or now >= @slot.starts()
}

pub fn Pitch.pending(self) -> Int { @sign_ups - @kept - @lost }

pub fn Pitch.pay(self) -> Pay {
  // Only kept lines earn commission, and an exploratory shift never pays under its guarantee.
  claim result.commission == @kept * @terms.commission_per_line
  claim result.total() == max(result.commission, if @is_exploratory { @terms.guarantee } else { 0 })

  pay.pay_for(@terms, u16(@kept), @is_exploratory)
}

// What a payout would include now. A guarantee falls due when its shift ends.
pub fn Pitch.due(self, now: Moment) -> Int {
  if now >= @slot.ends() { @pay().total() - @paid } else { 0 }
}

pub data PitchIndexes {
  spot: store.Index<Text>,
  slot: store.Index<(Date, Int)>,
  promoter: store.Index<Text>,
  promoter_slot: store.Index<(Text, Date, Int)>,
}

pub PitchIndexes is store.Indexes<Text, Pitch> {
  fn add_keys(edit self, _id: Text, pitch: Pitch) {
    (date, hour) = pitch.slot.key()
    @spot.add(pitch.spot_id)
    @slot.add((date, hour))
    @promoter.add(pitch.promoter_id)
    @promoter_slot.add_unique((pitch.promoter_id, date, hour))
  }
}

// A customer's line, which is stored under its number.
pub data Line { pitch_id: Text, reported_on: Date, verdict: Verdict = :pending }

pub data LineIndexes { pitch: store.Index<Text>, pending_since: store.Index<Date> }

pub LineIndexes is store.Indexes<Number, Line> {
  fn add_keys(edit self, _number: Number, line: Line) {
    @pitch.add(line.pitch_id)
    if line.verdict is :pending { @pending_since.add(line.reported_on) }
  }
}

// What a payout paid for one pitch.
pub data Payment { pitch_id: Text, amount: Naira }

pub data Payout { promoter_id: Text, made_at: Moment, amount: Naira, payments: List<Payment> }

pub data PayoutIndexes { promoter: store.Index<Text> }

pub PayoutIndexes is store.Indexes<Text, Payout> {
  fn add_keys(edit self, _id: Text, payout: Payout) { @promoter.add(payout.promoter_id) }
}

pub type State {
  pub terms: Terms? = none,
  pub spots: store.Table<Text, Spot, store.InMemory, SpotIndexes> = store.Table(),
  pub promoters: store.Table<Text, Promoter> = store.Table(),
  pub pitches: store.Table<Text, Pitch, store.InMemory, PitchIndexes> = store.Table(),
  pub lines: store.Table<Number, Line, store.InMemory, LineIndexes> = store.Table(),
  pub payouts: store.Table<Text, Payout, store.InMemory, PayoutIndexes> = store.Table(),
}

pub State is store.Tables

// One shift says little about a place, so it counts as untried until this many have been claimed.
const trial_shifts = 3

pub fn State.is_untried(self, spot_id: Str) -> Bool {
  @pitches.count_by(it => it.spot, spot_id) < trial_shifts
}

// The latest claim comes first.
pub fn State.latest_pitches(self, promoter_id: Str, count: Int) -> List<(Text, Pitch)> {
  @pitches.all_with_key(it => it.promoter, promoter_id).reversed().limit(count).to_list()
}

pub const database = saved_state.Database<State>.new()

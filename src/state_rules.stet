// The rules that every change follows, whichever route makes it. Each is proved, and is also tested
// as the server runs, so that a change that broke one would save nothing.
part of state

pub State is saved_state.Stored {
  keeps_members = true

  fn rules(before: State, after: State, edit tx: Tx) {
    // A new table won't compile until it's listed here, so that it isn't left with no rules.
    State { terms: _, spots: _, promoters: _, pitches: _, lines: _, payouts: _ } = after

    rules_of_access(before, after, edit tx)
    rules_of_spots(before, after, edit tx)
    rules_of_claims(before, after, edit tx)
    rules_of_lines(before, after, edit tx)
    rules_of_pay(before, after, edit tx)

    // The rules above are about one change. This is about everything that's stored.
    if not tx.skips_proof {
      proved require if before.keeps_promoters_apart() { after.keeps_promoters_apart() }
      proved require if before.has_no_stray_pitch(tx.now) { after.has_no_stray_pitch(tx.now) }
      proved require if before.loses_no_recent_line() { after.loses_no_recent_line() }
      proved require if before.overpays_no_pitch() { after.overpays_no_pitch() }
    }
  }
}

// ## The rules for one change
//
// `all_changes` gives each row that changed, as it was and as it now is. The old one is none if the
// row was added, and the new one is none if it was removed.

// Who may change what.
inline fn rules_of_access(before: State, after: State, edit tx: Tx) {
  State { terms, spots, promoters, pitches, payouts, .. } = after
  is_office = tx.role >= office_role

  office_only = tx.keeps_rule(
    "only the office changes terms, spots, promoters and payouts",
    is_office
      or (terms == before.terms
        and spots.all_changes(before.spots, (_, _, _) => false)
        and promoters.all_changes(before.promoters, (_, _, _) => false)
        and payouts.all_changes(before.payouts, (_, _, _) => false)),
  )
  proved require office_only

  own_pitches_only = tx.keeps_rule(
    "a promoter changes only their own pitches",
    is_office
      or (pitches.all_old_rows(before.pitches, pitch => pitch.promoter_id == tx.user_id)
        and pitches.all_new_values(
          before.pitches,
          pitch => pitch.promoter_id,
          id => id == tx.user_id,
        )),
  )
  proved require own_pitches_only
}

// Where promoters stand, and what a change to a spot may do.
inline fn rules_of_spots(before: State, after: State, edit tx: Tx) {
  State { spots, pitches, .. } = after

  spots_stay = tx.keeps_rule(
    "a spot is never removed or put in another area",
    spots.all_changes(before.spots, (_, old_spot, new_spot) => {
      old_spot is none or old_spot?.area == new_spot?.area
    }),
  )
  proved require spots_stay

  pitches_taken_along = tx.keeps_rule(
    "a corrected spot takes along its pitches that haven't ended",
    spots.all_changes(before.spots, (id, old_spot, new_spot) => {
      old_spot is none
        or old_spot?.position == new_spot?.position
        or after.has_pitches_in_position(id, tx.now)
    }),
  )
  proved require pitches_taken_along

  positions_stay = tx.keeps_rule(
    "a pitch keeps its position, unless its spot is corrected before its shift ends",
    pitches.all_changes(before.pitches, (_, old_pitch, new_pitch) => {
      earlier = old_pitch else return true
      pitch = new_pitch else return true
      is_corrected = spots.get(pitch.spot_id)?.position != before.spots.get(pitch.spot_id)?.position
      pitch.position == earlier.position or (is_corrected and tx.now < pitch.slot.ends())
    }),
  )
  proved require positions_stay

  placed_clear = tx.keeps_rule(
    "a pitch is placed clear of others in its shift",
    pitches.all_changes(before.pitches, (id, old_pitch, new_pitch) => {
      pitch = new_pitch else return true
      old_pitch?.position == pitch.position or after.is_placed_apart(id, pitch)
    }),
  )
  proved require placed_clear

  never_untried_again = tx.keeps_rule(
    "changing a spot never makes it untried again",
    spots.all_changes(
      before.spots,
      (id, _, _) => before.is_untried(id) or not after.is_untried(id),
    ),
  )
  proved require never_untried_again

  // A pitch's pay is worked out from its own row, so this covers that too.
  pitches_left_standing = tx.keeps_rule(
    "changing a spot leaves every pitch standing",
    spots.all_changes(before.spots, (_, _, _) => false)
      or pitches.all_changes(before.pitches, (_, old_pitch, new_pitch) => {
        is_only_moved(old_pitch, new_pitch)
      }),
  )
  proved require pitches_left_standing
}

// Claiming and canceling a pitch.
inline fn rules_of_claims(before: State, after: State, edit tx: Tx) {
  State { terms, pitches, .. } = after

  claimed_while_open = tx.keeps_rule(
    "a pitch is claimed only in a shift that its spot is open for",
    pitches.all_changes(before.pitches, (_, old_pitch, new_pitch) => {
      pitch = new_pitch else return true
      old_pitch is not none or before.is_open_for(pitch)
    }),
  )
  proved require claimed_while_open

  terms_stay = tx.keeps_rule(
    "a pitch gets the terms on offer, and keeps them, its promoter, its spot and its shift",
    pitches.all_changes(before.pitches, (_, old_pitch, new_pitch) => {
      pitch = new_pitch else return true
      if old_pitch is some(earlier) { return pitch.is_same_claim(earlier) }
      terms == pitch.terms and pitch.is_exploratory == before.is_untried(pitch.spot_id)
    }),
  )
  proved require terms_stay

  claimed_in_time = tx.keeps_rule(
    "nobody gets a pitch once an hour of its shift has gone",
    pitches.all_changes(before.pitches, (_, old_pitch, new_pitch) => {
      pitch = new_pitch else return true
      old_pitch is not none or tx.now < pitch.slot.claims_close()
    }),
  )
  proved require claimed_in_time

  canceled_in_time = tx.keeps_rule(
    "a pitch can be canceled only before its shift",
    pitches.all_changes(before.pitches, (_, old_pitch, new_pitch) => {
      pitch = old_pitch else return true
      new_pitch is not none
        or (tx.now < pitch.slot.starts() and pitch.sign_ups == 0 and pitch.paid == 0)
    }),
  )
  proved require canceled_in_time
}

// What becomes of lines.
inline fn rules_of_lines(before: State, after: State, edit tx: Tx) {
  State { pitches, lines, .. } = after
  is_office = tx.role >= office_role
  today = calendar.date_at(tx.now)

  lines_stay = tx.keeps_rule(
    "a line stays with the pitch that first reported it",
    lines.all_changes(before.lines, (_, old_line, new_line) => is_same_line(old_line, new_line)),
  )
  proved require lines_stay

  judged_fairly = tx.keeps_rule(
    "the office judges a line only when it's old enough, and kept is final",
    lines.all_changes(before.lines, (_, old_line, new_line) => {
      is_judged_fairly(old_line, new_line, today, is_office)
    }),
  )
  proved require judged_fairly

  counted_once = tx.keeps_rule(
    "a pitch counts each of its lines once",
    counts_match(before, after, _ => 1, pitch => pitch.sign_ups)
      and counts_match(
        before,
        after,
        line => if line.verdict is :kept(_) { 1 } else { 0 },
        pitch => pitch.kept,
      )
      and counts_match(
        before,
        after,
        line => if line.verdict is :lost(_) { 1 } else { 0 },
        pitch => pitch.lost,
      ),
  )
  proved require counted_once

  // A pitch counts its lines, so this also keeps a promoter from adding one.
  reported_in_time = tx.keeps_rule(
    "only the office changes a pitch once its reports have closed",
    is_office or pitches.all_old_rows(before.pitches, pitch => tx.now < pitch.slot.reports_close()),
  )
  proved require reported_in_time
}

// What's paid.
inline fn rules_of_pay(before: State, after: State, edit tx: Tx) {
  State { pitches, payouts, .. } = after

  pay_never_falls = tx.keeps_rule(
    "a pitch's pay never falls",
    pitches.all_changes(before.pitches, (_, old_pitch, new_pitch) => {
      earlier = old_pitch else return true
      pitch = new_pitch else return true
      pitch.pay().total() >= earlier.pay().total()
    }),
  )
  proved require pay_never_falls

  paid_as_earned = tx.keeps_rule(
    "a payment brings a pitch up to just what it has earned",
    pitches.all_changes(before.pitches, (_, old_pitch, new_pitch) => {
      pitch = new_pitch else return true
      paid_before = old_pitch?.paid else 0
      pitch.paid == paid_before or (pitch.paid > paid_before and pitch.paid == pitch.pay().total())
    }),
  )
  proved require paid_as_earned

  paid_after_shift = tx.keeps_rule(
    "a pitch is paid only once its shift has ended",
    pitches.all_changes(before.pitches, (_, old_pitch, new_pitch) => {
      pitch = new_pitch else return true
      pitch.paid == (old_pitch?.paid else 0) or tx.now >= pitch.slot.ends()
    }),
  )
  proved require paid_after_shift

  payouts_add_up = tx.keeps_rule(
    "payouts are final, and add up to what pitches were paid",
    payouts.all_old_rows(before.payouts, _ => false)
      and payouts.total_change(before.payouts, payout => payout.amount)
        == pitches.total_change(before.pitches, pitch => pitch.paid),
  )
  proved require payouts_add_up

  // A change may pay just one promoter, so the totals above also match for each of them.
  paid_to_own_promoter = tx.keeps_rule(
    "a payout goes to the promoter whose pitches it pays for",
    payouts.all_new_values(
      before.payouts,
      payout => payout.promoter_id,
      id => {
        pitches.all_changes(before.pitches, (_, old_pitch, new_pitch) => {
          pitch = new_pitch else return true
          pitch.paid == (old_pitch?.paid else 0) or pitch.promoter_id == id
        })
      },
    ),
  )
  proved require paid_to_own_promoter
}

fn State.is_placed_apart(self, id: Str, pitch: Pitch) -> Bool {
  others = @pitches.all_with_key(it => it.slot, pitch.slot.key()).to_list()
  @spots.get(pitch.spot_id)?.position == pitch.position and others.all(((other_id, other)) => {
    other_id == id
      or (other.spot_id != pitch.spot_id and not are_neighbors(other.position, pitch.position))
  })
}

// Whether each of a spot's pitches is where the spot is, unless its shift has ended.
fn State.has_pitches_in_position(self, spot_id: Str, now: Moment) -> Bool {
  position = @spots.get(spot_id)?.position
  pitches = @pitches.all_with_key(it => it.spot, spot_id).values()
  pitches.all(pitch => now >= pitch.slot.ends() or position == pitch.position)
}

fn is_only_moved(old_pitch: Pitch?, new_pitch: Pitch?) -> Bool {
  old_pitch is some(earlier)
    and new_pitch is some(pitch)
    and pitch == Pitch { ..earlier, position: pitch.position }
}

fn State.is_open_for(self, pitch: Pitch) -> Bool {
  @spots.get(pitch.spot_id) is some(spot) and spot.is_open and spot.shifts.has(pitch.slot.shift)
}

// Whether all that was settled when the pitch was claimed is still the same. Its position has a
// rule of its own.
fn Pitch.is_same_claim(self, earlier: Pitch) -> Bool {
  @promoter_id == earlier.promoter_id
    and @spot_id == earlier.spot_id
    and @slot == earlier.slot
    and @terms == earlier.terms
    and @is_exploratory == earlier.is_exploratory
}

fn is_same_line(old_line: Line?, new_line: Line?) -> Bool {
  old_line is none
    or (new_line?.pitch_id == old_line?.pitch_id and new_line?.reported_on == old_line?.reported_on)
}

fn is_judged_fairly(old_line: Line?, new_line: Line?, today: Date, is_office: Bool) -> Bool {
  line = new_line else return true
  earlier = old_line else return line.verdict is :pending and line.reported_on == today
  match line.verdict {
    _ if line.verdict == earlier.verdict => true
    :pending => false
    :kept(checked_on) | :lost(checked_on) => is_office
      and earlier.verdict is not :kept(_)
      and checked_on <= today
      and time.days_between(line.reported_on, checked_on) >= days_to_judge
  }
}

// Whether each pitch's `total` has moved by as much as the `amount` of its lines.
inline fn counts_match(
  before: State,
  after: State,
  amount: fn(Line) -> Int,
  total: fn(Pitch) -> Int,
) -> Bool {
  after.lines.totals_match(
    before.lines,
    key: line => line.pitch_id,
    amount: amount,
    totals: after.pitches,
    totals_before: before.pitches,
    total: total,
  )
}

// ## What's true of everything that's stored

pub proof fn new_state_is_valid() {
  claim State {}.keeps_promoters_apart()
  claim every now: Moment { State {}.has_no_stray_pitch(now) }
  claim State {}.loses_no_recent_line()
  claim State {}.overpays_no_pitch()
}

// No two pitches in one shift have the same spot, or stand side by side.
spec fn State.keeps_promoters_apart(self) -> Bool {
  every one: Text, other: Text {
    if one != other
        and @pitches.row(one) is some(a)
        and @pitches.row(other) is some(b)
        and a.slot == b.slot {
      a.spot_id != b.spot_id and not are_neighbors(a.position, b.position)
    }
  }
}

// Every pitch has a spot, and stands at it until its shift ends.
spec fn State.has_no_stray_pitch(self, now: Moment) -> Bool {
  every id: Text {
    if @pitches.row(id) is some(pitch) {
      @spots.row(pitch.spot_id) is some(spot)
        and (now >= pitch.slot.ends() or spot.position == pitch.position)
    }
  }
}

// Promoters go where the board says that their spots are. However those have been corrected, two
// who are still to finish the same shift aren't sent to neighboring ones.
pub proof fn nobody_is_sent_beside_a_colleague(state: State, changed_at: Moment, now: Moment) {
  require state.keeps_promoters_apart(), state.has_no_stray_pitch(changed_at), changed_at <= now
  claim state.has_no_stray_pitch(now)
  claim every one: Text, other: Text {
    if one != other
        and state.pitches.row(one) is some(a)
        and state.pitches.row(other) is some(b)
        and a.slot == b.slot
        and now < a.slot.ends() {
      state.spots.row(a.spot_id) is some(here)
        and state.spots.row(b.spot_id) is some(there)
        and not are_neighbors(here.position, there.position)
    }
  }
}

spec fn State.loses_no_recent_line(self) -> Bool {
  every number: Number {
    if @lines.row(number) is some(line) and line.verdict is :lost(checked_on) {
      time.days_between(line.reported_on, checked_on) >= 30
    }
  }
}

spec fn State.overpays_no_pitch(self) -> Bool {
  every id: Text {
    if @pitches.row(id) is some(pitch) {
      guarantee = if pitch.is_exploratory { pitch.terms.guarantee } else { 0 }
      pitch.paid <= max(pitch.kept * pitch.terms.commission_per_line, guarantee)
    }
  }
}

// The rules that every change follows, whichever route makes it. Each is proved, and is also tested
// as the server runs, so that a change that broke one would save nothing.
part of state

pub State is saved_state.Stored {
  keeps_members = true

  fn rules(before: State, after: State, edit tx: Tx) {
    // A new table won't compile until it's listed here.
    State { terms, spots, promoters, pitches, lines, payouts } = after
    is_office = tx.role >= office_role

    // Who may change what.

    office_rows_untouched = terms == before.terms
      and spots.all_changes(before.spots, (_, _, _) => false)
      and promoters.all_changes(before.promoters, (_, _, _) => false)
      and payouts.all_changes(before.payouts, (_, _, _) => false)
    kept_office_only = tx.keeps_rule(
      "only the office changes terms, spots, promoters and payouts",
      is_office or office_rows_untouched,
    )
    proved require kept_office_only

    own_pitches = pitches.all_old_rows(before.pitches, pitch => pitch.promoter_id == tx.user_id)
      and pitches.all_new_values(before.pitches, pitch => pitch.promoter_id, id => id == tx.user_id)
    kept_own_pitches =
      tx.keeps_rule("a promoter changes only their own pitches", is_office or own_pitches)
    proved require kept_own_pitches

    // Where promoters stand.

    spots_stay =
      spots.all_changes(before.spots, (_, was, spot) => { was is none or was?.area == spot?.area })

    kept_spots_stay = tx.keeps_rule("a spot is never removed or put in another area", spots_stay)
    proved require kept_spots_stay

    pitches_follow = spots.all_changes(before.spots, (id, was, spot) => {
      was is none or was?.position == spot?.position or after.has_pitches_in_place(id, tx.now)
    })

    kept_pitches_follow =
      tx.keeps_rule("a corrected spot takes along its pitches that haven't ended", pitches_follow)
    proved require kept_pitches_follow

    places_stay = pitches.all_changes(before.pitches, (_, was, now) => {
      earlier = was else return true
      pitch = now else return true
      is_corrected = spots.get(pitch.spot_id)?.position != before.spots.get(pitch.spot_id)?.position
      pitch.position == earlier.position or (is_corrected and tx.now < pitch.slot.ends())
    })

    kept_places_stay = tx.keeps_rule(
      "a pitch keeps its place, unless its spot is corrected before its shift ends",
      places_stay,
    )
    proved require kept_places_stay

    placed_apart = pitches.all_changes(before.pitches, (id, was, now) => {
      pitch = now else return true
      was?.position == pitch.position or after.is_placed_apart(id, pitch)
    })

    kept_apart = tx.keeps_rule("a pitch is placed clear of others in its shift", placed_apart)
    proved require kept_apart

    spot_was_open = pitches.all_changes(before.pitches, (_, was, now) => {
      if was is none and now is some(pitch) { before.is_open_for(pitch) } else { true }
    })

    kept_spot_was_open =
      tx.keeps_rule("a pitch is claimed only in a shift that its spot is open for", spot_was_open)
    proved require kept_spot_was_open

    trials_stay = spots.all_changes(before.spots, (id, _, _) => {
      before.is_untried(id) or not after.is_untried(id)
    })

    kept_trials_stay = tx.keeps_rule("changing a spot never makes it untried again", trials_stay)
    proved require kept_trials_stay

    // A pitch's pay is worked out from its own row, so this covers that too.
    pitches_stand = spots.all_changes(before.spots, (_, _, _) => false)
      or pitches.all_changes(before.pitches, (_, was, now) => is_only_moved(was, now))
    kept_pitches_stand = tx.keeps_rule("changing a spot leaves every pitch standing", pitches_stand)
    proved require kept_pitches_stand

    claims_stand = pitches.all_changes(before.pitches, (_, was, now) => {
      pitch = now else return true
      if was is some(earlier) { return pitch.is_same_claim(earlier) }
      terms == pitch.terms and pitch.is_exploratory == before.is_untried(pitch.spot_id)
    })

    kept_claims_stand =
      tx.keeps_rule("a pitch gets the terms on offer, and keeps them and its place", claims_stand)
    proved require kept_claims_stand

    claimed_in_time = pitches.all_changes(before.pitches, (_, was, now) => {
      if was is none and now is some(pitch) { tx.now < pitch.slot.claims_close() } else { true }
    })

    kept_claimed_in_time =
      tx.keeps_rule("nobody gets a pitch once an hour of its shift has gone", claimed_in_time)
    proved require kept_claimed_in_time

    canceled_in_time = pitches.all_changes(before.pitches, (_, was, now) => {
      pitch = was else return true
      now is not none or (tx.now < pitch.slot.starts() and pitch.sign_ups == 0 and pitch.paid == 0)
    })

    kept_in_time = tx.keeps_rule("a pitch can be canceled only before its shift", canceled_in_time)
    proved require kept_in_time

    // What becomes of lines.

    lines_stay = lines.all_changes(before.lines, (_, was, now) => is_same_line(was, now))
    kept_lines_stay =
      tx.keeps_rule("a line stays with the pitch that first reported it", lines_stay)
    proved require kept_lines_stay

    today = calendar.date_at(tx.now)
    judged_fairly = lines.all_changes(before.lines, (_, was, now) => {
      is_judged_fairly(was, now, today, is_office)
    })

    kept_judged_fairly = tx.keeps_rule(
      "the office judges a line only when it's old enough, and kept is final",
      judged_fairly,
    )
    proved require kept_judged_fairly

    counts_add_up = counts_match(before, after, _ => 1, pitch => pitch.sign_ups)
      and counts_match(
        before,
        after,
        line => if line.verdict is :kept(_) { 1 } else { 0 },
        pitch => pitch.kept,
      )
      and counts_match(
        before,
        after,
        line => if line.verdict is :lost(_) { 1 } else { 0 },
        pitch => pitch.lost,
      )
    kept_counts = tx.keeps_rule("a pitch counts each of its lines once", counts_add_up)
    proved require kept_counts

    // A pitch counts its lines, so this also keeps a promoter from adding one.
    open_pitches =
      pitches.all_old_rows(before.pitches, pitch => tx.now < pitch.slot.reports_close())
    kept_open_pitches = tx.keeps_rule(
      "only the office changes a pitch once its reports have closed",
      is_office or open_pitches,
    )
    proved require kept_open_pitches

    // What's paid.

    earnings_stay = pitches.all_changes(before.pitches, (_, was, now) => {
      if was is some(earlier) and now is some(pitch) {
        pitch.pay().total() >= earlier.pay().total()
      } else {
        true
      }
    })

    kept_earnings = tx.keeps_rule("a pitch's pay never falls", earnings_stay)
    proved require kept_earnings

    paid_fairly = pitches.all_changes(before.pitches, (_, was, now) => {
      pitch = now else return true
      paid_before = was?.paid else 0
      pitch.paid == paid_before or (pitch.paid > paid_before and pitch.paid == pitch.pay().total())
    })

    kept_paid_fairly =
      tx.keeps_rule("a payment brings a pitch up to just what it has earned", paid_fairly)
    proved require kept_paid_fairly

    paid_after_shift = pitches.all_changes(before.pitches, (_, was, now) => {
      pitch = now else return true
      pitch.paid == (was?.paid else 0) or tx.now >= pitch.slot.ends()
    })

    kept_paid_after_shift =
      tx.keeps_rule("a pitch is paid only once its shift has ended", paid_after_shift)
    proved require kept_paid_after_shift

    payouts_add_up = payouts.all_old_rows(before.payouts, _ => false)
      and payouts.total_change(before.payouts, payout => payout.amount)
        == pitches.total_change(before.pitches, pitch => pitch.paid)
    kept_payouts =
      tx.keeps_rule("payouts are final, and add up to what pitches were paid", payouts_add_up)
    proved require kept_payouts

    // A change may pay just one promoter, so the totals above also match for each of them.
    filed_fairly = payouts.all_new_values(
      before.payouts,
      payout => payout.promoter_id,
      id => {
        pitches.all_changes(before.pitches, (_, was, now) => {
          pitch = now else return true
          pitch.paid == (was?.paid else 0) or pitch.promoter_id == id
        })
      },
    )

    kept_filed_fairly =
      tx.keeps_rule("a payout goes to the promoter whose pitches it pays for", filed_fairly)
    proved require kept_filed_fairly

    // The rules above are about one change. This is about everything that's stored.
    if not tx.skips_proof {
      proved require if before.keeps_promoters_apart() { after.keeps_promoters_apart() }
      proved require if before.has_no_stray_pitch(tx.now) { after.has_no_stray_pitch(tx.now) }
      proved require if before.loses_no_recent_line() { after.loses_no_recent_line() }
      proved require if before.overpays_no_pitch() { after.overpays_no_pitch() }
    }
  }
}

pub proof fn new_state_is_valid() {
  claim State {}.keeps_promoters_apart()
  claim every now: Moment { State {}.has_no_stray_pitch(now) }
  claim State {}.loses_no_recent_line()
  claim State {}.overpays_no_pitch()
}

// No two pitches in one shift have the same spot, or stand side by side.
spec fn State.keeps_promoters_apart(self) -> Bool {
  every one: Text, other: Text {
    if one != other
        and @pitches.row(one) is some(a)
        and @pitches.row(other) is some(b)
        and a.slot == b.slot {
      a.spot_id != b.spot_id and not are_neighbors(a.position, b.position)
    }
  }
}

// Every pitch has a spot, and stands at it until its shift ends.
spec fn State.has_no_stray_pitch(self, now: Moment) -> Bool {
  every id: Text {
    if @pitches.row(id) is some(pitch) {
      @spots.row(pitch.spot_id) is some(spot)
        and (now >= pitch.slot.ends() or spot.position == pitch.position)
    }
  }
}

// Promoters go where the board says that their spots are. However those have been corrected, two
// who are still to finish the same shift aren't sent to neighboring ones.
pub proof fn nobody_is_sent_beside_a_colleague(state: State, changed_at: Moment, now: Moment) {
  require state.keeps_promoters_apart(), state.has_no_stray_pitch(changed_at), changed_at <= now
  claim state.has_no_stray_pitch(now)
  claim every one: Text, other: Text {
    if one != other
        and state.pitches.row(one) is some(a)
        and state.pitches.row(other) is some(b)
        and a.slot == b.slot
        and now < a.slot.ends() {
      state.spots.row(a.spot_id) is some(here)
        and state.spots.row(b.spot_id) is some(there)
        and not are_neighbors(here.position, there.position)
    }
  }
}

spec fn State.loses_no_recent_line(self) -> Bool {
  every number: Number {
    if @lines.row(number) is some(line) and line.verdict is :lost(checked_on) {
      time.days_between(line.reported_on, checked_on) >= 30
    }
  }
}

spec fn State.overpays_no_pitch(self) -> Bool {
  every id: Text {
    if @pitches.row(id) is some(pitch) {
      guarantee = if pitch.is_exploratory { pitch.terms.guarantee } else { 0 }
      pitch.paid <= max(pitch.kept * pitch.terms.commission_per_line, guarantee)
    }
  }
}

fn State.is_placed_apart(self, id: Str, pitch: Pitch) -> Bool {
  others = @pitches.all_with_key(it => it.slot, pitch.slot.key()).to_list()
  @spots.get(pitch.spot_id)?.position == pitch.position and others.all(((other_id, other)) => {
    other_id == id
      or (other.spot_id != pitch.spot_id and not are_neighbors(other.position, pitch.position))
  })
}

// Whether each of a spot's pitches is where the spot is, unless its shift has ended.
fn State.has_pitches_in_place(self, spot_id: Str, now: Moment) -> Bool {
  position = @spots.get(spot_id)?.position
  pitches = @pitches.all_with_key(it => it.spot, spot_id).values()
  pitches.all(pitch => now >= pitch.slot.ends() or position == pitch.position)
}

fn is_only_moved(was: Pitch?, now: Pitch?) -> Bool {
  was is some(earlier)
    and now is some(pitch)
    and pitch == Pitch { ..earlier, position: pitch.position }
}

fn State.is_open_for(self, pitch: Pitch) -> Bool {
  @spots.get(pitch.spot_id) is some(spot) and spot.is_open and spot.shifts.has(pitch.slot.shift)
}

// Whether all that was settled when the pitch was claimed is still the same. Its position has a
// rule of its own.
fn Pitch.is_same_claim(self, was: Pitch) -> Bool {
  @promoter_id == was.promoter_id
    and @spot_id == was.spot_id
    and @slot == was.slot
    and @terms == was.terms
    and @is_exploratory == was.is_exploratory
}

fn is_same_line(was: Line?, now: Line?) -> Bool {
  was is none or (now?.pitch_id == was?.pitch_id and now?.reported_on == was?.reported_on)
}

fn is_judged_fairly(was: Line?, now: Line?, today: Date, is_office: Bool) -> Bool {
  line = now else return true
  earlier = was else return line.verdict is :pending and line.reported_on == today
  match line.verdict {
    _ if line.verdict == earlier.verdict => true
    :pending => false
    :kept(checked_on) | :lost(checked_on) => is_office
      and earlier.verdict is not :kept(_)
      and checked_on <= today
      and time.days_between(line.reported_on, checked_on) >= days_to_judge
  }
}

// Whether each pitch's `total` has moved by as much as the `amount` of its lines.
inline fn counts_match(
  before: State,
  after: State,
  amount: fn(Line) -> Int,
  total: fn(Pitch) -> Int,
) -> Bool {
  after.lines.totals_match(
    before.lines,
    key: line => line.pitch_id,
    amount: amount,
    totals: after.pitches,
    totals_before: before.pitches,
    total: total,
  )
}

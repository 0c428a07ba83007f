// Whether a line has lasted.
import time { Date }

pub const days_to_judge = 30

// A verdict has the date of the office's check.
pub type Verdict = pending | kept(Date) | lost(Date)

// A line's age is counted from its report and not its shift, so that a new line can't be made to
// look old by adding it to an old pitch.
pub fn is_old_enough(reported_on: Date, checked_on: Date) -> Bool {
  time.days_between(reported_on, checked_on) >= days_to_judge
}

// Returns a line's verdict after a check. `kept` is final, since it earns commission. `lost` isn't,
// so that the office can put a mistake right.
pub fn judge(verdict: Verdict, reported_on: Date, checked_on: Date, is_in_use: Bool) -> Verdict {
  // A check that's in time is taken at its word, except that it never takes back a kept line.
  spec is_in_time = time.days_between(reported_on, checked_on) >= 30
  claim (result is :kept(_)) == (verdict is :kept(_) or (is_in_time and is_in_use))
  claim (result is :pending) == (verdict is :pending and not is_in_time)

  if verdict is :kept(_) or not is_old_enough(reported_on, checked_on) { return verdict }
  if is_in_use { return :kept(checked_on) }
  if verdict is :pending { :lost(checked_on) } else { verdict }
}

pub fn Verdict.kept_count(self) -> Int {
  if self is :kept(_) { 1 } else { 0 }
}

pub fn Verdict.lost_count(self) -> Int {
  if self is :lost(_) { 1 } else { 0 }
}

pub table Verdict.word(self) -> Str {
  :pending => "pending"
  :kept(_) => "kept"
  :lost(_) => "lost"
}

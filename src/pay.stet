// What a shift pays. Every amount is in whole naira.

pub type Naira = Int where it >= 0
pub type Rate = Int where 1 <= it <= 10_000_000

// The office's current offer. A pitch keeps the one that it was claimed under.
pub data Terms { commission_per_line: Rate, guarantee: Rate }

pub data Pay { commission: Int, top_up: Int }

pub fn Pay.total(self) -> Int { @commission + @top_up }

// The top-up doesn't wait for results. It starts as the whole guarantee, and commission replaces it
// as lines are kept, so a late or missing result can't hold the guarantee back.
pub fn pay_for(terms: Terms, kept: u16, is_exploratory: Bool) -> Pay {
  claim result.commission == kept * terms.commission_per_line
  claim if is_exploratory {
    result.commission + result.top_up == max(result.commission, terms.guarantee)
  } else {
    result.top_up == 0
  }

  commission = terms.commission_per_line * kept
  top_up = if is_exploratory and commission < terms.guarantee {
    terms.guarantee - commission
  } else {
    0
  }

  Pay { commission, top_up }
}

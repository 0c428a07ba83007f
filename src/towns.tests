// Seasons in made-up towns, whose spots have busy and quiet shifts. Promoters here take the spot
// with the best estimate, and model.tests checks that the board is in that order.
import random
import ./calendar { Shift }
import ./estimates/estimate
import ./estimates/samples { sign_ups_of, start_of }
import ./estimates/visits { Counts, Visit }

// `busyness` multiplies the rate in each shift. A spot that isn't a market has no `cycle`.
data Corner {
  rate: F64,
  retention: F64,
  regained_nightly: F64,
  busyness: [F64; 3],
  cycle: Int?,
  first_market_day: Int,
  crowd: F64 = 1.0,
}

fn Corner.has_market(self, day: Int) -> Bool {
  @cycle is some(days) and (day - @first_market_day) % days == 0
}

fn Corner.sign_ups_in(self, day: Int, shift: Shift) -> F64 {
  @rate * @busyness[Int(shift)] * @crowd * (if @has_market(day) { 2.5 } else { 1.0 })
}

// In half of the towns, all the markets count from the same day, which is harder on the estimates.
fn make_town(
  edit rng: random.Rng,
  are_shifts_alike: Bool,
  are_markets_in_step: Bool,
) -> List<Corner> {
  List.filled_by(30, at => {
    is_market = at % 2 == 0
    busyness = if is_market {
      [1.6, 1.1, 0.3]
    } else {
      [[1.3, 0.3, 1.4], [0.6, 0.5, 1.9]][rng.below(2)]
    }

    Corner {
      rate: 5.0 + 25.0 * rng.float(),
      retention: 0.15 + 0.7 * rng.float(),
      regained_nightly: 0.05 + 0.25 * rng.float(),
      busyness: if are_shifts_alike { [1.0; 3] } else { busyness },
      cycle: if is_market { [4, 5, 7][rng.below(3)] } else { none },
      first_market_day: if are_markets_in_step { 0 } else { rng.below(140) },
    }
  })
}

fn count_of(edit rng: random.Rng, tries: Int, chance: F64) -> u16 {
  var count: u16 = 0
  for _ in 0..tries {
    if rng.float() < chance { count += 1 }
  }

  count
}

// Pitches are claimed at dawn, before any of that day's reports. Verdicts arrive five weeks late.
fn known_on(day: Int, past: Visit) -> Visit {
  if past.starts < start_of(day - 34, :morning) { return past }
  if past.starts >= start_of(day, :morning) { return Visit { ..past, evidence: :nothing } }
  Visit { ..past, evidence: :recent(Counts { sign_ups: sign_ups_of(past) }) }
}

// Taking every shift for a morning gives the estimates of a board that rates a spot alike all day.
type Strategy = by_shift | alike_all_day | knowing_the_truth

fn scores_of(
  corners: [Corner],
  histories: [List<Visit>],
  day: Int,
  shift: Shift,
  strategy: Strategy,
) -> List<F64> {
  if strategy == :knowing_the_truth {
    return corners.map(corner => corner.sign_ups_in(day, shift) * corner.retention)
  }

  known = histories.map(visits => visits.map(past => known_on(day, past)))
  priors = estimate.priors_of(known, corners.map(corner => corner.cycle is not none))
  asked = if strategy == :by_shift { shift } else { :morning }
  List.filled_by(corners.size, at => {
    has_market = corners[at].has_market(day)
    estimate.estimate(
      known[at],
      priors[at],
      start_of(day, shift),
      asked,
      has_market,
    ).expected_customers
  })
}

// Two promoters work each shift for 150 days, and take their turns at untried spots. Returns their
// lasting customers.
fn run_season(town: Int, are_shifts_alike: Bool, strategy: Strategy) -> Int {
  var rng = random.new(u64(town))
  var corners = make_town(edit rng, are_shifts_alike, are_markets_in_step: town % 2 == 0)
  var histories = List.filled(corners.size, List<Visit>()), regular_runs = [0; 6], customers = 0
  for day in 0..150 {
    for shift in Shift.all {
      scores = scores_of(corners, histories, day, shift, strategy)
      var free = List.filled_by(corners.size, at => at).sorted_by(at => -scores[at])
      for promoter in 2 * Int(shift)..2 * Int(shift) + 2 {
        untried = free.find_where(at => histories[at].size < 3)
        at = free.remove(if regular_runs[promoter] >= 4 { untried else 0 } else { 0 })
        regular_runs[promoter] = if histories[at].size < 3 { 0 } else { regular_runs[promoter] + 1 }

        edit corner = corners[at]
        sign_ups = count_of(edit rng, 1_000, corner.sign_ups_in(day, shift) / 1_000.0)
        kept = count_of(edit rng, sign_ups, corner.retention)
        histories[at].push(Visit {
          starts: start_of(day, shift),
          shift: if strategy == :by_shift { shift } else { :morning },
          is_market_day: corner.has_market(day),
          evidence: :recent(Counts { sign_ups, kept, lost: sign_ups - kept }),
        })

        corner.crowd *= 0.75
        customers += kept
      }
    }

    for edit corner in corners {
      corner.crowd += (1.0 - corner.crowd) * corner.regained_nightly
    }
  }

  customers
}

fn in_eight_towns(are_shifts_alike: Bool, strategy: Strategy) -> Int {
  List.filled_by(8, town => run_season(town, are_shifts_alike, strategy)).sum()
}

// What the board brought in these towns when it took every spot to recover with rest, as all of
// theirs do. Allowing for those that don't may cost 2% of that.
const usual_with_busy_shifts = 137_070
const usual_with_shifts_alike = 104_192

test "where spots have busy shifts, the board brings nine tenths of what the truth would" {
  set_time_limit(5m)
  (customers, best) = (in_eight_towns(false, :by_shift), in_eight_towns(false, :knowing_the_truth))
  expect 100 * customers >= 90 * best
  expect 100 * customers >= 98 * usual_with_busy_shifts
}

test "where shifts are alike, telling them apart costs under 2%" {
  set_time_limit(5m)
  (customers, before) = (in_eight_towns(true, :by_shift), in_eight_towns(true, :alike_all_day))
  expect 100 * customers >= 98 * before
  expect 100 * customers >= 98 * usual_with_shifts_alike
}

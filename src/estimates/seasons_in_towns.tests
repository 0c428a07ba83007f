// Whole seasons in two kinds of made-up town, on the estimates alone. Promoters here take the spot
// with the best estimate, and model.tests checks that the board is in that order.
import random
import ../calendar { Shift }
import ./estimate
import ./priors { priors_of }
import ./samples { sign_ups_of, start_of }
import ./visits { Counts, Visit }

// What a crowd gets back each night. The estimates assume a share of what's been used up.
type Regrowth = amount(F64) | share(F64)

// `busyness` multiplies the rate in each shift. A spot that isn't a market has no `cycle`.
data Corner {
  rate: F64,
  retention: F64,
  regrowth: Regrowth,
  busyness: [F64; 3] = [1.0; 3],
  cycle: Int?,
  first_market_day: Int = 0,
  crowd: F64 = 1.0,
}

fn Corner.has_market(self, day: Int) -> Bool {
  @cycle is some(days) and (day - @first_market_day) % days == 0
}

fn Corner.sign_ups_in(self, day: Int, shift: Shift) -> F64 {
  @rate * @busyness[Int(shift)] * @crowd * (if @has_market(day) { 2.5 } else { 1.0 })
}

fn Corner.rest_overnight(edit self) {
  @crowd = match @regrowth {
    :amount(amount) => min(1.0, @crowd + amount)
    :share(share) => @crowd + (1.0 - @crowd) * share
  }
}

data Town {
  corners: List<Corner>,
  shifts: List<Shift>,
  promoters_a_shift: Int,
  passers_by: Int,       // in a shift, each of whom may sign up
  left_by_a_shift: F64,  // the share of the crowd that it doesn't use up
  days_in_turn: Int,     // Every strategy begins with this many days of taking the corners in turn.
  rng: random.Rng,
}

// It's worked only in the mornings, and its crowds don't regrow as the estimates assume. Its first
// twelve days try each corner three times.
fn small_town(seed: Int) -> Town {
  var rng = random.new(u64(seed))
  corners = List.filled_by(12, at => Corner {
    rate: 5.0 + 25.0 * rng.float(),
    retention: 0.1 + 0.8 * rng.float(),
    regrowth: :amount(0.03 + 0.15 * rng.float()),
    cycle: if at % 2 == 1 { [4, 5, 7][at / 2 % 3] } else { none },
  })

  Town {
    corners,
    shifts: [:morning],
    promoters_a_shift: 3,
    passers_by: 300,
    left_by_a_shift: 0.7,
    days_in_turn: 12,
    rng,
  }
}

// It's worked all day. In half of these towns, all the markets count from the same day, which is
// harder on the estimates.
fn large_town(seed: Int, are_shifts_alike: Bool) -> Town {
  var rng = random.new(u64(seed))
  corners = List.filled_by(30, at => {
    is_market = at % 2 == 0
    busyness = if is_market {
      [1.6, 1.1, 0.3]
    } else {
      [[1.3, 0.3, 1.4], [0.6, 0.5, 1.9]][rng.below(2)]
    }

    Corner {
      rate: 5.0 + 25.0 * rng.float(),
      retention: 0.15 + 0.7 * rng.float(),
      regrowth: :share(0.05 + 0.25 * rng.float()),
      busyness: if are_shifts_alike { [1.0; 3] } else { busyness },
      cycle: if is_market { [4, 5, 7][rng.below(3)] } else { none },
      first_market_day: if seed % 2 == 0 { 0 } else { rng.below(140) },
    }
  })

  Town {
    corners,
    shifts: Shift.all,
    promoters_a_shift: 2,
    passers_by: 1_000,
    left_by_a_shift: 0.75,
    days_in_turn: 0,
    rng,
  }
}

fn count_of(edit rng: random.Rng, tries: Int, chance: F64) -> u16 {
  var count: u16 = 0
  for _ in 0..tries {
    if rng.float() < chance { count += 1 }
  }

  count
}

// Works a shift at a corner, and returns what it brings.
fn Town.work(edit self, at: Int, day: Int, shift: Shift) -> Counts {
  edit corner = @corners[at]
  sign_ups = count_of(edit @rng, @passers_by, corner.sign_ups_in(day, shift) / F64(@passers_by))
  kept = count_of(edit @rng, sign_ups, corner.retention)
  corner.crowd *= @left_by_a_shift
  Counts { sign_ups, kept, lost: sign_ups - kept }
}

// ## Choosing where to work

type Strategy = by_estimate | alike_all_day | in_turn | by_past_sign_ups | knowing_the_truth

// Taking every shift for a morning gives the estimates of a board that rates a spot alike all day.
fn Strategy.sees(self, shift: Shift) -> Shift {
  if self == :alike_all_day { :morning } else { shift }
}

// Pitches are claimed at dawn, before any of that day's reports. Verdicts arrive five weeks late.
fn known_on(day: Int, past: Visit) -> Visit {
  if past.starts < start_of(day - 34, :morning) { return past }
  if past.starts >= start_of(day, :morning) { return Visit { ..past, evidence: :nothing } }
  Visit { ..past, evidence: :recent(Counts { sign_ups: sign_ups_of(past) }) }
}

fn Town.scores(
  self,
  histories: [List<Visit>],
  day: Int,
  shift: Shift,
  strategy: Strategy,
) -> List<F64> {
  match strategy {
    :in_turn => {
      turn = day % (@corners.size / @promoters_a_shift)
      List.filled_by(@corners.size, at => if at / @promoters_a_shift == turn { 1.0 } else { 0.0 })
    }
    :by_past_sign_ups =>
      histories.map(visits => F64(visits.sum(past => Int(sign_ups_of(past)))) / F64(visits.size))
    :knowing_the_truth => @corners.map(corner => corner.sign_ups_in(day, shift) * corner.retention)
    :by_estimate | :alike_all_day => {
      known = histories.map(visits => visits.map(past => known_on(day, past)))
      priors = priors_of(known, @corners.map(corner => corner.cycle is not none))
      (starts, asked) = (start_of(day, shift), strategy.sees(shift))
      List.filled_by(@corners.size, at => {
        has_market = @corners[at].has_market(day)
        estimate.estimate(known[at], priors[at], starts, asked, has_market).expected_customers
      })
    }
  }
}

// Promoters work for 150 days, and take their turns at untried spots. Returns their lasting
// customers.
fn run_season(take town: Town, strategy: Strategy) -> Int {
  var histories = List.filled(town.corners.size, List<Visit>()), customers = 0
  var regular_runs = List.filled(Shift.all.size * town.promoters_a_shift, 0)
  for day in 0..150 {
    todays_strategy = if day < town.days_in_turn { Strategy.in_turn } else { strategy }
    for shift in copy town.shifts {
      scores = town.scores(histories, day, shift, todays_strategy)
      var free = List.filled_by(scores.size, at => at).sorted_by(at => -scores[at])
      for promoter in 0..town.promoters_a_shift {
        edit regular_run = regular_runs[town.promoters_a_shift * Int(shift) + promoter]
        untried = free.find_where(at => histories[at].size < 3)
        at = free.remove(if regular_run >= 4 { untried else 0 } else { 0 })
        regular_run = if histories[at].size < 3 { 0 } else { regular_run + 1 }

        counts = town.work(at, day, shift)
        customers += counts.kept
        histories[at].push(Visit {
          starts: start_of(day, shift),
          shift: strategy.sees(shift),
          is_market_day: town.corners[at].has_market(day),
          evidence: :recent(counts),
        })
      }
    }

    for edit corner in town.corners { corner.rest_overnight() }
  }

  customers
}

// ## Small towns

// How much there is to gain depends on the town, so the yardstick is someone who knows its numbers.
test "over a season, the estimates beat simple habits and come close to knowing the truth" {
  town = small_town(each(1..=8))
  customers = run_season(town, :by_estimate)
  expect customers > run_season(town, :in_turn) and customers > run_season(town, :by_past_sign_ups)
  expect 10 * customers > 9 * run_season(town, :knowing_the_truth)
}

// ## Large towns

fn in_eight_towns(are_shifts_alike: Bool, strategy: Strategy) -> Int {
  List.filled_by(8, seed => run_season(large_town(seed, are_shifts_alike), strategy)).sum()
}

// What the board brought in these towns when it took every spot to recover with rest, as all of
// theirs do. Allowing for those that don't may cost 2% of that.
const usual_with_busy_shifts = 137_070
const usual_with_shifts_alike = 104_192

test "where spots have busy shifts, the board brings nine tenths of what the truth would" {
  set_time_limit(5m)
  (customers, best) =
    (in_eight_towns(false, :by_estimate), in_eight_towns(false, :knowing_the_truth))
  expect 100 * customers >= 90 * best
  expect 100 * customers >= 98 * usual_with_busy_shifts
}

test "where shifts are alike, telling them apart costs under 2%" {
  set_time_limit(5m)
  (customers, before) = (in_eight_towns(true, :by_estimate), in_eight_towns(true, :alike_all_day))
  expect 100 * customers >= 98 * before
  expect 100 * customers >= 98 * usual_with_shifts_alike
}

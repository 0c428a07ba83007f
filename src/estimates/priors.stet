// An area's averages, which a spot leans on until it has a history of its own.
import ../calendar { Shift }
import ./markets { ordinary_shifts_in }
import ./retention { kept_in, lost_in }
import ./visits { Visit }

// What to expect of a spot that has no history, on an ordinary day. `busyness` multiplies
// `sign_ups` in each shift.
pub data Prior { sign_ups: F64, retention: F64, busyness: [F64; 3] = [1.0; 3] }

// Returns a prior for each of an area's spots. Those that have market days tend to be busy at other
// hours than those that don't, so each kind has its own busyness.
pub fn priors_of(histories: [List<Visit>], are_markets: [Bool]) -> List<Prior> {
  require are_markets.size == histories.size

  at_markets = usual_busyness(histories, at => are_markets[at])
  elsewhere = usual_busyness(histories, at => not are_markets[at])
  patterns = are_markets.map(is_market => if is_market { at_markets } else { elsewhere })
  area = Prior.of(histories, patterns)
  patterns.map(busyness => Prior { ..area, busyness })
}

// Each shift begins as if it had brought this many, and so had the day's average shift.
const even_sign_ups = 10.0

// This much of a day is always taken to be even. So even if a shift is dead at a thousand spots, a
// few reports can show that it's busy at one.
const even_share = 0.2

// A spot's shifts are compared only with each other, and each spot counts once however often it's
// worked. Otherwise a shift would look busy just because it's the one that a good spot is worked
// in.
fn usual_busyness(histories: [List<Visit>], is_included: fn(Int) -> Bool) -> [F64; 3] {
  var brought = [even_sign_ups; 3], if_alike = [even_sign_ups; 3]
  for at, visits in histories {
    if not is_included(at) { continue }
    averages = shift_averages(visits)
    if averages.size < 2 { continue }
    for (shift, sign_ups) in averages {
      brought[Int(shift)] += sign_ups
      if_alike[Int(shift)] += averages.sum(((_, other)) => other) / F64(averages.size)
    }
  }

  var busyness = [even_share; 3]
  for shift in 0..3 {
    busyness[shift] += (1.0 - even_share) * brought[shift] / if_alike[shift]
  }

  busyness
}

// A spot's sign-ups on an ordinary day, in each shift that has reports.
fn shift_averages(visits: [Visit]) -> List<(Shift, F64)> {
  var sign_ups = [0.0; 3], shifts = [0.0; 3]
  for visit in visits {
    if visit.evidence is :recent(counts) {
      sign_ups[Int(visit.shift)] += F64(counts.sign_ups)
      shifts[Int(visit.shift)] += ordinary_shifts_in(visit)
    }
  }

  Shift.all
    .filter(shift => shifts[Int(shift)] > 0.0)
    .map(shift => (shift, sign_ups[Int(shift)] / shifts[Int(shift)]))
}

// Returns an area's averages, which begin at ten sign-ups a shift, half of which last. Each spot's
// busyness is taken out, since an estimate adds that back too.
fn Prior.of(histories: [List<Visit>], busyness: [[F64; 3]]) -> Prior {
  // Retention is the share of judged lines that were kept.
  spec all_kept = 1 + histories.sum(visits => kept_in(visits))
  spec all_lost = 1 + histories.sum(visits => lost_in(visits))
  claim identical(result.retention, F64(all_kept) / F64(all_kept + all_lost))

  var shifts = 1.0, sign_ups = 10, kept = 1, lost = 1
  for done, visits in histories {
    // Both counts are the starting line plus those of the spots so far.
    invariant kept == 1 + histories[..done].sum(past => kept_in(past))
    invariant lost == 1 + histories[..done].sum(past => lost_in(past))

    for at, visit in visits {
      invariant kept == 1 + histories[..done].sum(past => kept_in(past)) + kept_in(visits[..at])
      invariant lost == 1 + histories[..done].sum(past => lost_in(past)) + lost_in(visits[..at])

      if visit.evidence is :recent(counts) {
        shifts += ordinary_shifts_in(visit) * busyness[done][Int(visit.shift)]
        sign_ups += counts.sign_ups
        kept += counts.kept
        lost += counts.lost
      }
    }
  }

  Prior { sign_ups: F64(sign_ups) / shifts, retention: F64(kept) / F64(kept + lost) }
}

// A slump is a run of poor reports that wear doesn't explain, as when a spot dries up, shuts for a
// while, or was only ever good on a festival day. Reports can't say whether it will end, so it's
// believed for a time, and then the spot gets another look.
import ./visits { Occasion, Visit }

// `freshness` is the share of the spot's crowd that wear had left for that shift.
data Report { starts: Moment, sign_ups: F64, freshness: F64 }

// A poor report is under this share of what the earlier ones promised, by more than one sign-up.
const poor_share = 0.75

// Fewer may just be rain.
const poor_reports_in_a_slump = 3

// The rest before another look is as long as the slump has lasted, within these limits.
const shortest_rest = 7 * 24h
const longest_rest = 56 * 24h

// Empty reports don't show that nobody will ever come.
const fewest_sign_ups = 0.5

// Lowers `sign_ups` to the ceiling of any slump that holds the spot down on that occasion. `found`
// is the freshness that each visit found.
internal fn cap_by_slump(sign_ups: F64, visits: [Visit], found: [F64], asked: Occasion) -> F64 {
  most = ceiling(reports_like(asked, visits, found), asked.starts) else return sign_ups
  min(sign_ups, most)
}

// Only the same shift on the same kind of day counts, since the others may be doing well.
fn reports_like(asked: Occasion, visits: [Visit], found: [F64]) -> List<Report> {
  var reports = List<Report>()
  for at, visit in visits {
    if visit.shift == asked.shift
        and visit.is_market_day == asked.is_market_day
        and visit.evidence is :recent(counts) {
      reports.push(Report {
        starts: visit.starts,
        sign_ups: F64(counts.sign_ups),
        freshness: found[at],
      })
    }
  }

  reports
}

// The most sign-ups to expect at `starts`, or none if no slump holds the spot down then. The
// reports are oldest first.
fn ceiling(reports: [Report], starts: Moment) -> F64? {
  run = poor_run(reports)
  if run.size < poor_reports_in_a_slump { return none }

  (first, previous, latest) = (run[0], run[run.size - 2], run[run.size - 1])
  rest = min(max(latest.starts - first.starts, shortest_rest), longest_rest)
  if starts >= latest.starts + rest { return none }

  // The better of two, so that one rainy day doesn't decide it.
  max(max(previous.sign_ups, latest.sign_ups), fewest_sign_ups)
}

// The reports since the last that wasn't poor. Each is held only to those before it, or a slump
// would lower its own standard.
fn poor_run(reports: [Report]) -> [Report] {
  var sign_ups = 0.0, exposure = 0.0, first = 0
  for at, report in reports {
    is_poor = at > 0 and report.sign_ups + 1.0 < poor_share * report.freshness * sign_ups / exposure
    if not is_poor { first = at + 1 }
    sign_ups += report.sign_ups
    exposure += report.freshness
  }

  reports[first..]
}

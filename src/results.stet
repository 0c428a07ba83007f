// The routes by which the office says which lines stayed in use.
import error
import json { Json }
import time { Date }
import server/http { Request, Response, Staff }
import server/verbs { Verbs }
import ./calendar
import ./judging { days_to_judge }
import ./paging { Page, Wanted }
import ./phone { Number }
import ./state { database, Line, Pitch, State }

pub fn add_routes(edit router: http.Router<Text>) {
  router.read("GET /results/due", list_due)
  router.with(http.Options { max_body: 1 << 18 }, group => group.write("POST /results", post))
}

data DueLine is Json { line: Text, signed_up_on: Date }

// The lines that are old enough to judge and have no verdict, oldest first.
fn list_due(_: Staff<Text>, request: Request, wanted: Wanted) -> Page<DueLine> {
  today = calendar.date_at(Clock.now())
  last_report = today.plus_days(-days_to_judge) else panic("the calendar goes back that far")
  database.read(request, state => {
    rows = state.lines.all_by(it => it.pending_since).through(last_report)
    Page.of(rows.page(wanted.from, wanted.limit, (number, line) => {
      pitch = state.pitches.get(line.pitch_id) else panic("a pitch with lines is never removed")
      DueLine { line: phone.format(number), signed_up_on: pitch.slot.date }
    }))
  })
}

// Other writes wait while a batch is saved.
type Batch = List<Text> where it.size <= 5_000, "can have up to 5,000 lines"

data Results is Json { checked_on: Date, in_use: Batch = [], lapsed: Batch = [] }

// Each line that was posted is in just one of these.
data Receipt is Json {
  kept: Int = 0,
  lost: Int = 0,
  already_judged: Int = 0,
  too_recent: List<Text> = [],
  unknown: List<Text> = [],
}

fn post(office: Staff<Text>, request: Request, results: Results) -> Response {
  in_use = phone.parse_all("in_use", results.in_use)
  lapsed = phone.parse_all("lapsed", results.lapsed)
  if in_use.has_any(lapsed) {
    fail error.bad_request("A line can't be both in use and lapsed.", code: "in_both_lists")
  }

  database.write(request, office, (state, tx) => {
    if results.checked_on > calendar.date_at(tx.now) {
      fail error.bad_request("That check is dated in the future.", code: "future_check")
    }

    http.json_of(200, record_all(edit state, in_use, lapsed, results.checked_on))
  })
}

fn record_all(
  edit state: State,
  in_use: Set<Number>,
  lapsed: Set<Number>,
  checked_on: Date,
) -> Receipt {
  var receipt = Receipt {}
  for number in in_use.union(lapsed) {
    invariant every other: Number {
      is_checked((old state).lines.row(other), state.lines.row(other), checked_on)
    }

    record(edit state, edit receipt, number, checked_on, in_use.has(number))
  }

  receipt
}

// All that a check may do to a line.
spec fn is_checked(old_line: Line?, new_line: Line?, checked_on: Date) -> Bool {
  earlier = old_line else return new_line is none
  line = new_line else return false
  line.pitch_id == earlier.pitch_id
    and line.reported_on == earlier.reported_on
    and (line.verdict == earlier.verdict
      or (earlier.verdict is not :kept(_)
        and (line.verdict == :kept(checked_on) or line.verdict == :lost(checked_on))
        and time.days_between(line.reported_on, checked_on) >= days_to_judge))
}

fn record(
  edit state: State,
  edit receipt: Receipt,
  number: Number,
  checked_on: Date,
  is_in_use: Bool,
) {
  line = state.lines.get(number) else return receipt.unknown.push(phone.format(number))
  verdict = judging.judge(line.verdict, line.reported_on, checked_on, is_in_use)
  match verdict {
    :pending => return receipt.too_recent.push(phone.format(number))
    _ if verdict == line.verdict => {
      receipt.already_judged += 1
      return
    }
    :kept(_) => receipt.kept += 1
    :lost(_) => receipt.lost += 1
  }

  pitch = state.pitches.get(line.pitch_id) else panic("a pitch with lines is never removed")
  kept = pitch.kept + verdict.kept_count() - line.verdict.kept_count()
  lost = pitch.lost + verdict.lost_count() - line.verdict.lost_count()
  state.pitches.put(line.pitch_id, Pitch { ..pitch, kept, lost })
  state.lines.put(number, Line { ..line, verdict })
}

// The routes by which a promoter reports the lines that they signed up.
import error
import json { Json }
import time { Date }
import server/http { Request, Response, SignedIn }
import server/verbs { Verbs }
import ./access { Viewer }
import ./calendar
import ./phone { Number }
import ./state { database, Line, max_lines_per_pitch, Pitch, State }

pub fn add_routes(edit router: http.Router<Text>) {
  router.write("POST /pitches/:id/sign-ups", report)
  router.read("GET /pitches/:id/sign-ups", list)
}

data Report is Json { lines: List<Text> }
data Receipt is Json { added: List<Text> = [], already_reported: List<Text> = [] }

// A report adds to any earlier ones. An empty one says that the shift was worked and brought
// nobody.
fn report(caller: SignedIn<Text>, request: Request, id: Str, sent: Report) -> Response {
  numbers = phone.parse_all("lines", sent.lines)
  database.write(request, caller, (state, tx) => {
    viewer = Viewer(tx.user_id, tx.role)
    pitch = viewer.pitch(state, id)
    if not pitch.has_begun(tx.now) {
      fail error.conflict("That shift hasn't begun.", code: "shift_not_begun")
    }

    // The office has no deadline, so that it can report for a promoter whose phone failed.
    if not viewer.is_office() and tx.now >= pitch.slot.reports_close() {
      fail error.conflict("Reports on that pitch have closed.", code: "reports_closed")
    }

    // Numbers that other pitches have count too. A refusal saves nothing, so if it told them from
    // free ones, a promoter could search for colleagues' customers without limit.
    offered = numbers.count(number => state.lines.get(number)?.pitch_id != id)
    if pitch.sign_ups + offered > max_lines_per_pitch {
      fail error.conflict(
        "A pitch can have {max_lines_per_pitch} sign-ups.",
        code: "too_many_lines",
      )
    }

    state.pitches.put(id, Pitch { ..pitch, is_reported: true })
    http.json_of(200, add_lines(edit state, id, numbers, calendar.date_at(tx.now)))
  })
}

fn add_lines(edit state: State, pitch_id: Str, numbers: Set<Number>, today: Date) -> Receipt {
  var receipt = Receipt {}
  for number in numbers {
    invariant every other: Number {
      match ((old state).lines.row(other), state.lines.row(other)) {
        (none, some(line)) => line.verdict is :pending and line.reported_on == today
        (old_line, new_line) => old_line == new_line
      }
    }

    if add_line(edit state, pitch_id, number, today) {
      receipt.added.push(phone.format(number))
    } else {
      receipt.already_reported.push(phone.format(number))
    }
  }

  receipt
}

// A line belongs to the first pitch that reports it. Returns false for any later one.
fn add_line(edit state: State, pitch_id: Str, number: Number, today: Date) -> Bool {
  if state.lines.has(number) { return false }

  var pitch = state.pitches.get(pitch_id) else panic("the caller has found the pitch")
  pitch.sign_ups += 1
  state.pitches.put(pitch_id, pitch)
  state.lines.insert(number, Line { pitch_id, reported_on: today })
  true
}

data LineView is Json { line: Text, reported_on: Date, verdict: Text }
data Lines is Json { items: List<LineView> }

fn list(caller: SignedIn<Text>, request: Request, id: Str) -> Lines {
  database.read(request, state => {
    rows = lines_of(state, Viewer(caller.id, caller.role), id)
    Lines {
      items: rows.map(((number, line)) => LineView {
        line: phone.format(number),
        reported_on: line.reported_on,
        verdict: line.verdict.word(),
      }),
    }
  })
}

fn lines_of(state: State, viewer: Viewer, pitch_id: Str) -> List<(Number, Line)> {
  claim if succeeds {
    state.pitches.row(pitch_id) is some(pitch)
      and viewer.is_entitled(pitch.promoter_id)
      and every (number, _) in result { state.lines.row(number)?.pitch_id == pitch_id }
  }

  _ = viewer.pitch(state, pitch_id)
  state.lines.all_with_key(it => it.pitch, pitch_id).to_list()
}

// Sends the server weeks of random work, and compares what it says with a plain model of README.md
// and NOTES.md. The model keeps lists and counts whole hours. All that it shares with the routes is
// the estimate's arithmetic, which the tests in estimates/ cover.
import json { Json }
import random
import time { Date }
import server/scenarios { kill, Reply, start, TestClient, wait }
import ./calendar { Shift }
import ./estimates/estimate { Estimate }
import ./estimates/priors { priors_of }
import ./estimates/samples { start_of }
import ./estimates/visits { Counts, Visit }
import ./scenes {
  add_spot, correct_spot, hire, Hired, latitude_at, log_in, numbers, post_report, post_results,
  refusal, set_shifts, shift_names, with_server,
}

with scenarios

data Person { name: Text, area: Text, hired: Hired }

// Its market, if it has one, meets on the days that `cycle` divides.
data Place {
  id: Text,
  name: Text,
  area: Text,
  meters: Int,
  cycle: Int?,
  is_open: Bool = true,
  open_shifts: List<Int> = [0, 1, 2],
}

fn Place.has_market(self, day: Int) -> Bool { @cycle is some(days) and day % days == 0 }

// Day 0 is March 1, and shift 0 is the morning.
data Work {
  id: Text,
  person: Int,
  place: Int,
  meters: Int,  // where its promoter is told to stand
  day: Int,
  shift: Int,
  is_exploratory: Bool,
  rate: Int,
  guarantee: Int,
  is_reported: Bool = false,
  paid: Int = 0,
}

// `number` is a position in the run that `numbers` makes.
data SignUp { number: Int, work_id: Text, day: Int, verdict: Text = "pending" }

type Model {
  office: TestClient,
  people: List<Person>,
  places: List<Place>,
  hour: Int = 8,  // since March 1 began in Nigeria
  rate: Int = 200,
  guarantee: Int = 1_000,
  work: List<Work> = [],  // in the order that it was claimed
  sign_ups: List<SignUp> = [],
  next_number: Int = 0,
  refusals_met: Set<Text> = Set(),
}

fn date_of(day: Int) -> Date {
  Date { year: 2027, month: 3, day: 1 }.plus_days(day) else panic("that's a date")
}

fn first_hour(day: Int, shift: Int) -> Int { 24 * day + 8 + 4 * shift }

// The gate is beside the market and the stop, which aren't beside each other.
fn Model.new() -> Model {
  office = log_in("office")
  people = [("ada", "ikeja"), ("bola", "ikeja"), ("chi", "yaba")].map(((name, area)) => Person {
    name,
    area,
    hired: hire(office, name, area),
  })

  var model = Model { office, people, places: [] }
  for (area, meters) in [("ikeja", 0), ("ikeja", 200), ("ikeja", 450), ("yaba", -150)] {
    model.add_place(area, meters)
  }

  model
}

// ## The rules

fn Model.today(self) -> Int { @hour / 24 }

fn Model.is_untried(self, place: Int) -> Bool { @work.count(work => work.place == place) < 3 }

// Why the person can't have this place, whether or not their shift is reserved.
fn Model.obstacle(self, person: Int, place: Int, shift: Int) -> Text? {
  others = @work.filter(work => work.day == @today() and work.shift == shift)
  if @hour >= first_hour(@today(), shift) + 4 { return "shift_over" }
  if @hour >= first_hour(@today(), shift) + 1 { return "claims_closed" }
  if others.any(work => work.person == person) { return "already_placed" }
  if @places[place].area != @people[person].area { return "other_area" }
  if not @places[place].is_open { return "closed" }
  if not @places[place].open_shifts.has(shift) { return "off_hours" }
  if others.any(work => (@places[work.place].meters - @places[place].meters).abs() <= 300) {
    return "taken"
  }

  none
}

fn Model.is_reserved(self, person: Int, shift: Int) -> Bool {
  own = @work.filter(work => work.person == person)
  own.last_items(4).count(work => not work.is_exploratory) == 4
    and @place_numbers()
      .any(place => @is_untried(place) and @obstacle(person, place, shift) is none)
}

fn Model.refusal(self, person: Int, place: Int, shift: Int) -> Text? {
  if @obstacle(person, place, shift) is some(code) { return code }
  if @is_reserved(person, shift) and not @is_untried(place) { "reserved" } else { none }
}

// Whether anyone who's still to finish at this place would be beside a colleague if it moved there.
fn Model.would_crowd(self, place: Int, meters: Int) -> Bool {
  unfinished = @work.filter(work => not @has_ended(work))
  unfinished.any(own => {
    own.place == place and unfinished.any(other => {
      other.place != place
        and (other.day, other.shift) == (own.day, own.shift)
        and (@places[other.place].meters - meters).abs() <= 300
    })
  })
}

fn Model.place_numbers(self) -> List<Int> { List.filled_by(@places.size, place => place) }

fn Model.has_ended(self, work: Work) -> Bool { @hour >= first_hour(work.day, work.shift) + 4 }

fn Model.count(self, work: Work, verdict: Str) -> Int {
  @sign_ups.count(sign_up => sign_up.work_id == work.id and sign_up.verdict == verdict)
}

fn Model.lines_of(self, work: Work) -> Int {
  @sign_ups.count(sign_up => sign_up.work_id == work.id)
}

fn Model.commission(self, work: Work) -> Int { work.rate * @count(work, "kept") }

fn Model.earned(self, work: Work) -> Int {
  max(@commission(work), if work.is_exploratory { work.guarantee } else { 0 })
}

// ## Steps, each taken on both the server and the model

fn Model.add_place(edit self, area: Str, meters: Int) {
  name = "Spot {@places.size}"
  place = Place {
    id: add_spot(@office, name, meters, area),
    name,
    area,
    meters,
    cycle: if @places.size % 3 == 1 { none } else { 2 + @places.size % 30 },  // 31 days at most
  }

  if place.cycle is some(days) {
    cycles = "[\{\"every_days\":{days},\"from\":\"2027-03-01\"}]"
    expect @office.patch("/spots/{place.id}", "\{\"market_days\":{cycles}}").status() == 200
  }

  @places.push(place)
}

fn Model.set_open(edit self, place: Int, is_open: Bool) {
  body = json.object().put("is_open", is_open).finish()
  expect @office.patch("/spots/{@places[place].id}", body).status() == 200
  @places[place].is_open = is_open
}

fn Model.set_open_shifts(edit self, place: Int, open_shifts: List<Int>) {
  set_shifts(@office, @places[place].id, open_shifts.map(shift => "{shift_names[shift]}"))
  @places[place].open_shifts = open_shifts
}

// Work goes wherever its place does, until its shift ends.
fn Model.correct_place(edit self, place: Int, meters: Int) {
  reply = correct_spot(@office, @places[place].id, meters)
  if @would_crowd(place, meters) {
    expect refusal(reply) == "409 taken"
    @refusals_met.add("crowding")
    return
  }

  expect reply.status() == 200
  @places[place].meters = meters
  for at in 0..@work.size {
    if @work[at].place == place and not @has_ended(@work[at]) { @work[at].meters = meters }
  }
}

// Puts one place just where another is and then back, so that they don't all end up together.
fn Model.try_on_top(edit self, place: Int, other: Int) {
  meters = @places[place].meters
  @correct_place(place, @places[other].meters)
  @correct_place(place, meters)
}

fn Model.move_person(edit self, person: Int, area: Str) {
  body = json.object().put("area", area).finish()
  expect @office.patch("/promoters/{@people[person].hired.id}", body).status() == 200
  @people[person].area = area
}

fn Model.set_terms(edit self, rate: Int, guarantee: Int) {
  body = json.object().put("commission_per_line", rate).put("guarantee", guarantee).finish()
  expect @office.put("/terms", body).body == body and @office.get("/terms").body == body
  @rate = rate
  @guarantee = guarantee
}

// Everyone logs in again, so that no session runs out.
fn Model.pass_time(edit self, hours: Int) {
  wait(1h * hours, jumps: 1)
  @hour += hours
  if hours <= 24 { return }
  @office = log_in("office")
  for edit person in @people { person.hired.client = log_in(person.name) }
}

fn Model.claim_pitch(edit self, person: Int, place: Int, shift: Int) {
  reply = @people[person].hired.claim_pitch(@places[place].id, shift_names[shift])
  if @refusal(person, place, shift) is some(code) {
    expect refusal(reply) == "409 {code}"
    @refusals_met.add(code)
    return
  }

  expect reply.status() == 201
  @work.push(Work {
    id: reply.text_at("id"),
    person,
    place,
    meters: @places[place].meters,
    day: @today(),
    shift,
    is_exploratory: @is_untried(place),
    rate: @rate,
    guarantee: @guarantee,
  })

  expect reply.json_at("latitude") == "{latitude_of(@places[place].meters)}"
}

fn Model.cancel(edit self, at: Int, is_by_office: Bool) {
  work = @work[at]
  client = if is_by_office { @office } else { @people[work.person].hired.client }
  reply = client.delete("/pitches/{work.id}")
  has_claimed_since = @work[at + 1..].any(later => later.person == work.person)
  if @hour >= first_hour(work.day, work.shift) {
    expect refusal(reply) == "409 shift_begun"
  } else if work.is_exploratory and has_claimed_since and not is_by_office {
    expect refusal(reply) == "409 later_pitch"
  } else {
    expect reply.status() == 204
    _ = @work.remove(at)
  }
}

// The first few lines may have been reported before.
fn Model.report(edit self, at: Int, repeats: Int, new: Int, is_by_office: Bool) {
  work = @work[at]
  (first, end) = (max(0, @next_number - repeats), @next_number + new)
  client = if is_by_office { @office } else { @people[work.person].hired.client }
  reply = post_report(client, work.id, numbers(first, end))
  if @hour < first_hour(work.day, work.shift) {
    expect refusal(reply) == "409 shift_not_begun"
    return
  }

  if not is_by_office and @hour >= 24 * (work.day + 1) + 8 {
    expect reply.status() == 409 and refusal(reply) == "409 reports_closed"
    @refusals_met.add("reports_closed")
    return
  }

  expect reply.json_at("already_reported") == json.encode(stored_numbers(first, @next_number))
  expect reply.json_at("added") == json.encode(stored_numbers(@next_number, end))
  for number in @next_number..end {
    @sign_ups.push(SignUp { number, work_id: work.id, day: @today() })
  }

  @next_number = end
  @work[at].is_reported = true
}

fn stored_numbers(first: Int, end: Int) -> List<Text> {
  numbers(first, end).map(number => "+234{number[1..]}")
}

// The office mentions some of the lines, including ones that are too recent or already judged.
fn Model.post_check(edit self, edit rng: random.Rng, day: Int) {
  var in_use = List<Text>(), lapsed = List<Text>()
  var kept = 0, lost = 0, too_recent = 0
  for edit sign_up in @sign_ups {
    if rng.below(2) == 0 { continue }
    is_in_use = rng.below(2) == 0
    edit list = if is_in_use { in_use } else { lapsed }
    list.append(numbers(sign_up.number, sign_up.number + 1))
    if day - sign_up.day < 30 {
      if sign_up.verdict == "pending" { too_recent += 1 }
    } else if is_in_use and sign_up.verdict != "kept" {
      sign_up.verdict = "kept"
      kept += 1
    } else if sign_up.verdict == "pending" {
      sign_up.verdict = "lost"
      lost += 1
    }
  }

  reply = post_results(@office, "{date_of(day)}", in_use, lapsed)
  expect reply.int_at("kept") == kept and reply.int_at("lost") == lost
  expect reply.int_at("too_recent.size") == too_recent
  expect reply.int_at("already_judged") == in_use.size + lapsed.size - kept - lost - too_recent
}

data Payment is Json { pitch_id: Text, amount: Int }

fn Model.pay_out(edit self, person: Int) {
  var payments = List<Payment>()
  for at in 0..@work.size {
    work = @work[at]
    amount = @earned(work) - work.paid
    if work.person != person or not @has_ended(work) or amount == 0 { continue }
    payments.push(Payment { pitch_id: work.id, amount })
    @work[at].paid += amount
  }

  path = "/promoters/{@people[person].hired.id}/payouts"
  reply = @office.post(path, "")
  if payments.is_empty() {
    expect refusal(reply) == "409 nothing_due"
    return
  }

  expect reply.json_at("payments") == json.encode(payments)
  expect reply.int_at("amount") == payments.sum(payment => payment.amount)
  expect @people[person].hired.client.get(path).json_at("items.0") == reply.body
}

// ## What the server should then show

fn column(reply: Reply, list: Str, field: Str) -> List<Text> {
  List.filled_by(reply.int_at("{list}.size"), at => reply.text_at("{list}.{at}.{field}"))
}

// Positions are kept to six places.
fn latitude_of(meters: Int) -> F64 { (latitude_at(meters) * 1e6).round() / 1e6 }

fn expect_positions(reply: Reply, listed: [Work]) {
  for at, work in listed {
    expect reply.json_at("items.{at}.latitude") == "{latitude_of(work.meters)}"
  }
}

// The shifts at a place before this one of today's. The estimate only looks at the time between
// them.
fn Model.visits(self, place: Int, shift: Int) -> List<Visit> {
  earlier = @work.filter(work => work.place == place and (work.day, work.shift) < (@today(), shift))
  earlier.sorted_by(work => (work.day, work.shift)).map(work => {
    counts = Counts {
      sign_ups: u16(@lines_of(work)),
      kept: u16(@count(work, "kept")),
      lost: u16(@count(work, "lost")),
    }

    Visit {
      starts: start_of(work.day, Shift.all[work.shift]),
      shift: Shift.all[work.shift],
      is_market_day: @places[place].has_market(work.day),
      evidence: if work.is_reported and @has_ended(work) { :recent(counts) } else { :nothing },
    }
  })
}

data Listing is Json { spot_id: Text, is_untried: Bool, is_market_day: Bool, estimate: Estimate }
data Listings is Json { spots: List<Listing> }

// Every spot in an area, best first.
fn Model.ranking(self, area: Str, shift: Int) -> List<(Int, Listing)> {
  places = @place_numbers().filter(place => @places[place].area == area)
  histories = places.map(place => @visits(place, shift))
  priors = priors_of(histories, places.map(place => @places[place].cycle is not none))
  listings = List.filled_by(places.size, at => {
    place = places[at]
    is_market_day = @places[place].has_market(@today())
    exact = estimate.estimate(
      histories[at],
      priors[at],
      start_of(@today(), Shift.all[shift]),
      Shift.all[shift],
      is_market_day,
    )
    (
      place,
      Listing {
        spot_id: @places[place].id,
        is_untried: @is_untried(place),
        is_market_day,
        estimate: exact,
      },
    )
  })

  listings
    .sorted_by(((_, listing)) => -listing.estimate.expected_customers)
    .map(((place, listing)) => (place, Listing { ..listing, estimate: listing.estimate.rounded() }))
}

fn listings_in(reply: Reply) -> List<Listing> {
  json.try_decode<Listings>(reply.body)?.spots else panic("the reply lists spots")
}

fn Model.check_board(self, person: Int, shift: Int) {
  area = @people[person].area
  ranking = @ranking(area, shift)
  expect listings_in(@office.get("/estimates?area={area}&shift={shift_names[shift]}"))
    == ranking.map(((_, listing)) => listing)

  board = @people[person].hired.client.get("/board?shift={shift_names[shift]}")
  expect board.json_at("is_reserved") == "{@is_reserved(person, shift)}"
  offered = ranking.filter(((place, _)) => @refusal(person, place, shift) is none)
  expect listings_in(board) == offered.map(((_, listing)) => listing)
}

data Choice is Json {
  shift: Text,
  spot_id: Text,
  is_untried: Bool,
  is_market_day: Bool,
  estimate: Estimate,
}

data Choices is Json { date: Date, reserved_shifts: List<Text>, options: List<Choice> }

fn Model.check_day_board(self, person: Int) {
  var ranked = List<((F64, Int, Int), Choice)>(), reserved_shifts = List<Text>()
  for shift in 0..3 {
    if @is_reserved(person, shift) { reserved_shifts.push(shift_names[shift]) }
    for rank, (place, listing) in @ranking(@people[person].area, shift) {
      if @refusal(person, place, shift) is not none { continue }
      choice = Choice {
        shift: shift_names[shift],
        spot_id: listing.spot_id,
        is_untried: listing.is_untried,
        is_market_day: listing.is_market_day,
        estimate: listing.estimate,
      }

      ranked.push(((-listing.estimate.expected_customers, shift, rank), choice))
    }
  }

  options = ranked.sorted_by(((order, _)) => order).map(((_, choice)) => choice)
  expect json.try_decode<Choices>(@people[person].hired.client.get("/board/day").body)
    == Choices { date: date_of(@today()), reserved_shifts, options }
}

fn Model.check_roster(self, shift: Int) {
  roster = @office.get("/roster?date={date_of(@today())}&shift={shift_names[shift]}")
  placed = @work.filter(work => work.day == @today() and work.shift == shift)
  expect column(roster, "items", "id") == placed.map(work => work.id)
  expect_positions(roster, placed)
}

fn Model.check_pitch(self, work: Work) {
  person = @people[work.person].hired
  var expected = json.object()
    .put("id", work.id)
    .put("promoter_id", person.id)
    .put("spot_id", @places[work.place].id)
    .put("spot_name", @places[work.place].name)
    .put("latitude", latitude_of(work.meters))
    .put("longitude", 3.35)
    .put("date", "{date_of(work.day)}")
    .put("shift", shift_names[work.shift])
    .put("is_reported", work.is_reported)
    .put("sign_ups", @lines_of(work))
    .put("kept", @count(work, "kept"))
    .put("lost", @count(work, "lost"))
    .put("pending", @count(work, "pending"))
    .put("is_exploratory", work.is_exploratory)
    .put("commission_per_line", work.rate)
  if work.is_exploratory { expected = expected.put("guarantee", work.guarantee) }
  expected = expected
    .put("commission", @commission(work))
    .put("top_up", @earned(work) - @commission(work))
    .put("earned", @earned(work))
    .put("paid", work.paid)
  expect person.client.get("/pitches/{work.id}").body == expected.finish()

  listed = person.client.get("/pitches/{work.id}/sign-ups")
  lines = @sign_ups.filter(sign_up => sign_up.work_id == work.id)
  expect column(listed, "items", "verdict") == lines.map(line => line.verdict)
  expect column(listed, "items", "reported_on") == lines.map(line => "{date_of(line.day)}")
}

fn Model.check_earnings(self, person: Int) {
  hired = @people[person].hired
  own = @work.filter(work => work.person == person)
  listed = hired.client.get("/promoters/{hired.id}/pitches?limit=1000")
  expect column(listed, "items", "id") == own.map(work => work.id).reversed()
  expect_positions(listed, own.reversed().first_items(5))

  ended = own.filter(work => @has_ended(work))
  (commission, earned, paid) = (
    ended.sum(work => @commission(work)),
    ended.sum(work => @earned(work)),
    ended.sum(work => work.paid),
  )
  expected = json.object()
    .put("commission", commission)
    .put("top_up", earned - commission)
    .put("earned", earned)
    .put("paid", paid)
    .put("due", earned - paid)
    .put("pending_lines", ended.sum(work => @count(work, "pending")))
  expect hired.client.get("/promoters/{hired.id}/earnings").body == expected.finish()
}

data DueLine is Json { line: Text, signed_up_on: Date }

fn Model.check_due_list(self) {
  due = @sign_ups.filter(sign_up => sign_up.verdict == "pending" and @today() - sign_up.day >= 30)
  expected = due.map(sign_up => {
    work = @work.first_where(work => work.id == sign_up.work_id) else panic("it was reported")
    DueLine {
      line: stored_numbers(sign_up.number, sign_up.number + 1)[0],
      signed_up_on: date_of(work.day),
    }
  })

  expect @office.get("/results/due?limit=1000").json_at("items") == json.encode(expected)
}

// Most claims are for the first four spots, so that turns to explore come around while a later one
// is still untried.
fn Model.take_random_step(edit self, edit rng: random.Rng) {
  (person, shift) = (rng.below(3), rng.below(3))
  place = rng.below(if rng.below(8) == 0 { @places.size } else { 4 })
  at = if rng.below(4) == 0 { rng.below(@work.size + 1) - 1 } else { @work.size - 1 - rng.below(4) }
  match rng.below(73) {
    0 => @set_open(place, rng.below(3) > 0)
    1 => @move_person(person, if rng.below(4) == 0 { "yaba" } else { "ikeja" })
    2 => @set_terms(100 + rng.below(900), 1 + rng.below(1_500))
    3 => @add_place("ikeja", 1_000 * @places.size)
    4 => {
      kill()
      start([])
    }
    5..=7 => @pass_time(1 + rng.below(4))
    8..=12 => @pass_time(24 - @hour % 24 + rng.below(12))
    13 => @pass_time(24 * (1 + rng.below(20)))
    14..=17 => if at >= 0 { @cancel(at, is_by_office: rng.below(3) == 0) }
    18..=27 => if at >= 0 {
      @report(at, repeats: rng.below(3), new: rng.below(7), is_by_office: false)
    }
    28..=30 => @post_check(edit rng, @today() - rng.below(3))
    31..=33 => @pay_out(person)
    34..=38 => if at >= 0 {
      @report(rng.below(@work.size), repeats: rng.below(3), new: rng.below(7), is_by_office: true)
    }
    39..=40 => {
      var open_shifts: List<Int> = [0, 1, 2]
      rng.shuffle(edit open_shifts)
      open_shifts.truncate(1 + rng.below(3))
      @set_open_shifts(if rng.below(2) == 0 { place } else { @places.size - 1 }, open_shifts)
    }
    // No two places are ever about 300 m apart, where rounding would decide.
    41..=43 => @correct_place(place, [-600, -150, 0, 200, 450, 650, 1_200][rng.below(7)])
    44..=46 => if copy @work.last() is some(latest) {
      for other in @work.last_items(4).filter(work => work.person != latest.person) {
        @try_on_top(latest.place, other.place)
      }
    }
    else => @claim_pitch(person, place, shift)
  }

  @check_board(person, shift)
  if shift == 0 { @check_day_board(person) }  // It's as much work as three boards.
  @check_roster(shift)
  @check_earnings(person)
  @check_due_list()
  if @work.get(at) is some(work) { @check_pitch(work) }
}

// Some of these are rare, so a run goes on until it has met them all.
const refusals_to_meet = [
  "off_hours", "taken", "reserved", "claims_closed", "reports_closed", "crowding",
]

test "the server agrees with a plain model" {
  set_time_limit(5m)
  var rng = random.new(u64(each(1..=8)))
  with_server(() => {
    var model = Model()
    for step in 0..2_000 {
      if step >= 600 and refusals_to_meet.all(code => model.refusals_met.has(code)) { break }
      model.take_random_step(edit rng)
    }

    // Repeated checks soon judge every old line. One check of the last month's, and of a large late
    // report, leaves some pitches partly judged.
    model.report(0, repeats: 0, new: 20, is_by_office: true)
    model.pass_time(24 * 30)
    model.post_check(edit rng, model.today())
    for person in 0..3 {
      model.pay_out(person)
      model.check_earnings(person)
      model.check_board(person, 2)
      model.check_day_board(person)
    }

    for work in model.work { model.check_pitch(work) }

    // A run that never got this far would show little.
    for code in refusals_to_meet { expect model.refusals_met.has(code) }

    expect model.work.any(work => not work.is_exploratory and work.paid > 0)
    expect model.work.any(
      work => model.count(work, "lost") > 0 and model.count(work, "pending") > 0
    )
  })
}

// Sends the server weeks of random work, and compares what it says with a plain model of README.md
// and NOTES.md. The model keeps lists and counts whole hours, and shares no code with the routes.
import json { Json }
import random
import time { Date }
import server/scenarios { kill, Reply, start, TestClient, wait }
import ./scenes { add_spot, hire, Hired, log_in, refusal, with_server }

with scenarios

data Person { name: Text, area: Text, hired: Hired }

// Its market meets on the days that `cycle` divides.
data Place { id: Text, name: Text, area: Text, meters: Int, cycle: Int, is_open: Bool = true }

// Day 0 is March 1, and shift 0 is the morning.
data Work {
  id: Text,
  person: Int,
  place: Int,
  day: Int,
  shift: Int,
  is_exploratory: Bool,
  rate: Int,
  guarantee: Int,
}

type Model {
  office: TestClient,
  people: List<Person>,
  places: List<Place>,
  hour: Int = 10,  // since March 1 began in Nigeria
  rate: Int = 200,
  guarantee: Int = 1_000,
  work: List<Work> = [],  // in the order that it was claimed
}

const shifts = ["morning", "afternoon", "evening"]

fn date_of(day: Int) -> Date {
  Date { year: 2027, month: 3, day: 1 }.plus_days(day) else panic("that's a date")
}

fn first_hour(day: Int, shift: Int) -> Int { 24 * day + 8 + 4 * shift }

// The gate is beside the market and the stop, which aren't beside each other.
fn Model.new() -> Model {
  office = log_in("office")
  people = [("ada", "ikeja"), ("bola", "ikeja"), ("chi", "yaba")].map(((name, area)) => Person {
    name,
    area,
    hired: hire(office, name, area),
  })

  var model = Model { office, people, places: [] }
  for (area, meters) in [("ikeja", 0), ("ikeja", 200), ("ikeja", 450), ("yaba", -150)] {
    model.add_place(area, meters)
  }

  model
}

// ## The rules

fn Model.today(self) -> Int { @hour / 24 }

fn Model.is_untried(self, place: Int) -> Bool { @work.count(work => work.place == place) < 3 }

// Why the person can't have this place, whether or not their shift is reserved.
fn Model.obstacle(self, person: Int, place: Int, shift: Int) -> Text? {
  others = @work.filter(work => work.day == @today() and work.shift == shift)
  if @hour >= first_hour(@today(), shift) + 4 { return "shift_over" }
  if others.any(work => work.person == person) { return "already_placed" }
  if @places[place].area != @people[person].area { return "other_area" }
  if not @places[place].is_open { return "closed" }
  if others.any(work => (@places[work.place].meters - @places[place].meters).abs() <= 300) {
    return "taken"
  }

  none
}

fn Model.is_reserved(self, person: Int, shift: Int) -> Bool {
  own = @work.filter(work => work.person == person)
  own.last_items(4).count(work => not work.is_exploratory) == 4
    and @place_numbers()
      .any(place => @is_untried(place) and @obstacle(person, place, shift) is none)
}

fn Model.refusal(self, person: Int, place: Int, shift: Int) -> Text? {
  if @obstacle(person, place, shift) is some(code) { return code }
  if @is_reserved(person, shift) and not @is_untried(place) { "reserved" } else { none }
}

fn Model.place_numbers(self) -> List<Int> { List.filled_by(@places.size, place => place) }

// ## Steps, each taken on both the server and the model

fn Model.add_place(edit self, area: Str, meters: Int) {
  name = "Spot {@places.size}"
  place = Place {
    id: add_spot(@office, name, meters, area),
    name,
    area,
    meters,
    cycle: 2 + @places.size,
  }

  cycles = "[\{\"every_days\":{place.cycle},\"from\":\"2027-03-01\"}]"
  expect @office.patch("/spots/{place.id}", "\{\"market_days\":{cycles}}").status() == 200
  @places.push(place)
}

fn Model.set_open(edit self, place: Int, is_open: Bool) {
  body = json.object().put("is_open", is_open).finish()
  expect @office.patch("/spots/{@places[place].id}", body).status() == 200
  @places[place].is_open = is_open
}

fn Model.move_person(edit self, person: Int, area: Str) {
  body = json.object().put("area", area).finish()
  expect @office.patch("/promoters/{@people[person].hired.id}", body).status() == 200
  @people[person].area = area
}

fn Model.set_terms(edit self, rate: Int, guarantee: Int) {
  body = json.object().put("commission_per_line", rate).put("guarantee", guarantee).finish()
  expect @office.put("/terms", body).body == body and @office.get("/terms").body == body
  @rate = rate
  @guarantee = guarantee
}

// Everyone logs in again, so that no session runs out.
fn Model.pass_time(edit self, hours: Int) {
  wait(1h * hours, jumps: 1)
  @hour += hours
  if hours <= 24 { return }
  @office = log_in("office")
  for edit person in @people { person.hired.client = log_in(person.name) }
}

fn Model.claim_pitch(edit self, person: Int, place: Int, shift: Int) {
  reply = @people[person].hired.claim_pitch(@places[place].id, shifts[shift])
  if @refusal(person, place, shift) is some(code) {
    expect refusal(reply) == "409 {code}"
    return
  }

  expect reply.status() == 201
  @work.push(Work {
    id: reply.text_at("id"),
    person,
    place,
    day: @today(),
    shift,
    is_exploratory: @is_untried(place),
    rate: @rate,
    guarantee: @guarantee,
  })
}

fn Model.cancel(edit self, at: Int, is_by_office: Bool) {
  work = @work[at]
  client = if is_by_office { @office } else { @people[work.person].hired.client }
  reply = client.delete("/pitches/{work.id}")
  has_claimed_since = @work[at + 1..].any(later => later.person == work.person)
  if @hour >= first_hour(work.day, work.shift) {
    expect refusal(reply) == "409 shift_begun"
  } else if work.is_exploratory and has_claimed_since and not is_by_office {
    expect refusal(reply) == "409 later_pitch"
  } else {
    expect reply.status() == 204
    _ = @work.remove(at)
  }
}

// ## What the server should then show

fn column(reply: Reply, list: Str, field: Str) -> List<Text> {
  List.filled_by(reply.int_at("{list}.size"), at => reply.text_at("{list}.{at}.{field}"))
}

fn Model.check_board(self, person: Int, shift: Int) {
  board = @people[person].hired.client.get("/board?shift={shifts[shift]}")
  expect board.json_at("is_reserved") == "{@is_reserved(person, shift)}"
  offered = @place_numbers().filter(place => @refusal(person, place, shift) is none)
  expect column(board, "spots", "spot_id").sorted()
    == offered.map(place => @places[place].id).sorted()
}

fn Model.check_roster(self, shift: Int) {
  roster = @office.get("/roster?date={date_of(@today())}&shift={shifts[shift]}")
  placed = @work.filter(work => work.day == @today() and work.shift == shift)
  expect column(roster, "items", "id") == placed.map(work => work.id)
}

// Claims are the commonest step, so that spots are used up and turns to explore come around.
fn Model.take_random_step(edit self, edit rng: random.Rng) {
  (person, place, shift) = (rng.below(3), rng.below(@places.size), rng.below(3))
  recent = @work.size - 1 - rng.below(4)
  match rng.below(40) {
    0 => @set_open(place, rng.below(3) > 0)
    1 => @move_person(person, if rng.below(4) == 0 { "yaba" } else { "ikeja" })
    2 => @set_terms(100 + rng.below(900), 1 + rng.below(1_500))
    3 => if rng.below(3) == 0 { @add_place("ikeja", 1_000 * @places.size) }
    4 => {
      kill()
      start([])
    }
    5..=6 => @pass_time(1 + rng.below(4))
    7..=10 => @pass_time(24 - @hour % 24 + rng.below(10))
    11..=14 => if recent >= 0 { @cancel(recent, is_by_office: rng.below(3) == 0) }
    else => @claim_pitch(person, place, shift)
  }

  @check_board(person, shift)
  @check_roster(shift)
}

test "the server agrees with a plain model" {
  set_time_limit(120s)
  var rng = random.new(u64(each(1..=8)))
  with_server(() => {
    var model = Model()
    for _ in 0..300 { model.take_random_step(edit rng) }
  })
}

// The routes by which the office keeps its list of markets and bus stops.
import error
import json { Json }
import server/http { Created, Reply, Request, Response, Staff }
import server/verbs { Verbs }
import ./calendar { Cycle, MarketDays, OpenShifts, Shift }
import ./corrections { take_pitches_along }
import ./geography { Area, Latitude, Longitude, Position }
import ./paging { Page, Wanted }
import ./state { database, Spot, SpotName }

pub fn add_routes(edit router: http.Router<Text>) {
  router.write("POST /spots", add)
  router.read("GET /spots", list)
  router.write("PATCH /spots/:id", amend)
}

// A board weighs every spot in its area, so this limits its work.
const max_spots_per_area = 1_000

data SpotView is Json {
  id: Text,
  name: Text,
  area: Text,
  latitude: F64,
  longitude: F64,
  market_days: List<Cycle>,
  is_open: Bool,
  shifts: List<Shift>,  // in order of time
}

fn view(id: Str, spot: Spot) -> SpotView {
  SpotView {
    id,
    name: spot.name,
    area: spot.area,
    latitude: spot.position.latitude(),
    longitude: spot.position.longitude(),
    market_days: spot.market_days,
    is_open: spot.is_open,
    shifts: Shift.all.filter(shift => spot.shifts.has(shift)),
  }
}

data NewSpot is Json {
  name: SpotName,
  area: Area,
  latitude: Latitude,
  longitude: Longitude,
  market_days: MarketDays = [],
  shifts: OpenShifts = [:morning, :afternoon, :evening],
}

fn add(office: Staff<Text>, request: Request, new: NewSpot) -> Response {
  database.write(request, office, (state, tx) => {
    if state.spots.count_by(it => it.area, new.area) >= max_spots_per_area {
      fail error.conflict("An area can have {max_spots_per_area} spots.", code: "area_full")
    }

    id = tx.new_id()
    position = Position.at(new.latitude, new.longitude)
    spot = Spot {
      name: new.name,
      area: new.area,
      position,
      market_days: new.market_days,
      shifts: new.shifts,
    }

    state.spots.insert(id, spot)
    Created(view(id, spot)).respond()
  })
}

fn list(_: Staff<Text>, request: Request, wanted: Wanted) -> Page<SpotView> {
  database.read(request, state => {
    Page.of(state.spots.all().page(wanted.from, wanted.limit, (id, spot) => view(id, spot)))
  })
}

data Amendment is Json {
  name: SpotName?,
  market_days: MarketDays?,
  is_open: Bool?,
  shifts: OpenShifts?,
  latitude: Latitude?,
  longitude: Longitude?,
}
  where (latitude is none) == (longitude is none),
    "must have both latitude and longitude, or neither"

fn amend(office: Staff<Text>, request: Request, id: Str, amendment: Amendment) -> Response {
  database.write(request, office, (state, tx) => {
    spec at_first = state
    var spot = error.found(state.spots.get(id))
    if amendment.name is some(name) { spot.name = name }
    if amendment.market_days is some(market_days) { spot.market_days = market_days }
    if amendment.is_open is some(is_open) { spot.is_open = is_open }
    if amendment.shifts is some(shifts) { spot.shifts = shifts }
    if amendment.latitude is some(latitude) and amendment.longitude is some(longitude) {
      position = Position.at(latitude, longitude)
      if position != spot.position { take_pitches_along(edit state, id, position, tx.now) }
      spot.position = position
    }

    state.spots.put(id, spot)

    // These are for the stored rule that payouts add up.
    prove state.pitches.sum_change(at_first.pitches, pitch => pitch.paid) == 0
    prove identical(state.payouts, at_first.payouts)
    http.json_of(200, view(id, spot))
  })
}

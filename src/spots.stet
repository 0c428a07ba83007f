// The routes by which the office keeps its list of markets and bus stops.
import error
import json { Json }
import server/http { Created, Reply, Request, Response, Staff }
import server/verbs { Verbs }
import ./geography { Area, Latitude, Longitude, Position }
import ./state { database, Spot, SpotName }

pub fn add_routes(edit router: http.Router<Text>) { router.write("POST /spots", add) }

// A board weighs every spot in its area, so this limits its work.
const max_spots_per_area = 1_000

data SpotView is Json { id: Text, name: Text, area: Text, latitude: F64, longitude: F64 }

fn view(id: Str, spot: Spot) -> SpotView {
  SpotView {
    id,
    name: spot.name,
    area: spot.area,
    latitude: spot.position.latitude(),
    longitude: spot.position.longitude(),
  }
}

data NewSpot is Json { name: SpotName, area: Area, latitude: Latitude, longitude: Longitude }

fn add(office: Staff<Text>, request: Request, new: NewSpot) -> Response {
  database.write(request, office, (state, tx) => {
    if state.spots.count_by(it => it.area, new.area) >= max_spots_per_area {
      fail error.conflict("An area can have {max_spots_per_area} spots.", code: "area_full")
    }

    id = tx.new_id()
    position = Position.at(new.latitude, new.longitude)
    spot = Spot { name: new.name, area: new.area, position }
    state.spots.insert(id, spot)
    Created(view(id, spot)).respond()
  })
}

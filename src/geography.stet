// Where spots are.

// A town or a district, such as "ikeja". It has one spelling, so "Ikeja" can't become a second one.
pub type Area = Text
  where 1 <= it.size <= 64 and it.bytes.all(byte => byte is 'a'..='z' | '0'..='9' | '-'),
    "must be 1 to 64 lower-case letters, digits or hyphens"

// These ranges are a box around Nigeria.
pub type Latitude = F64 where 4.0 <= it <= 14.0, "must be in Nigeria, from 4 to 14"
pub type Longitude = F64 where 2.0 <= it <= 15.0, "must be in Nigeria, from 2 to 15"

pub type Microdegrees = Int where 0 <= it <= 15_000_000

// Whole numbers, so that distances compare exactly.
pub data Position { north: Microdegrees, east: Microdegrees }

pub fn Position.at(latitude: Latitude, longitude: Longitude) -> Position {
  Position { north: to_microdegrees(latitude), east: to_microdegrees(longitude) }
}

pub fn Position.latitude(self) -> F64 { F64(@north) / 1e6 }
pub fn Position.longitude(self) -> F64 { F64(@east) / 1e6 }

fn to_microdegrees(degrees: F64) -> Microdegrees {
  (degrees * 1e6).round().to_int(0, 15_000_000) else panic("a coordinate is in Nigeria")
}

const neighbor_meters = 300

// A degree is at least this long everywhere in Nigeria. So distances come out short, by 3% at most,
// and no pair of neighbors is missed.
const meters_per_degree_north = 110_500
const meters_per_degree_east = 107_800

// A position counts as its own neighbor.
pub fn are_neighbors(a: Position, b: Position) -> Bool {
  claim if a == b { result }

  // Nowhere in Nigeria is a degree shorter than the first two lengths, or longer than the others.
  claim if is_within(300, a, b, 110_570, 107_890) { result }
  claim if result { is_within(310, a, b, 111_200, 111_200) }

  // In micrometers.
  north = (a.north - b.north).abs() * meters_per_degree_north
  east = (a.east - b.east).abs() * meters_per_degree_east
  reach = neighbor_meters * 1_000_000
  north <= reach and east <= reach and north * north + east * east <= reach * reach
}

// On a flat map, where a degree north and a degree east are these many meters.
spec fn is_within(meters: Int, a: Position, b: Position, per_north: Int, per_east: Int) -> Bool {
  (north, east) = (a.north - b.north, a.east - b.east)
  per_north * per_north * north * north + per_east * per_east * east * east
    <= meters * meters * 1_000_000_000_000
}

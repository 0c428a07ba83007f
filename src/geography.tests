// The great-circle distance, which shares nothing with `are_neighbors`.
fn meters_between(a: Position, b: Position) -> F64 {
  (from, to) = (a.latitude().to_radians(), b.latitude().to_radians())
  across = (b.longitude() - a.longitude()).to_radians()
  haversine =
    ((to - from) / 2.0).sin().powi(2) + from.cos() * to.cos() * (across / 2.0).sin().powi(2)
  2.0 * 6_371_000.0 * haversine.sqrt().asin()
}

test "spots within 300 m are neighbors all over Nigeria, and those over 310 m apart aren't" {
  for degrees in 4..=14 {
    here = Position.at(F64(degrees), 8.0)
    for north in -3_200..3_200 by 37 {
      for east in -3_200..3_200 by 41 {
        there = Position { north: here.north + north, east: here.east + east }
        meters = meters_between(here, there)
        if meters <= 300.0 { expect are_neighbors(here, there) }
        if meters > 310.0 { expect not are_neighbors(here, there) }
      }
    }
  }
}

expect not are_neighbors(Position.at(4.0, 2.0), Position.at(14.0, 15.0))

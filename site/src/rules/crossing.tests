// A track that's seen 40 degrees from a place at some compass angle, and is up to 3.2 degrees out.
type Sighting = (u16, i8)
type Sightings = List<Sighting> where 2 <= it.size <= 12

fn poles_near(place: Direction, sightings: [Sighting]) -> List<Direction> {
  sightings.map(((angle, twist)) => {
    seen = GreatCircle.leaving(place, F64(angle)).at(40.0)
    track = GreatCircle.through(seen, place) else panic("they're apart")
    track.twisted(F64(twist) / 40.0).pole()
  })
}

fn squared_misses(poles: [Direction], place: Direction) -> F64 {
  poles.sum(pole => pole.dot(place).powi(2))
}

test "no place nearby is missed by less than the best one" (
  sightings: Sightings,
  hours: u8,
  height: i8,
) {
  // The first two cross well, so that there's just one best place.
  poles = poles_near(sphere.place(F64(hours), F64(height) * 0.7), [(0, 50), (60, -90)] + sightings)
  best = best_place(poles) else panic("the circles differ")
  for angle in 0..360 by 30 {
    nearby = GreatCircle.leaving(best, F64(angle)).at(0.001)
    expect squared_misses(poles, best) < squared_misses(poles, nearby)
  }
}

// The doubt along one line through a place. Each circle pins that line by the squared sine of the
// angle at which it crosses.
fn doubt_along(line: GreatCircle, poles: [Direction], error: F64) -> F64 {
  min(2.45 * error / max(squared_misses(poles, line.heading), 1e-12).sqrt(), 45.0)
}

test "the ellipse's axes are the worst and the best of all lines through its center" (
  sightings: Sightings,
  hours: u8,
  height: i8,
  tenths: u8,
) {
  (center, error) = (sphere.place(F64(hours), F64(height) * 0.7), 1.3 + F64(tenths) / 10.0)
  poles = poles_near(center, sightings)
  found = ellipse(poles, center, error)
  expect found.axis.origin == center
  expect doubt_along(found.axis, poles, error).is_near(found.long_radius, 1e-6)
  expect doubt_along(found.axis.twisted(90.0), poles, error).is_near(found.short_radius, 1e-6)
  for angle in 0..180 {
    doubt = doubt_along(GreatCircle.leaving(center, F64(angle)), poles, error)
    expect found.short_radius - 1e-6 <= doubt <= found.long_radius + 1e-6
  }
}

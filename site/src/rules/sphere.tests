// A place for each pair of small numbers, the poles included.
fn some_place(hours: u8, height: u8) -> Direction {
  place(F64(hours) / 10.0, F64(height) * 180.0 / 255.0 - 90.0)
}

test "the Dipper's pointers are 5.4 degrees apart, and lead to the Pole Star" {
  (merak, dubhe, polaris) = (place(11.031, 56.38), place(11.062, 61.75), place(2.530, 89.26))
  expect separation(merak, dubhe).is_near(5.37, 0.01)
  line = GreatCircle.through(merak, dubhe) else panic("the stars are apart")
  expect line.miss(polaris) < 2.0
  expect line.distance_to(polaris).is_near(34.1, 0.2)
}

test "a place gives back its coordinates" {
  expect right_ascension(place(18.6, -38.5)).is_near(18.6, 1e-9)
  expect declination(place(18.6, -38.5)).is_near(-38.5, 1e-9)
  expect coordinates(place(18.6, -38.5)) == "18h 36m, −38.5°"
  expect coordinates(place(23.999, 7.44)) == "0h 00m, +7.4°"
}

test "a great circle that sets out east leaves its parallel, and reaches the equator" {
  quarter_way = GreatCircle.leaving(place(0.0, 60.0), 90.0).at(90.0)
  expect separation(quarter_way, place(6.0, 0.0)) < 1e-9
}

test "going round a circle covers the distance that was asked for" (
  hours: u8,
  height: u8,
  angle: u16,
  distance: u8,
) {
  circle = GreatCircle.leaving(some_place(hours, height), F64(angle))
  degrees = F64(distance) * 0.7
  reached = circle.at(degrees)
  expect separation(circle.origin, reached).is_near(degrees, 1e-6)
  expect circle.distance_to(reached).is_near(degrees, 1e-6) and circle.miss(reached) < 1e-6
}

test "the circle through two places reaches the second" (a: (u8, u8), b: (u8, u8)) {
  (from, to) = (some_place(a.0, a.1), some_place(b.0, b.1))
  apart = separation(from, to)
  if GreatCircle.through(from, to) is some(circle) {
    expect separation(circle.at(apart), to) < 1e-6
  } else {
    expect apart < 1e-6 or apart > 180.0 - 1e-6
  }
}

test "an arc has the length and the middle that were asked for" {
  arc = GreatCircle.leaving(place(0.0, 0.0), 0.0).arc(30.0, 40.0)
  expect arc.length().is_near(10.0, 1e-9)
  expect separation(arc.middle(), place(0.0, 35.0)) < 1e-9
}

test "an arc leads away from a place only if it starts beyond it, and has a length" (angle: u16) {
  circle = GreatCircle.leaving(place(3.0, 20.0), F64(angle))
  leads_away = [(1.0, 5.0), (95.0, 110.0), (-5.0, -9.0), (9.0, 5.0), (-2.0, 2.0), (5.0, 5.0)].map(
    ((from, to)) => circle.arc(from, to).leads_away_from(circle.origin)
  )
  expect leads_away == [true, true, true, false, false, false]
}

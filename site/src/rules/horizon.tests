test "the pole stands still in the north, as high as the latitude" (hours: u8) {
  pole = Horizon(3.0, F64(hours) / 10.0).bearing(sphere.north_pole)
  expect pole.altitude.is_near(50.0, 1e-9) and cosine(pole.azimuth).is_near(1.0, 1e-9)
}

test "a star on the equator rises in the east, crosses the south and sets in the west" {
  star = sphere.place(6.0, 0.0)
  seen = [-5.984, 0.0, 5.984].map(hours => Horizon(6.0, hours).bearing(star))
  expect seen.map(bearing => bearing.azimuth.round()) == [90.0, 180.0, 270.0]
  expect seen.map(bearing => bearing.altitude.round().abs()) == [0.0, 40.0, 0.0]
}

test "a place that's sighted from the ground at any hour is the same place among the stars" (
  hours: u8,
  around: u8,
  height: i8,
) {
  source = sphere.place(F64(around) / 10.0, F64(height) * 0.7)
  horizon = Horizon(0.0, F64(hours) / 10.0)
  expect sphere.separation(horizon.direction(horizon.bearing(source)), source) < 1e-6
}

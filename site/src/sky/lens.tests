import ../rules/horizon { Bearing }
import ../rules/hours
import ../rules/night { Month, Night }
import ../rules/sphere { GreatCircle }

fn square() -> Lens { Lens.fitted(Horizon(5.0, 0.0), vec2(644.0, 644.0), 0.0) }

fn pixel(azimuth: F64, altitude: F64) -> (F64, F64) {
  point = square().point(square().horizon.direction(Bearing { azimuth, altitude }))
  (point.x.round(), point.y.round())
}

test "the zenith is in the middle, north is at the top, and east is on the left" {
  expect pixel(0.0, 90.0) == (322.0, 322.0)
  expect pixel(0.0, 0.0) == (322.0, 22.0) and pixel(90.0, 0.0) == (22.0, 322.0)
  expect pixel(180.0, 30.0) == (322.0, 495.0)  // The tangent of 30 degrees is 0.577.
}

test "a place is drawn at the point that it was read from" (x: u8, y: u8) {
  point = vec2(F64(x), F64(y)) * 4.0 - vec2(200.0, 200.0)
  expect (square().point(square().place(point)) - point).length() < 1e-6
}

test "a circle on the sky goes through the points of all its places" (
  azimuth: u16,
  height: u8,
  angle: u16,
) {
  bearing = Bearing { azimuth: F64(azimuth), altitude: F64(height % 131) - 40.0 }
  place = square().horizon.direction(bearing)
  (center, radius) = square().circle(place, 40.0)
  edge = square().point(GreatCircle.leaving(place, F64(angle)).at(40.0))
  expect (edge - center).length().is_near(radius, 1e-6)
}

fn is_on_canvas(point: Point, size: Point) -> Bool {
  0.0 < point.x < size.x and 0.0 < point.y < size.y
}

test "no meteor is left out of the picture on a wide screen, or out of the print" {
  size = each(vec2(1520.0, 990.0), vec2(1200.0, 800.0))
  night = each(Night(3, :quiet), Night(731, :storm))
  chart = Lens.fitted(night.month.horizon(hours.middle), size, 1.0)
  expect night.meteors.count(meteor => not is_on_canvas(chart.point(meteor.path.middle()), size))
    == 0
}

type Side = Int where 50 <= it <= 8192

// The lowest ring that a meteor's middle can be on encloses all the others.
test "the chart has room for every place where a meteor can fall, whatever its shape" (
  month: Month,
  width: Side,
  height: Side,
) {
  size = vec2(F64(width), F64(height))
  chart = Lens.fitted(month.horizon(hours.middle), size, 1.0)
  for hour in 0..=hours.hour_count {
    for azimuth in 0..360 by 5 {
      lowest = Bearing { azimuth: F64(azimuth), altitude: night.lowest_altitude }
      expect is_on_canvas(chart.point(month.horizon(F64(hour)).direction(lowest)), size)
    }
  }
}

import ./sphere { cosine, sine }

// The bearing and the height of each cloud's middle that's above the horizon.
fn middles_up(number: NightNumber, time: F64) -> List<Text> {
  horizon = Month.december.horizon(time)
  bearings = Clouds(number).over(horizon, time).map(cloud => horizon.bearing(cloud.origin))
  bearings
    .filter(it => it.altitude > 0.0)
    .sorted_by(it => it.azimuth)
    .map(it => { "{it.azimuth.to_fixed(1)}/{it.altitude.to_fixed(1)}" })
}

test "the wind of night 3 is from 141 degrees, and carries three clouds over in the first hour" {
  expect Clouds(3).wind == 141
  expect middles_up(3, 0.0) == ["107.3/25.7", "231.0/60.0", "354.7/25.7"]
  expect middles_up(3, 1.0) == ["99.1/41.6", "261.6/54.5", "351.4/8.6"]
}

// The rule in plain trigonometry, from the ground. It gives the cosine of the angle from a bearing
// to the nearest cloud's middle.
fn nearness(number: NightNumber, time: F64, look: Bearing) -> F64 {
  off_wind = look.azimuth - 47.0 * F64(number)
  upwind = cosine(look.altitude) * cosine(off_wind)
  left = -cosine(look.altitude) * sine(off_wind)
  [(0.0, 0.5), (60.0, -0.5), (120.0, 0.5), (180.0, -0.5), (240.0, 0.5), (300.0, -0.5)]
      .map(((ahead, side)) => {
        risen = 10.0 * F64(number) + 20.0 * time + ahead
        cosine(30.0) * (upwind * cosine(risen) + sine(look.altitude) * sine(risen)) + left * side
      })
      .max()
    else panic("there are six clouds")
}

test "cloud covers the same bearings as in a plain model, whichever stars are behind it" (
  number: NightNumber,
  month: Month,
  minute: u16,
) {
  time = F64(minute % 481) / 60.0
  for azimuth in 0..360 by 23 {
    for altitude in 10..=90 by 11 {
      look = Bearing { azimuth: F64(azimuth) + 0.3, altitude: F64(altitude) + 0.1 }
      expect Clouds(number).cover(month.horizon(time).direction(look), month, time)
        == (nearness(number, time, look) >= cosine(40.0))
    }
  }
}

test "a cloud heads the way that it drifts" (number: NightNumber) {
  horizon = Month.march.horizon(0.0)
  later = Clouds(number).over(horizon, 2.01)
  for index, cloud in Clouds(number).over(horizon, 2.0) {
    expect cloud.distance_to(later[index].origin) > 0.17 and cloud.miss(later[index].origin) < 0.001
  }
}

test "no two clouds overlap, which the forecast relies on" (number: NightNumber, minute: u16) {
  clouds = Clouds(number).over(Month.march.horizon(0.0), F64(minute % 481) / 60.0)
  for index, cloud in clouds {
    expect clouds[..index].all(other => separation(other.origin, cloud.origin) > 2.0 * cloud_radius)
  }
}

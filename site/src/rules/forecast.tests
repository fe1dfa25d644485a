import ./night { Month, NightNumber }
import ./sample_aims { gap_aims, starting_aim }
import ./sphere { GreatCircle }

fn share_of(number: NightNumber, hour: Hour, azimuth: Int, altitude: Int) -> Percent {
  aim = Aim.nearest_to(Bearing { azimuth: F64(azimuth), altitude: F64(altitude) })
  clear_share(Clouds(number), aim, hour)
}

test "the shares of night 3 are low where the camera starts, and about 70 in the gaps" {
  expect hours.all.map(hour => clear_share(Clouds(3), starting_aim, hour))
    == [29, 36, 21, 14, 11, 16, 29, 36]
  expect hours.all.map(hour => clear_share(Clouds(3), gap_aims[hour], hour))
    == [70, 70, 70, 69, 66, 70, 70, 70]
}

test "a ring that's in cloud all hour is 0% clear" {
  expect share_of(3, 0, 231, 60) == 0
  expect clear_share(Clouds(40), starting_aim, 4) == 0
  expect clear_share(Clouds(40), starting_aim, 5) == 0
}

test "a cloud that just touches the ring's edge covers all of it or none" {
  hair = each(0.0, 1e-14, 1e-9)
  expect overlap(20.0 + hair).is_near(1.0, 1e-5) and overlap(60.0 - hair).is_near(0.0, 1e-5)
}

// The percent of meteors that would be seen, if they fell evenly over the ring and through the
// hour.
fn seen_share(clouds: Clouds, aim: Aim, hour: Hour, month: Month) -> F64 {
  count = 2000
  var seen = 0
  for i in 0..count {
    time = F64(hour) + (F64(i) * 0.7548777).floor_mod(1.0)
    out = (1.0 - (1.0 - cosine(20.0)) * (F64(i) + 0.5) / F64(count)).acos().to_degrees()
    place = GreatCircle.leaving(aim.center(month, time), F64(i) * 137.50776).at(out)
    if not clouds.cover(place, month, time) { seen += 1 }
  }

  100.0 * F64(seen) / F64(count)
}

test "the forecast is of the very clouds that hide meteors" (
  number: NightNumber,
  month: Month,
  hour: Hour,
  azimuth: u16,
  altitude: u8,
) {
  set_time_limit(2m)
  aim = Aim { azimuth: F64(azimuth % 361), altitude: F64(30 + altitude % 61) }
  seen = seen_share(Clouds(number), aim, hour, month)
  expect F64(clear_share(Clouds(number), aim, hour)).is_near(seen, 1.5)
}

// The best aim, as a bearing from the wind's and a height, for each 10 degrees that the clouds have
// turned. After 120 degrees they look the same again.
const gaps = [
  (305, 55), (145, 35), (270, 65), (35, 35), (235, 55), (225, 50),
  (55, 55), (215, 35), (90, 65), (325, 35), (125, 55), (315, 50),
]

// The clouds come round again every 360 nights, as weather.stet claims, so this tries them all.
test "every hour of every night has an aim that's at least 65% clear" {
  set_time_limit(2m)
  for number in 1..=360 {
    for hour in hours.all {
      (bearing, altitude) = gaps[(number + 2 * hour) % 12]
      expect share_of(number, hour, 47 * number + bearing, altitude) >= 65
    }
  }
}

test "the best gaps are about as clear as the hints say" {
  number = each(1..=12)
  var best = 0
  for azimuth in 0..360 by 10 {
    for altitude in 30..=90 by 5 { best = max(best, share_of(number, 0, azimuth, altitude)) }
  }

  expect (best - best_gap).abs() <= 2
}

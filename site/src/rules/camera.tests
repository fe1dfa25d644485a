const south = Aim { azimuth: 180.0, altitude: 45.0 }
const east = Aim { azimuth: 90.0, altitude: 60.0 }

test "an aim is kept out of the trees" {
  expect Aim.nearest_to(Bearing { azimuth: -90.0, altitude: -40.0 })
    == Aim { azimuth: 270.0, altitude: 30.0 }
}

test "an aim is told by the nearest compass point" {
  expect south.words() == "south, 45° up"
  expect Aim { azimuth: 350.0, altitude: 30.4 }.words() == "north, 30° up"
  expect Aim { azimuth: 120.0, altitude: 70.0 }.words() == "south-east, 70° up"
  expect Aim { azimuth: 120.0, altitude: 88.0 }.words() == "overhead"
}

test "aimed overhead, the camera catches just the meteors above 70 degrees, in the hours that it ran" {
  night = Night(3, :busy)
  high = night.meteors.filter(meteor => {
    meteor.time < 5.0 and night.month.horizon(meteor.time).altitude(meteor.path.middle()) >= 70.0
  })

  expect high.size > 20
  expect catches(night, List.filled(5, Aim { azimuth: 0.0, altitude: 90.0 })) == high
}

test "each hour goes by its own aim, and leaves the earlier catches as they were" {
  night = Night(3, :busy)
  (first, both) = (catches(night, [south]), catches(night, [south, east]))
  expect catches(night, []).is_empty() and not first.is_empty()
  expect both == first + catches(night, [east, east]).filter(meteor => meteor.hour == 1)
}

test "at any hour, a shower's streak leads back to its source, give or take the camera's error" {
  night = Night(each(1..6), :storm)
  for meteor in night.meteors {
    streak = measure(meteor)
    widest_swing = streak.length / 2.0 * 3.25.to_radians()
    expect separation(streak.path().start, meteor.path.start) <= widest_swing
    expect (F64(streak.speed) - meteor.speed).abs() <= 4.25
    :shower(index) = meteor.origin else continue
    expect leads_back_to(streak.track, night.showers[index].source, 3.26)
  }
}

test "a track doesn't lead back to a place that's ahead of the streak, or off to one side" {
  northward = GreatCircle.leaving(sphere.place(0.0, 0.0), 0.0)
  expect leads_back_to(northward, sphere.place(0.2, 40.0), 3.0)
  expect not leads_back_to(northward, sphere.place(0.4, 40.0), 3.0)
  expect not leads_back_to(northward, sphere.place(0.0, -40.0), 3.0)
  expect not leads_back_to(northward, sphere.place(12.0, 60.0), 3.0)
}

test "leading back agrees with the angles along a track and aside from it" (
  angle: u16,
  along: u16,
  aside: i8,
  within: u8,
) {
  track = GreatCircle.leaving(sphere.place(4.0, 25.0), F64(angle))
  (distance, miss, limit) =
    (F64(along % 360) + 0.5, F64(aside) / 10.0, F64(within % 100) / 10.0 + 0.05)
  place = GreatCircle { origin: track.at(distance), heading: track.pole() }.at(miss)
  expect leads_back_to(track, place, limit) == (distance <= 105.0 and miss.abs() <= limit)
}

test "a roving camera catches the most of a shower in its busiest hour, nine times in ten" {
  set_time_limit(2m)
  aims = List.filled_by(8, hour => Aim { azimuth: F64(hour * 135 % 360), altitude: 65.0 })
  var plain = 0
  for number in 1..=20 {
    night = Night(number, :storm)
    caught = catches(night, aims)
    for index, shower in night.showers {
      own = caught.filter(meteor => meteor.origin == :shower(index))
      counts = hours.all.map(hour => own.count(meteor => meteor.hour == hour))
      if counts.count(count => count >= counts[shower.busiest]) == 1 { plain += 1 }
    }
  }

  expect plain >= 90
}

test "a number always gives the same night, and another gives another" {
  expect Night(7, :busy) == Night(7, :busy)
  expect Night(7, :busy).showers != Night(14, :busy).showers
}

test "the showers and the strays add up to the whole night" {
  number = each(1..8)
  difficulty = each(Difficulty.all)
  night = Night(number, difficulty)
  expect night.showers.size == difficulty.shower_count
  expect night.hourly_counts(:stray) == List.filled(8, difficulty.strays_an_hour)
  var total = night.hourly_counts(:stray).sum()
  for index in 0..night.showers.size { total += night.hourly_counts(:shower(index)).sum() }
  expect total == night.meteors.size
}

test "from dusk to dawn, a shower's meteors fly away from its source" {
  number = each(1..8)
  night = Night(number, :storm)
  for meteor in night.meteors {
    :shower(index) = meteor.origin else continue
    shower = night.showers[index]
    (near, far) =
      (separation(shower.source, meteor.path.start), separation(shower.source, meteor.path.end))
    expect (far - near).is_near(meteor.path.length(), 1e-6) and meteor.path.length() >= 1.5
    expect meteor.speed == shower.speed
  }
}

test "meteors fall in order, within their hours and above the horizon" {
  number = each(1..8)
  night = Night(number, :busy)
  expect night.meteors.map(meteor => meteor.time)
    == night.meteors.map(meteor => meteor.time).sorted()
  for meteor in night.meteors {
    horizon = night.month.horizon(meteor.time)
    expect meteor.time.floor() == F64(meteor.hour)
    expect min(horizon.altitude(meteor.path.start), horizon.altitude(meteor.path.end)) > 0.0
  }
}

test "a shower's busiest hour has at least twice the meteors of any other" {
  number = each(1..60)
  night = Night(number, :storm)
  for index, shower in night.showers {
    counts = night.hourly_counts(:shower(index))
    expect hours.all.all(
      hour => hour == shower.busiest or 2 * counts[hour] <= counts[shower.busiest]
    )
  }
}

test "sources are up all night, and well apart" {
  number = each(1..300)
  var rng = random.new(number)
  month = Month.all[number % 7]
  showers = choose_showers(edit rng, month, 5)
  for index, shower in showers {
    for time in 0..=8 {
      expect month.horizon(F64(time)).altitude(shower.source) > 0.0
    }

    expect showers[..index].all(other => separation(other.source, shower.source) > 15.0)
  }
}

// slow/every_night.stet tries every night.
test "a night's sources are at least 12 degrees apart" (number: NightNumber, sky: Difficulty) {
  showers = Night(number, sky).showers
  for index, shower in showers {
    expect showers[..index].all(other => separation(other.source, shower.source) >= 12.0)
  }
}

test "a path is from 2 to 20 degrees long" {
  circle = GreatCircle.leaving(sphere.place(3.0, 20.0), 70.0)
  expect [0.0, 1.9, 2.0, 19.9, 20.1].map(length => Path.of(circle.arc(0.0, length)) is not none)
    == [false, false, true, true, false]
}

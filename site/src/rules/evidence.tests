import ./night { Difficulty, NightNumber }
import ./notebook { Group, Notebook }
import ./sample_aims { gap_aims, still_aims }
import ./summary { summarize }

test "the evidence has each caught streak, and the flashes of just the exposed hours" (
  number: NightNumber,
  difficulty: Difficulty,
  exposed: u8,
) {
  night = Night(number, difficulty)
  aims = List.filled(exposed % 9, Aim { azimuth: 200.0, altitude: 60.0 })
  evidence = Evidence(night, aims, none)
  fallen = night.meteors.filter(meteor => meteor.time < F64(aims.size))
  expect evidence.streaks == camera.catches(night, aims).map(camera.measure)
  expect evidence.falls.map(it => (it.hour, it.time)) == fallen.map(it => (it.hour, it.time))
  expect evidence.flashes.map(it => (it.time, it.path, it.speed, it.brightness))
    == fallen.map(it => (it.time, it.path, it.speed, it.brightness))
}

test "there's no truth to be had until the night is developed" {
  night = Night(12, :busy)
  var game = Game(12, :busy, weather: each(:clear, :cloudy))
  for _ in 0..8 {
    game.develop()
    game.expose(Aim { azimuth: 0.0, altitude: 90.0 })
    expect Truth.of(night, game) is none
  }

  game.develop()
  expect Truth.of(night, game)?.outcomes.size == 4
}

test "cloud takes away the hidden meteors' streaks and flashes, and changes nothing else" (
  number: NightNumber,
  difficulty: Difficulty,
  azimuths: List<u16>,
) {
  (night, clouds) = (Night(number, difficulty), Clouds(number))
  aims = azimuths[..min(azimuths.size, 8)].map(it => Aim { azimuth: F64(it % 360), altitude: 50.0 })
  (clear, cloudy) = (Evidence(night, aims, none), Evidence(night, aims, clouds))
  seen = clear.flashes.filter(it => not clouds.cover(it.path.middle(), night.month, it.time))
  expect cloudy.flashes == seen and cloudy.falls == clear.falls
  expect cloudy.streaks == clear.streaks.filter(streak => seen.any(it => it.time == streak.time))
}

fn truth_after(take game: Game, aims: [Aim]) -> Truth {
  for aim in aims { game.expose(aim) }
  game.develop()
  Truth.of(Night(game.number, game.difficulty), game) else panic("the night is developed")
}

fn hourly(meteors: [Meteor]) -> List<Size> {
  hours.all.map(hour => meteors.count(meteor => meteor.hour == hour))
}

test "under cloud, a camera that's never moved catches little" {
  quiet = truth_after(Game(3, :quiet, weather: :cloudy), still_aims(8))
  expect hourly(quiet.caught) == [1, 3, 1, 0, 1, 2, 0, 1] and quiet.hidden == 48
  expect Evidence(quiet.night, still_aims(1), Clouds(3)).flashes.size == 26
  storm = truth_after(Game(40, :storm, weather: :cloudy), still_aims(8))
  expect hourly(storm.caught) == [2, 9, 6, 1, 0, 0, 3, 10] and storm.hidden == 77
}

test "a camera that follows the gaps catches enough to fit each shower firmly" {
  truth = truth_after(Game(3, :quiet, weather: :cloudy), gap_aims)
  expect hourly(truth.caught) == [8, 6, 5, 7, 9, 5, 3, 2] and truth.hidden == 12
  expect truth.outcomes.map(outcome => outcome.caught) == [13, 6, 14]
  var book = Notebook()
  for streak, meteor in truth.caught {
    if meteor.origin is :shower(index) { book.put([streak], Group.all[index]) }
  }

  streaks = Evidence(truth.night, gap_aims, Clouds(3)).streaks
  expect Group.all[..3].all(group => summarize(group, book, streaks).fit.verdict == :firm)
}

// The meteor that a clear night 3 catches at this speed and time, and whether a cloudy one does.
fn meteor_at(name: Str) -> (Meteor, Bool) {
  clear = truth_after(Game(3, :quiet), gap_aims)
  expect clear.caught.size == 57 and clear.hidden == 0
  [meteor] = clear.caught.filter(
    it => "{camera.measure(it).speed} at {hours.clock(it.time)}" == name
  ) else panic("there should be one such meteor")
  (meteor, Evidence(clear.night, gap_aims, Clouds(3)).streaks.has(camera.measure(meteor)))
}

test "a meteor is hidden by the clouds of the moment that it falls" {
  (name, is_caught, was_cloudy) = each(("43 at 22:51", false, false), ("45 at 22:58", true, true))
  (meteor, has_streak) = meteor_at(name)
  bearing = Month.december.horizon(meteor.time).bearing(meteor.path.middle())
  expect has_streak == is_caught
  expect Clouds(3).cover(Month.december.horizon(0.0).direction(bearing), :december, 0.0)
    == was_cloudy
}

test "a meteor is hidden or seen whole by its middle, wherever it ends" {
  (name, is_caught, ends_in_cloud) =
    each(("43 at 22:27", true, true), ("43 at 22:21", false, false))
  (meteor, has_streak) = meteor_at(name)
  expect has_streak == is_caught
  expect Clouds(3).cover(meteor.path.end, :december, meteor.time) == ends_in_cloud
}

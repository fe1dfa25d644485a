import ./camera { Aim }
import ./hours { Hour }
import ./night { Difficulty, Night, NightNumber }
import ./sphere { GreatCircle }

pub const source = sphere.place(7.5, 33.0)

pub fn streak_at(angle: F64, hour: Hour, speed: Int, twist: F64 = 0.0) -> Streak {
  seen = GreatCircle.leaving(source, angle).at(40.0)
  track = GreatCircle.through(seen, source) else panic("they're apart")
  Streak { hour, time: F64(hour), track: track.twisted(twist), length: 5.0, speed, brightness: 0.5 }
}

// The summary of a group that holds all of these streaks.
pub fn summary_of(streaks: [Streak]) -> Summary {
  var book = Notebook()
  book.put(List.filled_by(streaks.size, at => at), :a)
  summarize(:a, book, streaks)
}

test "a summary counts only its own group, and finds the streaks that don't belong" {
  streaks = [
    streak_at(0.0, 0, 40),
    streak_at(45.0, 2, 41),
    streak_at(90.0, 2, 70),
    streak_at(135.0, 2, 42),
    streak_at(180.0, 2, 48),
    streak_at(225.0, 3, 43, twist: 14.0),
    streak_at(270.0, 7, 37),
    streak_at(315.0, 7, 44),
  ]
  var book = Notebook()
  book.put([0, 1, 3, 4, 5, 6, 7], :b)
  summary = summarize(:b, book, streaks)
  expect summary.speed == 42 and summary.hourly == [1, 0, 3, 1, 0, 0, 0, 2]
  expect summary.misfits == [4, 5]
  expect summarize(:a, book, streaks).speed is none
}

test "any one wrong streak that spoils a shower's firm fit is its only misfit" (
  number: NightNumber,
  difficulty: Difficulty,
  turn: u8,
  position: u8,
) {
  night = Night(number, difficulty)
  aims = List.filled_by(8, hour => Aim { azimuth: F64((150 + hour * turn) % 360), altitude: 55.0 })

  // With one speed for all, a streak can only be a misfit for its direction.
  caught = camera.catches(night, aims)
    .map(meteor => (meteor.origin, Streak { ..camera.measure(meteor), speed: 40 }))
  for index in 0..night.showers.size {
    good = caught.filter(((origin, _)) => origin == :shower(index)).map(((_, streak)) => streak)
    firm = summary_of(good).firm_source() else continue
    at = position % (good.size + 1)
    for (_, wrong) in caught {
      if camera.leads_back_to(wrong.track, firm, 5.0) { continue }
      mixed = good[..at] + [wrong] + good[at..]
      summary = summary_of(mixed)
      if summary.fit.verdict == :firm { continue }
      expect summary.fit.verdict == :scattered and summary.misfits.size == 1

      // Another track may take the blame only if it has at least as good a claim to be the odd one.
      blamed = summary.misfits[0]
      place = summary_of(mixed[..blamed] + mixed[blamed + 1..]).firm_source()
      expect place is some(rest) and mixed[blamed].track.miss(rest) >= wrong.track.miss(firm)
    }
  }
}

test "an odd track leaves a group with the speed that it had, and is its only new misfit" (
  speeds: [u8; 8],
  odd_speed: u8,
  position: u8,
  is_even: Bool,
) {
  good = List.filled_by(
    if is_even { 8 } else { 7 },
    i => streak_at(F64(i) * 45.0, 0, 34 + speeds[i] % 16),
  )
  at = position % (good.size + 1)
  odd = streak_at(20.0, 0, 10 + odd_speed % 66, twist: 40.0)
  (before, after) = (summary_of(good), summary_of(good[..at] + [odd] + good[at..]))
  expect after.fit.has_odd_track and after.speed == before.speed
  moved = before.misfits.map(misfit => if misfit < at { misfit } else { misfit + 1 })
  expect after.misfits == (moved + [at]).sorted()
}

test "whatever is in a group, Drop leaves some of it, and takes half only for their speeds" (
  drawn: List<(u8, u8, u8)>,
) {
  streaks = drawn.map(((angle, twist, speed)) => {
    streak_at(F64(angle) * 37.0, 0, 34 + speed % 16, twist: F64(twist % 4) * 50.0)
  })

  summary = summary_of(streaks)
  speed = summary.speed else return
  expect summary.misfits.size < streaks.size
  if summary.odd is none and 2 * summary.misfits.size >= streaks.size {
    expect summary.misfits.all(at => (streaks[at].speed - speed).abs() > 5)
  }
}

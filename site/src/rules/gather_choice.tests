import ./fit { Estimate, Fit }
import ./hours { Hour }
import ./night { Difficulty, Night, NightNumber }
import ./notebook { Notebook }
import ./sample_aims { still_aims }
import ./sphere { GreatCircle }
import ./summary { source, streak_at, summarize, summary_of }

fn click_at(place: Direction) -> Click { Click { place, band: notebook.all_speeds } }

test "tracks go to the firm group that's there, or else to one that's free" {
  streaks = [0.0, 45.0, 90.0, 135.0, 280.0].map(angle => streak_at(angle, 0, 40))
  var book = Notebook()
  book.put([0, 1, 2, 3], :a)
  book.put([4], :b)
  summaries = Group.all[..3].map(group => summarize(group, book, streaks))
  (near, far) = (sphere.place(7.5, 42.0), sphere.place(7.5, 44.0))
  expect group_for(click_at(near), streaks, summaries, :b) == :a
  expect group_for(click_at(streaks[4].track.at(20.0)), streaks, summaries, :b) == :b
  expect group_for(click_at(far), streaks, summaries, :b) == :c
  expect group_for(click_at(far), streaks, summaries, :a) == :c
  expect group_for(click_at(far), streaks, summaries[..2], :a) is none
}

test "a group of nearly parallel tracks takes only what crosses their line" {
  streaks = [0.0, 4.0, 8.0].map(angle => streak_at(angle, 0, 40))
  var book = Notebook()
  book.put([0, 1, 2], :a)
  summaries = Group.all[..3].map(group => summarize(group, book, streaks))
  expect group_for(click_at(sphere.place(7.5, 13.0)), streaks, summaries, :a) == :a
  expect group_for(click_at(sphere.place(9.0, 33.0)), streaks, summaries, :a) == :b
}

test "a group with one odd track still leads to its source, but one with two leads nowhere" {
  good = List.filled_by(8, i => streak_at(F64(i) * 45.0, 0, 40))
  streaks = good + [streak_at(20.0, 0, 40, twist: 180.0), streak_at(110.0, 0, 40, twist: 180.0)]
  (near, far) = (sphere.place(7.5, 42.0), sphere.place(7.5, 44.0))
  var book = Notebook()
  book.put([0, 1, 2, 3, 4, 5, 6, 7, 8], :a)
  with_one = Group.all[..3].map(group => summarize(group, book, streaks))
  expect group_for(click_at(near), streaks, with_one, :a) == :a
    and group_for(click_at(far), streaks, with_one, :a) == :b
  book.put([9], :a)
  with_two = Group.all[..3].map(group => summarize(group, book, streaks))
  expect with_two[0].fit.verdict == :scattered
    and group_for(click_at(far), streaks, with_two, :a) == :a
}

test "the group in hand keeps the tracks if just half of its streaks agree, by speed and by track" {
  // These meet nowhere, so their fit rules nothing out.
  streaks = [
    streak_at(0.0, 0, 40),
    streak_at(90.0, 0, 44),
    streak_at(180.0, 0, 42, twist: 180.0),
    streak_at(270.0, 0, 42, twist: 180.0),
  ]
  summaries = [summary_of(streaks), summarize(:b, Notebook(), streaks)]
  expect summaries[0].fit.verdict == :scattered and not summaries[0].fit.has_odd_track
  (low, high, declination, expected) = each(
    (40, 44, 33.0, Group.a),
    (41, 44, 33.0, Group.b),
    (40, 43, 33.0, Group.b),
    (40, 44, 23.2, Group.a),
    (40, 44, 22.8, Group.b),
  )
  click = Click { place: sphere.place(7.5, declination), band: Band { low, high } }
  expect group_for(click, streaks, summaries, :a) == expected
  expect group_for(click, streaks, summaries, :b) == :b
}

test "a firm fit that's there gets the tracks, whatever speeds are shown" {
  streaks = [0.0, 45.0, 90.0, 135.0].map(angle => streak_at(angle, 0, 40))
  click = Click { place: source, band: Band { low: 45, high: 50 } }
  expect group_for(click, streaks, [summary_of(streaks)], :a) == :a
}

test "a shower's group, however few its tracks, never gets a far shower of another speed" (
  number: NightNumber,
  difficulty: Difficulty,
  last_hour: Hour,
  has_empty_group: Bool,
) {
  night = Night(number, difficulty)
  caught = camera.catches(night, still_aims(last_hour + 1))
  streaks = caught.map(camera.measure)
  for index, own in night.showers {
    var book = Notebook()
    for at, meteor in caught {
      if meteor.origin == :shower(index) { book.put([at], :a) }
    }

    in_play = Group.all[..if has_empty_group { 2 } else { 1 }]
    summaries = in_play.map(group => summarize(group, book, streaks))
    for other in night.showers {
      if (other.speed - own.speed).abs() < 9.0 or separation(other.source, own.source) < 20.0 {
        continue
      }

      speed = other.speed.round().to_int_clamped()
      click = Click { place: other.source, band: Band { low: speed - 4, high: speed + 4 } }
      free = summaries.first_where(summary => summary.members.is_empty())?.group
      expect group_for(click, streaks, summaries, :a) == free
    }
  }
}

test "of any firm fits round a click, the nearest gets the tracks, or in a tie the earlier letter" (
  steps: [u8; 5],
  active: Group,
) {
  firm = summary_of([0.0, 45.0, 90.0, 135.0].map(angle => streak_at(angle, 0, 40)))
  estimate = firm.fit.estimate else panic("the fit is firm")

  // Fits that are equally far are in the same place, so that their tie is exact.
  distances = steps.map(step => 1 + step % 5 * 3)
  summaries = Group.all.map(group => {
    distance = F64(distances[Int(group)])
    moved = Estimate {
      ..estimate,
      source: GreatCircle.leaving(source, 50.0 * distance).at(0.98 * distance),
    }

    Summary { ..firm, group, members: [], fit: Fit { verdict: :firm, estimate: moved } }
  })

  least = distances.min() else panic("there are five")
  expected = if least <= 10 {
    Group.all.first_where(group => distances[Int(group)] == least)
  } else {
    active
  }

  expect group_for(click_at(source), [], summaries, active) == expected
}

import ./camera { Aim }
import ./night { Night }
import ./sample_aims { roving_aims }
import ./sphere { separation }

const source = sphere.place(3.2, 58.0)

// The exact track of a meteor that's seen 40 degrees out from a place, at this compass angle.
fn track_from(place: Direction, angle: F64) -> GreatCircle {
  GreatCircle.through(GreatCircle.leaving(place, angle).at(40.0), place) else panic("they're apart")
}

fn fit_at(angles: [F64]) -> Fit { fit(angles.map(angle => track_from(source, angle))) }
fn estimate_at(angles: [F64]) -> Estimate { fit_at(angles).estimate else panic("there's no fit") }

test "exact tracks give back their source, wherever it is" (hours: u8, height: i8, first: u8) {
  place = sphere.place(F64(hours) / 10.0, (F64(height) * 0.75).clamp(-90.0, 90.0))
  found = fit([0.0, 50.0, 100.0, 320.0].map(angle => track_from(place, F64(first) + angle)))
  estimate = found.estimate else panic("there's no fit")
  expect found.verdict == :firm and separation(estimate.source, place) < 1e-6
}

test "one track has no fit, and two that cross aren't yet firm" {
  expect fit_at([]) == Fit { verdict: :too_few, estimate: none }
  expect fit_at([10.0]) == Fit { verdict: :too_few, estimate: none }
  expect fit_at([10.0, 100.0]).verdict == :too_few
  expect separation(estimate_at([10.0, 100.0]).source, source) < 1e-6
}

test "tracks are nearly parallel when they cross at under 20 degrees, even from opposite sides" {
  north = track_from(source, 0.0)
  answers = [19.9, 20.1, 90.0, 159.9, 160.1, 180.0].map(
    angle => are_nearly_parallel(north, track_from(source, angle))
  )
  expect answers == [true, false, false, false, true, true]
}

test "a narrow fan gets the warning, and its doubt lies along the tracks" {
  fan = [80.0, 85.0, 90.0, 95.0, 100.0, 270.0]
  expect fit_at(fan + [78.0, 102.0]).verdict == :parallel
  doubt = estimate_at(fan).doubt
  expect doubt.long_radius > 10.0 and doubt.short_radius < 1.5
  expect are_nearly_parallel(doubt.axis, track_from(source, 90.0))
  expect separation(doubt.edge(0.0), source).is_near(doubt.long_radius, 1e-6)
  expect separation(doubt.edge(90.0), source).is_near(doubt.short_radius, 1e-6)
}

test "the same track twice gets the warning, and no estimate" {
  expect fit_at([30.0, 30.0]) == Fit { verdict: :parallel, estimate: none }
}

test "one crossing track doesn't lift the warning, but a second does" {
  fan = [85.0, 88.0, 90.0, 92.0, 95.0]
  expect fit_at(fan + [0.0]).verdict == :parallel
  expect fit_at(fan + [0.0, 170.0]).verdict == :firm
}

type Fan = List<u8> where 2 <= it.size <= 20

test "no one track lifts the warning from a fan, whether or not it leads to their source" (
  fan: Fan,
  angle: u16,
  east: i8,
) {
  crosser = track_from(GreatCircle.leaving(source, 90.0).at(F64(east)), F64(angle))
  tracks = fan.map(step => track_from(source, F64(step % 20)))
  expect fit(tracks + [crosser]).verdict == :parallel
}

test "good tracks that cross at over 20 degrees get the warning while their doubt is long and thin" {
  verdicts = [25.0, 35.0, 43.0, 44.0].map(angle => fit_at([0.0, angle]).verdict)
  expect verdicts == [:parallel, :parallel, :parallel, :too_few]
  expect fit_at([0.0, 12.0, 25.0, 35.0]).verdict == :parallel

  // More tracks at the same angle shorten the doubt, to 4.05 degrees for eight and 3.6 for ten.
  expect [8, 10].map(count => fit_at(List.filled_by(count, i => F64(i % 2) * 35.0)).verdict)
    == [:parallel, :firm]
}

test "the doubt of two pairs at right angles is that of the one track that would be left" {
  doubt = estimate_at([0.0, 180.0, 90.0, 270.0]).doubt
  expect doubt.long_radius.is_near(2.45 * 1.3, 1e-6)
  expect doubt.short_radius.is_near(2.45 * 1.3 / 2.0.sqrt(), 1e-6)
}

test "a track that misses the source, or flies toward it, spoils the fit" {
  good = [0.0, 40.0, 80.0, 120.0, 200.0, 240.0, 280.0].map(angle => track_from(source, angle))
  wide = track_from(source, 160.0).twisted(15.0)
  backward = track_from(source, 160.0).twisted(180.0)
  expect fit(good).verdict == :firm
  expect fit(good + [wide]).verdict == :scattered and fit(good + [backward]).verdict == :scattered
}

// A track that runs north and south, this far east of the source.
fn track_beside(east: F64) -> GreatCircle {
  track_from(GreatCircle.leaving(source, 90.0).at(east), 0.0)
}

test "a track is odd once it misses the others' source by 5 degrees, and their fit is shown" {
  angles = [0.0, 180.0, 90.0, 270.0]
  good = angles.map(angle => track_from(source, angle))
  expect not fit(good + [track_beside(4.9)]).has_odd_track
  expect fit(good + [track_beside(5.1)])
    == Fit { verdict: :scattered, estimate: estimate_at(angles), has_odd_track: true }
}

test "of two tracks that could each be the odd one, it's the one that misses by more" {
  good = List.filled_by(12, i => track_from(source, F64(i) * 30.0))
  (nearer, farther) = (track_beside(-4.9), track_beside(5.2))
  for (kept, dropped) in [(nearer, farther), (farther, nearer)] {
    rest = fit(good + [kept])
    expect rest.verdict == :firm
      and rest.estimate is some(estimate)
      and not estimate.explains(dropped)
  }

  expected = fit(good + [nearer]).estimate
  expect fit(good + [nearer, farther]).estimate == expected
  expect fit(good + [farther, nearer]).estimate == expected
}

test "any tracks at all can be fitted" (tracks: List<(u8, i8, u16)>) {
  found = fit(tracks.map(((hours, height, angle)) => {
    GreatCircle.leaving(sphere.place(F64(hours), F64(height) * 0.7), F64(angle))
  }))

  if found.estimate is some(estimate) {
    expect 0.0 < estimate.doubt.short_radius <= estimate.doubt.long_radius <= 45.0
  }
}

// Fits each shower from the streaks that really are its own.
fn true_fits(night: Night, aims: [Aim]) -> List<(Fit, Direction)> {
  caught = camera.catches(night, aims)
  List.filled_by(night.showers.size, index => {
    members = caught.filter(meteor => meteor.origin == :shower(index))
    (fit(members.map(meteor => camera.measure(meteor).track)), night.showers[index].source)
  })
}

test "on real nights, a firm fit is as near the truth as it says, and moving the camera earns it" {
  roving = roving_aims(8)
  fixed = List.filled(8, Aim { azimuth: 0.0, altitude: 50.0 })
  var firm_roving = 0, firm_fixed = 0
  for number in 1..=30 {
    night = Night(number, :quiet)
    (moved, stayed) = (true_fits(night, roving), true_fits(night, fixed))
    firm_roving += moved.count(((found, _)) => found.verdict == :firm)
    firm_fixed += stayed.count(((found, _)) => found.verdict == :firm)
    for (found, truth) in moved + stayed {
      if found.verdict == :firm and found.estimate is some(estimate) {
        expect separation(estimate.source, truth) <= firm_radius
      }
    }
  }

  expect firm_roving >= 70 and firm_fixed < firm_roving
}

// This also shows that the conditions of `good_tracks_are_firm` can be met.
test "two pairs that cross at 70 degrees are firm, with any other good tracks" (
  first: u16,
  second: u16,
  others: List<u16>,
) {
  angles = [F64(first), F64(first) + 70.0, F64(second), F64(second) + 70.0]
  tracks = (angles + others.map(angle => F64(angle))).map(angle => track_from(source, angle))
  place = best_source(tracks) else panic("there's no fit")
  expect tracks.all(track => leads_back_to(track, place, 1.25))
  expect fit(tracks).verdict == :firm
}

test "tracks that scatter by more than the camera's error have a wider doubt" {
  // These pass 2 degrees from the source, as the sides of a square, so it's still their best place.
  tracks = [0.0, 90.0, 180.0, 270.0].map(angle => {
    passing = GreatCircle.leaving(source, angle)
    side = GreatCircle { origin: passing.at(2.0), heading: passing.pole() }
    GreatCircle { origin: side.at(-40.0), heading: side.at(50.0) }
  })

  found = fit(tracks)
  estimate = found.estimate else panic("there's no fit")
  expect separation(estimate.source, source) < 1e-6
  expect estimate.doubt.long_radius.is_near(2.45 * 2.0, 0.01) and found.verdict == :too_few
}

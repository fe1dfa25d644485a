// The fitting tool. It's given tracks among the stars and no times, so the sky's turning can't
// move its answer.
import ./camera { leads_back_to }
import ./crossing { Ellipse, cross_steeply, is_bundle }
import ./sphere { Direction, GreatCircle }

part proofs/fit

// Tracks that cross at less than 20 degrees are nearly parallel. This is that angle's cosine.
const parallel_cosine = 0.9397

// A firm fit is good to this many degrees, and none of its tracks misses by more than
// `widest_miss`.
pub const firm_radius = 4.0
pub const widest_miss = 5.0

pub type Verdict = too_few | parallel | scattered | firm

pub data Estimate { source: Direction, doubt: Ellipse }

// With `has_odd_track`, one track alone spoils the fit, and the estimate is the others' firm one.
pub data Fit { verdict: Verdict, estimate: Estimate?, has_odd_track: Bool = false }

// Two great circles cross at the angle that's between their poles.
fn are_nearly_parallel(a: GreatCircle, b: GreatCircle) -> Bool {
  a.pole().dot(b.pole()).abs() > parallel_cosine
}

// Tracks that cross at under 19.98 degrees are nearly parallel, and those that cross at over 20.02
// aren't. Here they cross at `place`, and each goes on from there toward its `way`.
pub proof fn parallel_is_as_it_says(
  a: GreatCircle,
  b: GreatCircle,
  place: Direction,
  a_way: Direction,
  b_way: Direction,
) {
  require goes_through(a, place, a_way) and goes_through(b, place, b_way)
  claim if are_nearly_parallel(a, b) returns true { a_way.dot(b_way).abs() >= 0.9396 }
  claim if are_nearly_parallel(a, b) returns false { a_way.dot(b_way).abs() <= 0.9398 }

  if a.pole() returns a_pole and b.pole() returns b_pole {
    sphere.unit_dot_is_small(a_pole, b_pole)
    sphere.unit_dot_is_small(a_way, b_way)
    sphere.poles_give_the_angle(a_pole, b_pole, place, a_way, b_way)
  }
}

// Both places are on the track, and are a quarter of the way round it from each other.
spec fn goes_through(track: GreatCircle, place: Direction, way: Direction) -> Bool {
  max(track.offset(place), track.offset(way)) <= 1e-8
    and place.dot(way).abs() <= 1e-8
    and Direction.of(place.cross(way)) is not none
}

pub fn fit(tracks: [GreatCircle]) -> Fit {
  // Tracks that are all nearly parallel get the warning, however many there are.
  claim if tracks.size >= 2 and every a in tracks {
    every b in tracks { are_nearly_parallel(a, b) }
  } {
    result.verdict == :parallel
  }

  // Nobody is told to trust a source that's in doubt, or that one of the tracks doesn't lead to.
  claim if result.verdict == :firm {
    tracks.size >= 3
      and result.estimate is some(estimate)
      and estimate.doubt.long_radius <= firm_radius
      and every track in tracks { leads_back_to(track, estimate.source, widest_miss) }
  }

  // Unless one track is odd, the estimate that's shown decides the verdict, each way.
  claim if not result.has_odd_track and result.estimate is some(estimate) {
    (result.verdict == :parallel) == deserves_warning(tracks, estimate.doubt)
      and (result.verdict == :firm) == deserves_trust(tracks, estimate)
  }

  // An odd track is never alone, and is the only one that misses the place that's shown.
  claim if result.has_odd_track {
    tracks.size >= 2 and result.estimate is some(estimate) and any odd in 0..tracks.size {
      every at in 0..tracks.size { estimate.explains(tracks[at]) == (at != odd) }
    }
  }

  together = fit_together(tracks)
  if together.verdict == :firm { return together }

  // One wrong track drags the place toward itself and swells the doubt, so that good tracks seem to
  // miss, or to be parallel. It only shows against the fit of the others.
  odd = oddest_track(tracks) else return together
  Fit { verdict: :scattered, estimate: odd.others, has_odd_track: true }
}

// Every two tracks are nearly parallel, or else the doubt is long and thin.
spec fn deserves_warning(tracks: [GreatCircle], doubt: Ellipse) -> Bool {
  (every a in tracks {
    every b in tracks { are_nearly_parallel(a, b) }
  }) or (doubt.long_radius > 4.0 and doubt.long_radius > 2.5 * doubt.short_radius)
}

spec fn deserves_trust(tracks: [GreatCircle], estimate: Estimate) -> Bool {
  tracks.size >= 3
    and estimate.doubt.long_radius <= 4.0
    and not deserves_warning(tracks, estimate.doubt)
    and every track in tracks { leads_back_to(track, estimate.source, 5.0) }
}

// A track that doesn't lead back to the others' firm fit, and how far it passes from there.
data OddTrack { others: Estimate, miss: F64 }

// If several tracks could be the odd one, it's the one that misses by most.
fn oddest_track(tracks: [GreatCircle]) -> OddTrack? {
  claim if result is none {
    every at in 0..tracks.size {
      odd_track(tracks, at) returns _ and odd_track(tracks, at) is none
    }
  }

  claim if result is some(oddest) {
    any at in 0..tracks.size {
      odd_track(tracks, at) returns _ and identical(odd_track(tracks, at), some(oddest))
    }
  }

  var oddest: OddTrack? = none
  for at in 0..tracks.size {
    odd = odd_track(tracks, at) else continue
    if oddest is some(known) and known.miss >= odd.miss { continue }
    oddest = odd
  }

  oddest
}

// Returns none unless this track is wrong.
fn odd_track(tracks: [GreatCircle], at: Int) -> OddTrack? {
  require 0 <= at < tracks.size
  claim if fit_together(without(tracks, at)) returns rest {
    (result is not none) == is_wrong(tracks[at], rest)
  }

  claim if result is some(odd) {
    every other in 0..tracks.size { odd.others.explains(tracks[other]) == (other != at) }
  }

  others = without(tracks, at)

  // A doubt is slow to work out, so the place alone is tried first.
  source = try best_source(others)
  if leads_back_to(tracks[at], source, widest_miss) { return none }
  if not others.all(track => leads_back_to(track, source, widest_miss)) { return none }

  found = fit_together(others)
  if found.verdict != :firm { return none }
  OddTrack { others: try found.estimate, miss: tracks[at].miss(source) }
}

// The fit that takes every track at its word.
fn fit_together(tracks: [GreatCircle]) -> Fit {
  // These let `odd_track` rule a track out by the place alone, and find none in a parallel bundle.
  claim if result.verdict == :firm {
    result.estimate is some(estimate)
      and best_source(tracks) is some(source)
      and identical(source, estimate.source)
      and every track in tracks { leads_back_to(track, source, widest_miss) }
  }

  claim if result.verdict == :firm {
    any a in tracks {
      any b in tracks { not are_nearly_parallel(a, b) }
    }
  }

  if tracks.size < 2 { return Fit { verdict: :too_few, estimate: none } }
  estimate = estimate_source(tracks) else return Fit { verdict: :parallel, estimate: none }
  Fit { verdict: judge(tracks, estimate), estimate }
}

fn judge(tracks: [GreatCircle], estimate: Estimate) -> Verdict {
  if tracks.all(a => tracks.all(b => are_nearly_parallel(a, b))) { return :parallel }
  doubt = estimate.doubt
  is_pinned = doubt.long_radius <= firm_radius
  if not is_pinned and doubt.long_radius > 2.5 * doubt.short_radius { return :parallel }
  if not tracks.all(track => estimate.explains(track)) { return :scattered }
  if is_pinned and tracks.size >= 3 { :firm } else { :too_few }
}

pub fn Estimate.explains(self, track: GreatCircle) -> Bool {
  leads_back_to(track, @source, widest_miss)
}

// Whether this, of the tracks that were fitted, is the odd one.
pub fn Fit.singles_out(self, track: GreatCircle) -> Bool {
  @has_odd_track and @estimate is some(others) and not others.explains(track)
}

fn best_source(tracks: [GreatCircle]) -> Direction? {
  place = try crossing.best_place(tracks.map(track => track.pole()))

  // Great circles cross twice, and the source is the crossing that's behind the streaks.
  if tracks.sum(track => track.heading.dot(place)) >= 0.0 { place } else { -place }
}

fn estimate_source(tracks: [GreatCircle]) -> Estimate? {
  source = try best_source(tracks)
  poles = tracks.map(track => track.pole())
  error = max(scatter(tracks.map(track => track.miss(source))), camera.direction_error)
  Estimate { source, doubt: cautious_ellipse(poles, source, error) }
}

type Angle = F64 where 0.0 <= it <= 180.0

// The root of the mean square.
fn scatter(misses: [F64]) -> Angle {
  claim if 1 <= misses.size <= 500 and every miss in misses { miss.abs() <= 1.25 } { result <= 1.3 }

  sum = misses.sum(miss => miss.powi(2))
  proof squares_are_small(misses)
  (sum / F64(misses.size)).sqrt()
}

// One stray across a bundle of parallel tracks would seem to pin their source, in the wrong place.
// So the doubt is what it would be without the one track that matters most.
fn cautious_ellipse(poles: [Direction], source: Direction, error: F64) -> Ellipse {
  claim if poles.size <= 500 and 0.0 <= error <= 1.3 and has_spare_pair(poles, source) {
    result.long_radius <= 4.0
  }

  claim if 3 <= poles.size <= 21 and 1.3 <= error <= 180.0 and result.long_radius <= 4.0 {
    every left_out in 0..poles.size {
      not is_bundle(poles[..left_out] + poles[left_out + 1..], source)
    }
  }

  var widest = crossing.ellipse(poles, source, error)
  if poles.size < 3 { return widest }
  for left_out in 0..poles.size {
    doubt = crossing.ellipse(poles[..left_out] + poles[left_out + 1..], source, error)
    if doubt.long_radius > widest.long_radius { widest = doubt }
  }

  widest
}

// Whichever one circle is left out, two others cross steeply near the place.
spec fn has_spare_pair(poles: [Direction], place: Direction) -> Bool {
  crossing.has_steep_pair(poles, place) and every left_out in 0..poles.size {
    crossing.has_steep_pair(poles[..left_out] + poles[left_out + 1..], place)
  }
}

fn without(tracks: [GreatCircle], left_out: Int) -> List<GreatCircle> {
  claim result.size == tracks.size - 1
  claim every at in 0..result.size {
    identical(result[at], tracks[if at < left_out { at } else { at + 1 }])
  }

  tracks[..left_out] + tracks[left_out + 1..]
}

// A track is wrong if the others have a firm fit, at a source that it doesn't lead back to.
spec fn is_wrong(track: GreatCircle, others: Fit) -> Bool {
  others.verdict == :firm
    and others.estimate is some(estimate)
    and not leads_back_to(track, estimate.source, 5.0)
}

// A wrong track that spoils a fit is never passed off as nearly parallel tracks. Just one track
// misses the place that's shown, and the fit is firm without it.
pub proof fn wrong_track_is_singled_out(tracks: [GreatCircle], wrong: Int) {
  require 0 <= wrong < tracks.size
  require fit(tracks).verdict != :firm and is_wrong(tracks[wrong], fit(without(tracks, wrong)))
  claim fit(tracks).verdict == :scattered
  claim fit(tracks).estimate is some(shown) and any blamed in 0..tracks.size {
    (every at in 0..tracks.size { shown.explains(tracks[at]) == (at != blamed) })
      and if fit(without(tracks, blamed)) returns others { is_wrong(tracks[blamed], others) }
  }

  prove fit_together(without(tracks, wrong)).verdict == :firm
  prove oddest_track(tracks) is not none
}

// An odd track excuses a fit from the warning, so one is called odd only if one really is wrong.
pub proof fn odd_track_is_no_excuse(tracks: [GreatCircle]) {
  require fit(tracks).has_odd_track
  claim any at in 0..tracks.size {
    if fit_together(without(tracks, at)) returns others { is_wrong(tracks[at], others) }
  }
}

// Good tracks are never refused. If each leads back to within 1.25 degrees of the fitted place, and
// two separate pairs of them cross at 70 degrees or more, the fit is firm.
pub proof fn good_tracks_are_firm(tracks: [GreatCircle], place: Direction, a: Pair, b: Pair) {
  require tracks.size <= 500 and identical(best_source(tracks), some(place))
  require every track in tracks {
    leads_back_to(track, place, 5.0) and track.miss(place).abs() <= 1.25
  }

  require is_steep(tracks, a) and is_steep(tracks, b)
  require a.0 != b.0 and a.0 != b.1 and a.1 != b.0 and a.1 != b.1
  claim if fit(tracks) returns found { found.verdict == :firm }

  spec poles = tracks.map(track => track.pole())
  steep_tracks_cross(tracks[a.0], tracks[a.1], place)
  steep_tracks_cross(tracks[b.0], tracks[b.1], place)
  one_pair_is_spare(poles, place, a, b)
  prove if estimate_source(tracks) returns some(estimate) { estimate.doubt.long_radius <= 4.0 }
  prove if fit_together(tracks) returns together { together.verdict == :firm }
}

// One track across a bundle of 20 or fewer never makes its fit firm. Whichever track is set aside,
// every line through a firm source is crossed by another, at over 10 degrees.
pub proof fn no_one_track_pins_a_bundle(tracks: [GreatCircle], aside: Size, line: GreatCircle) {
  require aside < tracks.size <= 21 and fit(tracks).verdict == :firm
  require fit(tracks).estimate is some(estimate) and identical(line.origin, estimate.source)
  claim any at in 0..tracks.size {
    at != aside and tracks[at].pole().dot(line.heading).abs() > 0.174
  }

  spec poles = tracks.map(track => track.pole())
  prove line.heading.dot(line.origin).abs() <= 1e-8
  prove not is_bundle(poles[..aside] + poles[aside + 1..], line.origin)
  prove not crossing.run_toward(poles[..aside] + poles[aside + 1..], line.heading)
  one_other_crosses(poles, aside, line.heading)
  prove every at in 0..tracks.size { identical(poles[at], tracks[at].pole()) }
}

// Two positions in a list.
pub type Pair = (Size, Size)

spec fn is_steep(tracks: [GreatCircle], pair: Pair) -> Bool {
  pair.0 < pair.1 < tracks.size and tracks[pair.0].pole().dot(tracks[pair.1].pole()).abs() <= 0.3421
}

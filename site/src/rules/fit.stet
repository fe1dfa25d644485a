// The fitting tool. It's given tracks among the stars and no times, so the sky's turning can't
// move its answer.
import ./camera { leads_back_to }
import ./crossing { Ellipse }
import ./sphere { Direction, GreatCircle }

// Tracks that cross at less than 20 degrees are nearly parallel. This is that angle's cosine.
const parallel_cosine = 0.9397

// A firm fit is good to this many degrees, and none of its tracks misses by more than
// `widest_miss`.
pub const firm_radius = 4.0
pub const widest_miss = 5.0

pub type Verdict = too_few | parallel | scattered | firm

pub data Estimate { source: Direction, doubt: Ellipse }
pub data Fit { verdict: Verdict, estimate: Estimate? }

// Two great circles cross at the angle that's between their poles.
fn are_nearly_parallel(a: GreatCircle, b: GreatCircle) -> Bool {
  a.pole().dot(b.pole()).abs() > parallel_cosine
}

pub fn fit(tracks: [GreatCircle]) -> Fit {
  // Tracks that are all nearly parallel get the warning, however many there are.
  claim if tracks.size >= 2 and every a in tracks {
    every b in tracks { are_nearly_parallel(a, b) }
  } {
    result.verdict == :parallel
  }

  // Nobody is told to trust a source that's in doubt, or that one of the tracks doesn't lead to.
  claim if result.verdict == :firm {
    tracks.size >= 3
      and result.estimate is some(estimate)
      and estimate.doubt.long_radius <= firm_radius
      and every track in tracks { leads_back_to(track, estimate.source, widest_miss) }
  }

  if tracks.size < 2 { return Fit { verdict: :too_few, estimate: none } }
  estimate = estimate_source(tracks) else return Fit { verdict: :parallel, estimate: none }
  Fit { verdict: judge(tracks, estimate), estimate }
}

fn judge(tracks: [GreatCircle], estimate: Estimate) -> Verdict {
  if tracks.all(a => tracks.all(b => are_nearly_parallel(a, b))) { return :parallel }
  doubt = estimate.doubt
  is_pinned = doubt.long_radius <= firm_radius
  if not is_pinned and doubt.long_radius > 2.5 * doubt.short_radius { return :parallel }
  if not tracks.all(track => estimate.explains(track)) { return :scattered }
  if is_pinned and tracks.size >= 3 { :firm } else { :too_few }
}

pub fn Estimate.explains(self, track: GreatCircle) -> Bool {
  leads_back_to(track, @source, widest_miss)
}

fn estimate_source(tracks: [GreatCircle]) -> Estimate? {
  poles = tracks.map(track => track.pole())
  place = try crossing.best_place(poles)

  // Great circles cross twice, and the source is the crossing that's behind the streaks.
  source = if tracks.sum(track => track.heading.dot(place)) >= 0.0 { place } else { -place }
  scatter = (tracks.sum(track => track.miss(source).powi(2)) / F64(tracks.size)).sqrt()
  Estimate { source, doubt: cautious_ellipse(poles, source, max(scatter, camera.direction_error)) }
}

// One stray across a bundle of parallel tracks would seem to pin their source, in the wrong place.
// So the doubt is what it would be without the one track that matters most.
fn cautious_ellipse(poles: [Direction], source: Direction, error: F64) -> Ellipse {
  var widest = crossing.ellipse(poles, source, error)
  if poles.size < 3 { return widest }
  for left_out in 0..poles.size {
    doubt = crossing.ellipse(poles[..left_out] + poles[left_out + 1..], source, error)
    if doubt.long_radius > widest.long_radius { widest = doubt }
  }

  widest
}

fn without(tracks: [GreatCircle], left_out: Int) -> List<GreatCircle> {
  tracks[..left_out] + tracks[left_out + 1..]
}

// A track is wrong if the others have a firm fit, at a source that it doesn't lead back to.
spec fn is_wrong(track: GreatCircle, others: Fit) -> Bool {
  others.verdict == :firm
    and others.estimate is some(estimate)
    and not leads_back_to(track, estimate.source, 5.0)
}

// A wrong track that spoils a fit is never passed off as nearly parallel tracks. Just one track
// misses the place that's shown, and the fit is firm without it.
pub proof fn wrong_track_is_singled_out(tracks: [GreatCircle], wrong: Int) {
  require 0 <= wrong < tracks.size
  require fit(tracks).verdict != :firm and is_wrong(tracks[wrong], fit(without(tracks, wrong)))
  claim fit(tracks).verdict == :scattered
  claim fit(tracks).estimate is some(shown) and any blamed in 0..tracks.size {
    (every at in 0..tracks.size { shown.explains(tracks[at]) == (at != blamed) })
      and if fit(without(tracks, blamed)) returns others { is_wrong(tracks[blamed], others) }
  }
}

// Where several great circles come closest to meeting, and how well they pin that place down. A
// place is on a circle when it's at right angles to the circle's pole, so this works on poles.
import vectors { vec3 }
import ./sphere { Direction, GreatCircle, Vector }

part proofs/crossing

// The place that the circles miss by least, in the sense of least squares. The opposite place does
// as well. Returns none if they're all the same circle.
pub fn best_place(poles: [Direction]) -> Direction? {
  var x_row = Vector.zero(), y_row = Vector.zero(), z_row = Vector.zero()
  for pole in poles {
    x_row += pole * pole.x
    y_row += pole * pole.y
    z_row += pole * pole.z
  }

  // The answer is the direction that this matrix stretches least, and so the one that its adjugate
  // stretches most. Applying the adjugate again and again swings a guess round to it.
  adjugate = [y_row.cross(z_row), z_row.cross(x_row), x_row.cross(y_row)]
  var guess = try sphere.toward(try adjugate.max_by(row => row.length()))
  for _ in 0..40 {
    guess = try sphere.toward(
      vec3(adjugate[0].dot(guess), adjugate[1].dot(guess), adjugate[2].dot(guess))
    )
  }

  guess
}

// The region where a source may be. Its long axis lies along `axis`, from whose origin both radii
// are measured.
pub data Ellipse { axis: GreatCircle, long_radius: F64, short_radius: F64 }

// Beyond this size, an ellipse just means that the source could be anywhere along the tracks.
pub const longest_radius = 45.0

// An ellipse of this many standard errors holds the truth 19 times in 20.
const standard_errors = 2.45

// The ellipse round `center`, if each circle is usually out by `error` degrees.
pub fn ellipse(poles: [Direction], center: Direction, error: F64) -> Ellipse {
  claim if poles.size <= 500 and 0.0 <= error <= 1.3 and has_steep_pair(poles, center) {
    result.long_radius <= 4.0
  }

  // The doubt along a bundle is never made to look small.
  claim if poles.size <= 20 and 1.3 <= error <= 180.0 and is_bundle(poles, center) {
    result.long_radius > 4.0
  }

  north = GreatCircle.leaving(center, 0.0).heading
  east: Direction = north.cross(center)
  known = knowledge(poles, north, east)
  proof steep_pair_pins(poles, center, north, east)
  proof bundle_is_loose(poles, center, north, east)
  best_known_angle = known.shared.atan2(known.lean).to_degrees() / 2.0
  Ellipse {
    axis: GreatCircle.leaving(center, best_known_angle + 90.0),
    long_radius: radius(known.mean - known.spread(), error),
    short_radius: radius(known.mean + known.spread(), error),
  }
}

// Two of the circles cross steeply near the center.
pub spec fn has_steep_pair(poles: [Direction], center: Direction) -> Bool {
  any later in 0..poles.size {
    any earlier in 0..later { cross_steeply(poles[earlier], poles[later], center) }
  }
}

// The circles with these poles cross at 70 degrees or more, and pass within 5 of the center.
pub spec fn cross_steeply(a: Direction, b: Direction, center: Direction) -> Bool {
  a.dot(b).abs() <= 0.3421 and a.dot(center).abs() <= 0.0872 and b.dot(center).abs() <= 0.0872
}

// All of the circles run within 10 degrees of one line through the center.
pub spec fn is_bundle(poles: [Direction], center: Direction) -> Bool {
  any heading: Direction {
    heading.dot(center).abs() <= 1e-8 and run_toward(poles, heading)
  }
}

pub spec fn run_toward(poles: [Direction], heading: Direction) -> Bool {
  every pole in poles { pole.dot(heading).abs() <= 0.174 }
}

// A circle says where the source is across it, and nothing about where it is along it. This sums
// what's known: on average over all directions, how much more to the north than to the east, and
// how much more to the north-east than to the north-west.
data Knowledge { mean: F64 = 0.0, lean: F64 = 0.0, shared: F64 = 0.0 }

fn knowledge(poles: [Direction], north: Direction, east: Direction) -> Knowledge {
  claim identical(result, summed(poles, north, east))

  var known = Knowledge {}
  for pole in poles { known = known.plus(pole.dot(north), pole.dot(east)) }
  known
}

fn Knowledge.plus(self, north: F64, east: F64) -> Knowledge {
  Knowledge {
    mean: @mean + (north * north + east * east) / 2.0,
    lean: @lean + (north * north - east * east) / 2.0,
    shared: @shared + north * east,
  }
}

// How far the best and the worst directions are from the mean.
fn Knowledge.spread(self) -> F64 { (@lean * @lean + @shared * @shared).sqrt() }

fn radius(known: F64, error: F64) -> F64 {
  claim if 0.637 <= known <= 2000.0 and 0.0 <= error <= 1.3 { result <= 4.0 }
  claim if -2000.0 <= known <= 0.62 and 1.3 <= error <= 180.0 { result > 4.0 }

  min(standard_errors * error / max(known, 1e-12).sqrt(), longest_radius)
}

// The place on the ellipse's edge at this angle round it.
pub fn Ellipse.edge(self, angle: F64) -> Direction {
  (along, across) = (@long_radius * sphere.cosine(angle), @short_radius * sphere.sine(angle))
  @axis.twisted(across.atan2(along).to_degrees()).at(along.hypot(across))
}

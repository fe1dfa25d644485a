// Where several great circles come closest to meeting, and how well they pin that place down. A
// place is on a circle when it's at right angles to the circle's pole, so this works on poles.
import vectors { vec3 }
import ./sphere { Direction, GreatCircle, Vector }

// The place that the circles miss by least, in the sense of least squares. The opposite place does
// as well. Returns none if they're all the same circle.
pub fn best_place(poles: [Direction]) -> Direction? {
  var x_row = Vector.zero(), y_row = Vector.zero(), z_row = Vector.zero()
  for pole in poles {
    x_row += pole * pole.x
    y_row += pole * pole.y
    z_row += pole * pole.z
  }

  // The answer is the direction that this matrix stretches least, and so the one that its adjugate
  // stretches most. Applying the adjugate again and again swings a guess round to it.
  adjugate = [y_row.cross(z_row), z_row.cross(x_row), x_row.cross(y_row)]
  var guess = try sphere.toward(try adjugate.max_by(row => row.length()))
  for _ in 0..40 {
    guess = try sphere.toward(
      vec3(adjugate[0].dot(guess), adjugate[1].dot(guess), adjugate[2].dot(guess))
    )
  }

  guess
}

// The region where a source may be. Its long axis lies along `axis`, from whose origin both radii
// are measured.
pub data Ellipse { axis: GreatCircle, long_radius: F64, short_radius: F64 }

// Beyond this size, an ellipse just means that the source could be anywhere along the tracks.
pub const longest_radius = 45.0

// An ellipse of this many standard errors holds the truth 19 times in 20.
const standard_errors = 2.45

// The ellipse round `center`, if each circle is usually out by `error` degrees.
pub fn ellipse(poles: [Direction], center: Direction, error: F64) -> Ellipse {
  north = GreatCircle.leaving(center, 0.0).heading
  east = GreatCircle.leaving(center, 90.0).heading

  // A circle says where the source is across it, and nothing about where it is along it. These sum
  // what's known in each direction.
  known_north = poles.sum(pole => pole.dot(north).powi(2))
  known_east = poles.sum(pole => pole.dot(east).powi(2))
  shared = poles.sum(pole => pole.dot(north) * pole.dot(east))
  (mean, lean) = ((known_north + known_east) / 2.0, (known_north - known_east) / 2.0)
  best_known_angle = shared.atan2(lean).to_degrees() / 2.0
  Ellipse {
    axis: GreatCircle.leaving(center, best_known_angle + 90.0),
    long_radius: radius(mean - lean.hypot(shared), error),
    short_radius: radius(mean + lean.hypot(shared), error),
  }
}

fn radius(known: F64, error: F64) -> F64 {
  min(standard_errors * error / max(known, 1e-12).sqrt(), longest_radius)
}

// The place on the ellipse's edge at this angle round it.
pub fn Ellipse.edge(self, angle: F64) -> Direction {
  (along, across) = (@long_radius * sphere.cosine(angle), @short_radius * sphere.sine(angle))
  @axis.twisted(across.atan2(along).to_degrees()).at(along.hypot(across))
}

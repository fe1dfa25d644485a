// Geometry on the sphere of stars. Angles are in degrees.
import vectors { Vec3, vec3 }

part proofs/sphere

pub type Vector = Vec3<F64>

// A place among the stars, as a vector of length 1 whose z points at the north celestial pole.
// These axes turn with the sky, so a star has the same Direction all night.
pub type Direction = Vector where is_unit(it)

fn is_unit(v: Vector) -> Bool {
  v.x.abs() <= 1.001
    and v.y.abs() <= 1.001
    and v.z.abs() <= 1.001
    and (v.length_squared() - 1.0).abs() <= 1e-6
}

pub const north_pole: Direction = vec3(0.0, 0.0, 1.0)

type Ratio = F64 where -1.0 <= it <= 1.0

pub fn sine(degrees: F64) -> Ratio { degrees.to_radians().sin() }
pub fn cosine(degrees: F64) -> Ratio { degrees.to_radians().cos() }

// The place that a star atlas lists at this right ascension, in hours, and this declination.
pub fn place(hours: F64, declination: F64) -> Direction {
  around = hours * 15.0
  vec3(cosine(declination) * cosine(around), cosine(declination) * sine(around), sine(declination))
}

pub fn right_ascension(at: Direction) -> F64 {
  (at.y.atan2(at.x).to_degrees() / 15.0).floor_mod(24.0)
}

pub fn declination(at: Direction) -> F64 { 90.0 - separation(at, north_pole) }

// As an atlas gives them, such as "5h 55m, +7.4°".
pub fn coordinates(at: Direction) -> Text {
  minutes = (right_ascension(at) * 60.0).round().to_int_clamped() % (24 * 60)
  sign = if declination(at) < 0.0 { "−" } else { "+" }
  "{minutes / 60}h {(minutes % 60).zero_pad(2)}m, {sign}{declination(at).abs().to_fixed(1)}°"
}

pub fn separation(a: Direction, b: Direction) -> F64 {
  a.cross(b).length().atan2(a.dot(b)).to_degrees()
}

// Returns none for a vector that's too short to point anywhere.
pub fn toward(v: Vector) -> Direction? {
  length = v.length()
  if length > 1e-9 { v / length } else { none }
}

// Whether three places are on one great circle, which is when they're in one plane with the
// observer. The tolerance is for rounding alone.
pub fn are_in_line(a: Vector, b: Vector, c: Vector) -> Bool { a.cross(b).dot(c).abs() <= 1e-12 }

// A great circle, with a place to start from and a way to go round it. The heading is the place a
// quarter of the way round.
pub data GreatCircle { origin: Direction, heading: Direction }
  where origin.dot(heading).abs() <= 1e-8

// The circle that leaves `origin` at a compass angle, which goes from north through east.
pub fn GreatCircle.leaving(origin: Direction, angle: F64) -> GreatCircle {
  east = toward(north_pole.cross(origin)) else vec3(0.0, 1.0, 0.0)
  north = origin.cross(east)
  GreatCircle { origin, heading: north * cosine(angle) + east * sine(angle) }
}

// Returns none if the places are the same or opposite, since many circles then go through both.
pub fn GreatCircle.through(origin: Direction, other: Direction) -> GreatCircle? {
  pole = try toward(origin.cross(other))
  GreatCircle { origin, heading: try toward(pole.cross(origin)) }
}

pub fn GreatCircle.at(self, degrees: F64) -> Direction {
  claim are_in_line(@origin, @heading, result)

  @blend(cosine(degrees), sine(degrees))
}

fn GreatCircle.blend(self, of_origin: Ratio, of_heading: Ratio) -> Vector {
  claim are_in_line(@origin, @heading, result)

  @origin * of_origin + @heading * of_heading
}

// The sine of the angle by which the circle misses a place.
pub spec fn GreatCircle.offset(self, target: Direction) -> F64 {
  @origin.cross(@heading).dot(target).abs()
}

// The place that's 90 degrees from all of the circle.
pub fn GreatCircle.pole(self) -> Direction { @origin.cross(@heading) }

// The circle that leaves the same origin, turned aside by an angle.
pub fn GreatCircle.twisted(self, angle: F64) -> GreatCircle {
  GreatCircle { ..self, heading: @heading * cosine(angle) + @pole() * sine(angle) }
}

// How far the circle passes from a place.
pub fn GreatCircle.miss(self, target: Direction) -> F64 {
  (90.0 - separation(@pole(), target)).abs()
}

// How far round the circle it comes closest to a place, from -180 to 180.
pub fn GreatCircle.distance_to(self, target: Direction) -> F64 {
  target.dot(@heading).atan2(target.dot(@origin)).to_degrees()
}

// The short way from one place to another.
pub data Arc { start: Direction, end: Direction }

pub fn Arc.length(self) -> F64 { separation(@start, @end) }
pub fn Arc.middle(self) -> Direction { toward(@start + @end) else @start }

// Whether an arc that's in line with a place starts beyond it, and goes on the same way round.
pub fn Arc.leads_away_from(self, place: Direction) -> Bool {
  place.cross(@start).dot(@start.cross(@end)) > 0.0
}

// The part of the circle between two distances from its origin.
pub fn GreatCircle.arc(self, from: F64, to: F64) -> Arc {
  claim are_in_line(result.start, result.end, @origin)

  (a, b, c, d) = (cosine(from), sine(from), cosine(to), sine(to))
  proof blends_line_up(self, a, b, c, d)
  Arc { start: @blend(a, b), end: @blend(c, d) }
}

// Lemmas that take the prover through the geometry, one rounded formula at a time.
part of sphere

// The prover can follow rounding through a blend, but not through a sine, so this is said of
// blends.
proof fn blends_line_up(circle: GreatCircle, a: Ratio, b: Ratio, c: Ratio, d: Ratio) {
  claim are_in_line(circle.blend(a, b), circle.blend(c, d), circle.origin)
}

// An arc's middle is in line with whatever the arc is, and is well apart from its start.
pub proof fn middle_is_in_line(arc: Arc, place: Direction) {
  require 0.9397 <= arc.start.dot(arc.end) <= 0.9994 and are_in_line(arc.start, arc.end, place)
  claim if arc.middle() returns middle {
    0.9 <= middle.dot(arc.start) <= 0.9999 and middle.cross(arc.start).dot(place).abs() <= 1e-11
  }

  sum_is_between(arc.start, arc.end)
  sum_is_in_line(arc.start, arc.end, place, (arc.start + arc.end).length())
}

proof fn sum_is_between(a: Direction, b: Direction) {
  require 0.9397 <= a.dot(b) <= 0.9994

  spec length = (a + b).length()
  claim 1.96 <= length <= 2.0 and 0.9 <= ((a + b) / length).dot(a) <= 0.9999

  prove ((a + b).length_squared() - 2.0 - 2.0 * a.dot(b)).abs() <= 3e-6
  prove 1.96 <= length <= 1.99971
  prove (length * length - 2.0 - 2.0 * a.dot(b)).abs() <= 4e-6
  prove (((a + b) / length).dot(a) * length - 1.0 - a.dot(b)).abs() <= 2e-6
}

proof fn sum_is_in_line(a: Direction, b: Direction, place: Direction, length: F64) {
  require 1.9 <= length <= 2.1 and are_in_line(a, b, place)
  claim ((a + b) / length).cross(a).dot(place).abs() <= 1e-11
}

// The circle through two places heads for the second, and meets whatever is in line with them.
pub proof fn through_is_in_line(from: Direction, to: Direction, place: Direction) {
  require 0.9 <= from.dot(to) <= 0.9999 and from.cross(to).dot(place).abs() <= 1e-11
  claim if GreatCircle.through(from, to) returns some(circle) {
    identical(circle.origin, from)
      and circle.heading.dot(to) >= 0.005
      and circle.offset(place) <= 1e-8
  }

  spec apart = from.cross(to).length()
  cross_and_dot(from, to)
  pole_is_square(from, to, place, apart)
  if toward(from.cross(to)) returns some(pole) {
    spec length = pole.cross(from).length()
    square_cross_is_whole(pole, from)
    heading_is_in_line(from, pole, place, length)
    heading_leans(from, to, pole, apart, length)
  }
}

proof fn cross_and_dot(a: Direction, b: Direction) {
  claim (a.cross(b).length_squared() + a.dot(b) * a.dot(b) - 1.0).abs() <= 3e-6
}

proof fn square_cross_is_whole(a: Direction, b: Direction) {
  require a.dot(b).abs() <= 1e-12
  claim 0.9 <= a.cross(b).length() <= 1.1

  cross_and_dot(a, b)
}

proof fn pole_is_square(from: Direction, to: Direction, place: Direction, apart: F64) {
  require 0.01 <= apart <= 1.1 and from.cross(to).dot(place).abs() <= 1e-11
  claim (from.cross(to) / apart).dot(place).abs() <= 2e-9
  claim (from.cross(to) / apart).dot(from).abs() <= 1e-12
}

proof fn heading_is_in_line(from: Direction, pole: Direction, place: Direction, length: F64) {
  require 0.9 <= length <= 1.1 and pole.dot(place).abs() <= 2e-9 and pole.dot(from).abs() <= 1e-12

  spec offset = from.cross(pole.cross(from) / length).dot(place)
  claim offset.abs() <= 1e-8

  spec expanded = pole.dot(place) * from.dot(from) - pole.dot(from) * from.dot(place)
  prove (offset * length - expanded).abs() <= 1e-13
}

proof fn heading_leans(from: Direction, to: Direction, pole: Direction, apart: F64, length: F64) {
  require 0.01 <= apart <= 1.1 and 0.9 <= length <= 1.1 and identical(pole, from.cross(to) / apart)
  claim (pole.cross(from) / length).dot(to) >= 0.005

  triple_product_turns(pole, from, to, length)
  shrunk_keeps_its_way(from.cross(to), pole, apart)
}

proof fn triple_product_turns(a: Direction, b: Direction, c: Direction, length: F64) {
  require 0.9 <= length <= 1.1
  claim ((a.cross(b) / length).dot(c) * length - a.dot(b.cross(c))).abs() <= 1e-13
}

proof fn shrunk_keeps_its_way(v: Vector, unit: Direction, length: F64) {
  require v.x.abs() <= 3.0 and v.y.abs() <= 3.0 and v.z.abs() <= 3.0
  require 0.01 <= length <= 1.1 and identical(unit, v / length)
  claim unit.dot(v) >= 0.009
}

// A twist of up to 3.25 degrees, whose sine is 0.0567, moves no part of a circle b_y more than
// that.
pub proof fn twist_is_slight(circle: GreatCircle, angle: F64, place: Direction) {
  require angle.abs() <= 3.25 and circle.offset(place) <= 1e-8
  claim if circle.twisted(angle) returns turned {
    turned.offset(place) <= 0.057
      and if circle.heading.dot(place) >= 0.005 { turned.heading.dot(place) > 0.0 }
  }

  small_angle(angle)
  if circle.pole() returns pole {
    slight_blend(circle.origin, circle.heading, pole, cosine(angle), sine(angle), place)
    blend_keeps_leaning(circle.heading, pole, cosine(angle), sine(angle), place)
  }
}

proof fn small_angle(angle: F64) {
  require angle.abs() <= 3.25
  claim cosine(angle) >= 0.998 and sine(angle).abs() <= 0.0568
}

proof fn slight_blend(
  o: Direction,
  a: Direction,
  b: Direction,
  c: Ratio,
  s: Ratio,
  place: Direction,
) {
  require o.cross(a).dot(place).abs() <= 1e-8 and s.abs() <= 0.0568
  claim o.cross(a * c + b * s).dot(place).abs() <= 0.057

  blend_spreads(o, a, b, c, s, place)
  triple_product_is_small(o, b, place)
}

proof fn blend_spreads(
  o: Direction,
  a: Direction,
  b: Direction,
  c: Ratio,
  s: Ratio,
  place: Direction,
) {
  spec spread = c * o.cross(a).dot(place) + s * o.cross(b).dot(place)
  claim (o.cross(a * c + b * s).dot(place) - spread).abs() <= 1e-13
}

proof fn triple_product_is_small(a: Direction, b: Direction, c: Direction) {
  claim a.cross(b).dot(c).abs() <= 1.0001

  cross_and_dot(a, b)
  dot_is_small(a.cross(b), c)
}

proof fn dot_is_small(v: Vector, unit: Direction) {
  require v.x.abs() <= 3.0 and v.y.abs() <= 3.0 and v.z.abs() <= 3.0
  require v.length_squared() <= 1.00001
  claim v.dot(unit).abs() <= 1.0001
}

proof fn blend_keeps_leaning(a: Direction, b: Direction, c: Ratio, s: Ratio, place: Direction) {
  require c >= 0.998 and b.dot(place).abs() <= 1e-8
  claim if a.dot(place) >= 0.005 { (a * c + b * s).dot(place) > 0.0 }

  prove ((a * c + b * s).dot(place) - c * a.dot(place) - s * b.dot(place)).abs() <= 1e-13
}

// A dot product can be worked out in any three directions that are at right angles.
pub proof fn frame_expands(x: Direction, y: Direction, z: Direction, a: Direction, b: Direction) {
  require x.dot(y).abs() <= 1e-8 and identical(z, x.cross(y))

  spec expanded = a.dot(x) * b.dot(x) + a.dot(y) * b.dot(y) + a.dot(z) * b.dot(z)
  claim (expanded - a.dot(b)).abs() <= 1e-5

  dot_splits(a, b, z)
  double_cross(a, x, y)
  double_cross(b, x, y)
  unit_dot_is_small(a, x)
  unit_dot_is_small(a, y)
  unit_dot_is_small(b, x)
  unit_dot_is_small(b, y)
  blends_multiply(x, y, a.cross(z), a.dot(y), a.dot(x), b.cross(z), b.dot(y), b.dot(x))
}

pub proof fn unit_dot_is_small(a: Direction, b: Direction) { claim a.dot(b).abs() <= 1.00001 }

proof fn dot_splits(a: Direction, b: Direction, z: Direction) {
  claim (a.dot(z) * b.dot(z) + a.cross(z).dot(b.cross(z)) - a.dot(b)).abs() <= 5e-6
}

spec fn is_about(a: Vector, b: Vector) -> Bool {
  (a.x - b.x).abs() <= 1e-12 and (a.y - b.y).abs() <= 1e-12 and (a.z - b.z).abs() <= 1e-12
}

proof fn double_cross(a: Direction, x: Direction, y: Direction) {
  claim is_about(a.cross(x.cross(y)), x * a.dot(y) - y * a.dot(x))

  spec (crossed, blended) = (a.cross(x.cross(y)), x * a.dot(y) - y * a.dot(x))
  prove (crossed.x - blended.x).abs() <= 1e-12
  prove (crossed.y - blended.y).abs() <= 1e-12
  prove (crossed.z - blended.z).abs() <= 1e-12
}

proof fn blends_multiply(
  x: Direction,
  y: Direction,
  u: Vector,
  a: F64,
  b: F64,
  v: Vector,
  c: F64,
  d: F64,
) {
  require x.dot(y).abs() <= 1e-8, a.abs() <= 1.01, b.abs() <= 1.01, c.abs() <= 1.01, d.abs() <= 1.01
  require is_about(u, x * a - y * b) and is_about(v, x * c - y * d)
  claim (u.dot(v) - a * c - b * d).abs() <= 4e-6

  prove u.x.abs() <= 3.0 and u.y.abs() <= 3.0 and u.z.abs() <= 3.0
  prove v.x.abs() <= 3.0 and v.y.abs() <= 3.0 and v.z.abs() <= 3.0
  prove (u.dot(v) - (x * a - y * b).dot(x * c - y * d)).abs() <= 1e-10
  prove ((x * a - y * b).dot(x * c - y * d) - a * c - b * d).abs() <= 3e-6
}

// Two circles cross at the angle that's between their poles. Here they cross at `place`, and go on
// from there toward `u` and `v`.
pub proof fn poles_give_the_angle(
  a: Direction,
  b: Direction,
  place: Direction,
  u: Direction,
  v: Direction,
) {
  require place.dot(u).abs() <= 1e-8 and a.dot(place).abs() <= 1e-8 and a.dot(u).abs() <= 1e-8
  require place.dot(v).abs() <= 1e-8 and b.dot(place).abs() <= 1e-8 and b.dot(v).abs() <= 1e-8
  require Direction.of(place.cross(u)) is not none and Direction.of(place.cross(v)) is not none
  claim is_same_size(a.dot(b), u.dot(v), 6e-5)

  spec (m, n) = (place.cross(u), place.cross(v))
  pole_is_unique(a, place, u, m, b)
  pole_is_unique(b, place, v, n, m)
  crosses_keep_the_angle(place, u, v)
  unit_dot_is_small(a, b)
  unit_dot_is_small(b, m)
  unit_dot_is_small(m, n)
  sizes_are_close(a.dot(b), b.dot(m), m.dot(n), u.dot(v))
}

spec fn is_same_size(a: F64, b: F64, within: F64) -> Bool {
  (a - b).abs() <= within or (a + b).abs() <= within
}

proof fn pole_is_unique(
  pole: Direction,
  x: Direction,
  y: Direction,
  z: Direction,
  other: Direction,
) {
  require x.dot(y).abs() <= 1e-8 and identical(z, x.cross(y))
  require pole.dot(x).abs() <= 1e-8 and pole.dot(y).abs() <= 1e-8
  claim is_same_size(pole.dot(other), other.dot(z), 2.5e-5)

  frame_expands(x, y, z, pole, pole)
  frame_expands(x, y, z, pole, other)
  unit_dot_is_small(pole, z)
  unit_dot_is_small(other, x)
  unit_dot_is_small(other, y)
  unit_dot_is_small(other, z)
  one_term_is_left(
    vec3(pole.dot(x), pole.dot(y), pole.dot(z)),
    vec3(other.dot(x), other.dot(y), other.dot(z)),
    pole.dot(pole),
    pole.dot(other),
  )
}

proof fn one_term_is_left(a: Vector, b: Vector, a_a: F64, a_b: F64) {
  require a.x.abs() <= 1e-8, a.y.abs() <= 1e-8, a.z.abs() <= 1.01, (a_a - 1.0).abs() <= 1e-6
  require b.x.abs() <= 1.01, b.y.abs() <= 1.01, b.z.abs() <= 1.01
  require (a.dot(a) - a_a).abs() <= 1e-5 and (a.dot(b) - a_b).abs() <= 1e-5
  claim is_same_size(a_b, b.z, 2.5e-5)

  prove (a.z.abs() - 1.0).abs() <= 1e-5
  prove a_b.abs() <= 2.0
  prove (a.z * b.z - a_b).abs() <= 1.1e-5
  prove if a.z > 0.0 { (b.z - a_b).abs() <= 2.2e-5 } else { (b.z + a_b).abs() <= 2.2e-5 }
}

proof fn sizes_are_close(a: F64, b: F64, c: F64, d: F64) {
  require is_same_size(a, b, 2.5e-5) and is_same_size(b, c, 2.5e-5)
  require (c - d).abs() <= 5e-6, d.abs() <= 1.01, a.abs() <= 2.0, b.abs() <= 2.0, c.abs() <= 2.0
  claim is_same_size(a, d, 6e-5)
}

proof fn crosses_keep_the_angle(place: Direction, u: Direction, v: Direction) {
  require place.dot(u).abs() <= 1e-8
  claim (place.cross(u).dot(place.cross(v)) - u.dot(v)).abs() <= 5e-6
}

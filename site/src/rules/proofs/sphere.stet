// Lemmas that take the prover through the geometry, one rounded formula at a time.
part of sphere

// The prover can follow rounding through a blend, but not through a sine, so this is said of
// blends.
proof fn blends_line_up(circle: GreatCircle, a: Ratio, b: Ratio, c: Ratio, d: Ratio) {
  claim are_in_line(circle.blend(a, b), circle.blend(c, d), circle.origin)
}

// An arc's middle is in line with whatever the arc is, and is well apart from its start.
pub proof fn middle_is_in_line(arc: Arc, place: Direction) {
  require 0.9397 <= arc.start.dot(arc.end) <= 0.9994 and are_in_line(arc.start, arc.end, place)
  claim if arc.middle() returns middle {
    0.9 <= middle.dot(arc.start) <= 0.9999 and middle.cross(arc.start).dot(place).abs() <= 1e-11
  }

  sum_is_between(arc.start, arc.end)
  sum_is_in_line(arc.start, arc.end, place, (arc.start + arc.end).length())
}

proof fn sum_is_between(a: Direction, b: Direction) {
  require 0.9397 <= a.dot(b) <= 0.9994

  spec length = (a + b).length()
  claim 1.96 <= length <= 2.0 and 0.9 <= ((a + b) / length).dot(a) <= 0.9999

  prove ((a + b).length_squared() - 2.0 - 2.0 * a.dot(b)).abs() <= 3e-6
  prove 1.96 <= length <= 1.99971
  prove (length * length - 2.0 - 2.0 * a.dot(b)).abs() <= 4e-6
  prove (((a + b) / length).dot(a) * length - 1.0 - a.dot(b)).abs() <= 2e-6
}

proof fn sum_is_in_line(a: Direction, b: Direction, place: Direction, length: F64) {
  require 1.9 <= length <= 2.1 and are_in_line(a, b, place)
  claim ((a + b) / length).cross(a).dot(place).abs() <= 1e-11
}

// The circle through two places heads for the second, and meets whatever is in line with them.
pub proof fn through_is_in_line(from: Direction, to: Direction, place: Direction) {
  require 0.9 <= from.dot(to) <= 0.9999 and from.cross(to).dot(place).abs() <= 1e-11
  claim if GreatCircle.through(from, to) returns some(circle) {
    identical(circle.origin, from)
      and circle.heading.dot(to) >= 0.005
      and circle.offset(place) <= 1e-8
  }

  spec apart = from.cross(to).length()
  cross_and_dot(from, to)
  prove 0.01 <= apart <= 1.1
  pole_is_square(from, to, place, apart)
  if toward(from.cross(to)) returns some(pole) {
    spec length = pole.cross(from).length()
    square_cross_is_whole(pole, from)
    heading_is_in_line(from, pole, place, length)
    heading_leans(from, to, pole, apart, length)
  }
}

proof fn cross_and_dot(a: Direction, b: Direction) {
  claim (a.cross(b).length_squared() + a.dot(b) * a.dot(b) - 1.0).abs() <= 3e-6
}

proof fn square_cross_is_whole(a: Direction, b: Direction) {
  require a.dot(b).abs() <= 1e-12
  claim 0.9 <= a.cross(b).length() <= 1.1

  cross_and_dot(a, b)
  prove 0.99 <= a.cross(b).length_squared() <= 1.01
}

proof fn pole_is_square(from: Direction, to: Direction, place: Direction, apart: F64) {
  require 0.01 <= apart <= 1.1 and from.cross(to).dot(place).abs() <= 1e-11
  claim (from.cross(to) / apart).dot(place).abs() <= 2e-9
  claim (from.cross(to) / apart).dot(from).abs() <= 1e-12
}

proof fn heading_is_in_line(from: Direction, pole: Direction, place: Direction, length: F64) {
  require 0.9 <= length <= 1.1 and pole.dot(place).abs() <= 2e-9 and pole.dot(from).abs() <= 1e-12

  spec offset = from.cross(pole.cross(from) / length).dot(place)
  claim offset.abs() <= 1e-8

  spec expanded = pole.dot(place) * from.dot(from) - pole.dot(from) * from.dot(place)
  prove (offset * length - expanded).abs() <= 1e-13
}

proof fn heading_leans(from: Direction, to: Direction, pole: Direction, apart: F64, length: F64) {
  require 0.01 <= apart <= 1.1 and 0.9 <= length <= 1.1 and identical(pole, from.cross(to) / apart)
  claim (pole.cross(from) / length).dot(to) >= 0.005

  triple_product_turns(pole, from, to, length)
  shrunk_keeps_its_way(from.cross(to), pole, apart)
}

proof fn triple_product_turns(a: Direction, b: Direction, c: Direction, length: F64) {
  require 0.9 <= length <= 1.1
  claim ((a.cross(b) / length).dot(c) * length - a.dot(b.cross(c))).abs() <= 1e-13
}

proof fn shrunk_keeps_its_way(v: Vector, unit: Direction, length: F64) {
  require v.x.abs() <= 3.0 and v.y.abs() <= 3.0 and v.z.abs() <= 3.0
  require 0.01 <= length <= 1.1 and identical(unit, v / length)
  claim unit.dot(v) >= 0.009

  prove (unit.dot(v) - length * unit.dot(unit)).abs() <= 1e-12
}

// A twist of up to 3.25 degrees, whose sine is 0.0567, moves no part of a circle by more than that.
pub proof fn twist_is_slight(circle: GreatCircle, angle: F64, place: Direction) {
  require angle.abs() <= 3.25 and circle.offset(place) <= 1e-8
  claim if circle.twisted(angle) returns turned {
    turned.offset(place) <= 0.057
      and if circle.heading.dot(place) >= 0.005 { turned.heading.dot(place) > 0.0 }
  }

  small_angle(angle)
  if circle.pole() returns pole {
    slight_blend(circle.origin, circle.heading, pole, cosine(angle), sine(angle), place)
    blend_keeps_leaning(circle.heading, pole, cosine(angle), sine(angle), place)
  }
}

proof fn small_angle(angle: F64) {
  require angle.abs() <= 3.25
  claim cosine(angle) >= 0.998 and sine(angle).abs() <= 0.0568
}

proof fn slight_blend(
  o: Direction,
  a: Direction,
  b: Direction,
  c: Ratio,
  s: Ratio,
  place: Direction,
) {
  require o.cross(a).dot(place).abs() <= 1e-8 and s.abs() <= 0.0568
  claim o.cross(a * c + b * s).dot(place).abs() <= 0.057

  blend_spreads(o, a, b, c, s, place)
  triple_product_is_small(o, b, place)
}

proof fn blend_spreads(
  o: Direction,
  a: Direction,
  b: Direction,
  c: Ratio,
  s: Ratio,
  place: Direction,
) {
  spec spread = c * o.cross(a).dot(place) + s * o.cross(b).dot(place)
  claim (o.cross(a * c + b * s).dot(place) - spread).abs() <= 1e-13
}

proof fn triple_product_is_small(a: Direction, b: Direction, c: Direction) {
  claim a.cross(b).dot(c).abs() <= 1.0001

  cross_and_dot(a, b)
  prove a.cross(b).length_squared() <= 1.00001
  dot_is_small(a.cross(b), c)
}

proof fn dot_is_small(v: Vector, unit: Direction) {
  require v.x.abs() <= 3.0 and v.y.abs() <= 3.0 and v.z.abs() <= 3.0
  require v.length_squared() <= 1.00001
  claim v.dot(unit).abs() <= 1.0001
}

proof fn blend_keeps_leaning(a: Direction, b: Direction, c: Ratio, s: Ratio, place: Direction) {
  require c >= 0.998 and b.dot(place).abs() <= 1e-8
  claim if a.dot(place) >= 0.005 { (a * c + b * s).dot(place) > 0.0 }

  prove ((a * c + b * s).dot(place) - c * a.dot(place) - s * b.dot(place)).abs() <= 1e-13
}

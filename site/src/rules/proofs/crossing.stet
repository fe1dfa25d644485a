// Why two circles that cross steeply pin a place down, whatever circles are added to them. Each
// circle adds a share to what's known in any one direction, and no share is negative.
part of crossing

type Part = F64 where it.abs() <= 1.001

// A direction on the sky, as the cosine and the sine of twice its compass angle.
data Way { c: Part, s: Part } where c * c + s * s <= 1.000001

spec fn summed(poles: [Direction], north: Direction, east: Direction) -> Knowledge {
  pole = poles.last() else return Knowledge {}
  summed(poles[..poles.size - 1], north, east).plus(pole.dot(north), pole.dot(east))
}

spec fn Knowledge.toward(self, way: Way) -> F64 { @mean - way.c * @lean - way.s * @shared }

spec fn Knowledge.is_under(self, limit: F64) -> Bool {
  @mean.abs() <= limit and @lean.abs() <= limit and @shared.abs() <= limit
}

spec fn share(north: F64, east: F64, way: Way) -> F64 {
  (north * north + east * east) / 2.0
    - way.c * ((north * north - east * east) / 2.0)
    - way.s * (north * east)
}

proof fn steep_pair_pins(poles: [Direction], center: Direction, north: Direction, east: Direction) {
  require center.dot(north).abs() <= 1e-8 and identical(east, north.cross(center))

  spec known = summed(poles, north, east)
  claim if poles.size <= 500 and has_steep_pair(poles, center) {
    0.637 <= known.mean - known.spread() <= 2000.0
  }

  prove every later in 0..poles.size {
    every earlier in 0..later {
      if poles.size <= 500 and cross_steeply(poles[earlier], poles[later], center) {
        0.637 <= known.mean - known.spread() <= 2000.0
      }
    }
  } by {
    if poles.size <= 500 and cross_steeply(poles[earlier], poles[later], center) {
      this_pair_pins(poles, earlier, later, center, north, east)
    }
  }
}

proof fn this_pair_pins(
  poles: [Direction],
  earlier: Int,
  later: Int,
  center: Direction,
  north: Direction,
  east: Direction,
) {
  require north.dot(center).abs() <= 1e-8 and identical(east, north.cross(center))
  require 0 <= earlier < later < poles.size <= 500
  require cross_steeply(poles[earlier], poles[later], center)

  spec known = summed(poles, north, east)
  claim 0.637 <= known.mean - known.spread() <= 2000.0

  sums_are_bounded(poles, north, east)
  prove known.is_under(600.0)
  spec way = worst_way(known)
  pair_has_a_share(poles[earlier], poles[later], center, north, east, way)
  shares_add_up(poles, earlier, later, north, east, way)
}

proof fn sums_are_bounded(poles: [Direction], north: Direction, east: Direction) {
  require poles.size <= 500
  claim summed(poles, north, east).is_under(F64(poles.size) * 1.1)

  if poles.last() is some(pole) {
    spec rest = poles[..poles.size - 1]
    sums_are_bounded(rest, north, east)
    sphere.unit_dot_is_small(pole, north)
    sphere.unit_dot_is_small(pole, east)
    one_more_is_bounded(summed(rest, north, east), pole.dot(north), pole.dot(east), rest.size)
  }
}

proof fn one_more_is_bounded(known: Knowledge, north: Part, east: Part, count: Int) {
  require 0 <= count <= 500 and known.is_under(F64(count) * 1.1)
  claim known.plus(north, east).is_under(F64(count + 1) * 1.1)
}

spec fn worst_way(known: Knowledge) -> Way {
  require known.is_under(600.0)
  claim (known.toward(result) - (known.mean - known.spread())).abs() <= 0.0011
  claim known.mean - known.spread() <= 2000.0

  if known.spread() < 0.001 { return Way { c: 0.0, s: 0.0 } }
  spec (c, s) = (known.lean / known.spread(), known.shared / known.spread())
  prove c * c + s * s <= 1.000001
  Way { c, s }
}

spec fn share_at(poles: [Direction], at: Int, north: Direction, east: Direction, way: Way) -> F64 {
  if 0 <= at < poles.size { share(poles[at].dot(north), poles[at].dot(east), way) } else { 0.0 }
}

proof fn shares_add_up(
  poles: [Direction],
  earlier: Int,
  later: Int,
  north: Direction,
  east: Direction,
  way: Way,
) {
  require 0 <= earlier < later and poles.size <= 500

  spec (first, second) =
    (share_at(poles, earlier, north, east, way), share_at(poles, later, north, east, way))
  claim first.abs() <= 4.0 and second.abs() <= 4.0
  claim has_shares(summed(poles, north, east), way, first, second, poles.size)

  if poles.last() is some(pole) {
    spec rest = poles[..poles.size - 1]
    shares_add_up(rest, earlier, later, north, east, way)
    sums_are_bounded(rest, north, east)
    sphere.unit_dot_is_small(pole, north)
    sphere.unit_dot_is_small(pole, east)
    one_more_share(
      summed(rest, north, east),
      pole.dot(north),
      pole.dot(east),
      way,
      share_at(rest, earlier, north, east, way),
      share_at(rest, later, north, east, way),
      rest.size,
    )
  }
}

// What's known this way is at least two circles' shares, less the rounding of `count` sums.
spec fn has_shares(known: Knowledge, way: Way, first: F64, second: F64, count: Int) -> Bool {
  known.toward(way) >= first + second - F64(count) * 6e-6
}

proof fn one_more_share(
  known: Knowledge,
  north: Part,
  east: Part,
  way: Way,
  first: F64,
  second: F64,
  count: Int,
) {
  require 0 <= count <= 500,
    known.is_under(F64(count) * 1.1),
    first.abs() <= 4.0,
    second.abs() <= 4.0
  require has_shares(known, way, first, second, count)

  spec (more, added) = (known.plus(north, east), share(north, east, way))
  claim added.abs() <= 4.0 and has_shares(more, way, first, second, count + 1)
  claim if first == 0.0 { has_shares(more, way, added, second, count + 1) }
  claim if second == 0.0 { has_shares(more, way, first, added, count + 1) }

  prove known.is_under(600.0)
  share_is_added(known, north, east, way)
  share_is_not_negative(north, east, way)
}

proof fn share_is_added(known: Knowledge, north: Part, east: Part, way: Way) {
  require known.is_under(600.0)

  spec added = share(north, east, way)
  claim (known.plus(north, east).toward(way) - known.toward(way) - added).abs() <= 1e-10
}

proof fn share_is_not_negative(north: Part, east: Part, way: Way) {
  claim share(north, east, way) >= -5.5e-6

  spec (mean, lean) = ((north * north + east * east) / 2.0, (north * north - east * east) / 2.0)
  cauchy_schwarz(lean, north * east, way, mean)
}

proof fn cauchy_schwarz(x: F64, y: F64, way: Way, length: F64) {
  require x.abs() <= 3.0, y.abs() <= 3.0, 0.0 <= length <= 3.0
  require x * x + y * y <= length * length + 1e-13
  claim way.c * x + way.s * y <= length + 5e-6

  spec (along, across) = (way.c * x + way.s * y, way.c * y - way.s * x)
  root_is_bounded(along, across, way.c * way.c + way.s * way.s, x * x + y * y, length)
}

proof fn root_is_bounded(along: F64, across: F64, unit: F64, square: F64, length: F64) {
  require along.abs() <= 7.0, across.abs() <= 7.0, 0.0 <= unit <= 1.000001, 0.0 <= length <= 3.0
  require 0.0 <= square <= length * length + 1e-13
  require (along * along + across * across - unit * square).abs() <= 1e-12
  claim along <= length + 5e-6
}

proof fn pair_has_a_share(
  a: Direction,
  b: Direction,
  center: Direction,
  north: Direction,
  east: Direction,
  way: Way,
) {
  require north.dot(center).abs() <= 1e-8 and identical(east, north.cross(center))
  require cross_steeply(a, b, center)
  claim share(a.dot(north), a.dot(east), way) + share(b.dot(north), b.dot(east), way) >= 0.642

  sphere.frame_expands(north, center, east, a, a)
  sphere.frame_expands(north, center, east, b, b)
  sphere.frame_expands(north, center, east, a, b)
  sphere.unit_dot_is_small(a, north)
  sphere.unit_dot_is_small(a, east)
  sphere.unit_dot_is_small(b, north)
  sphere.unit_dot_is_small(b, east)
  flat_pair_has_a_share(
    vec3(a.dot(north), a.dot(center), a.dot(east)),
    vec3(b.dot(north), b.dot(center), b.dot(east)),
    a.dot(a),
    b.dot(b),
    a.dot(b),
    way,
  )
}

// The same, with each pole given by its parts toward the north, the center and the east.
proof fn flat_pair_has_a_share(a: Vector, b: Vector, a_a: F64, b_b: F64, a_b: F64, way: Way) {
  require a.x.abs() <= 1.001, a.y.abs() <= 0.0872, a.z.abs() <= 1.001, (a_a - 1.0).abs() <= 1e-6
  require b.x.abs() <= 1.001, b.y.abs() <= 0.0872, b.z.abs() <= 1.001, (b_b - 1.0).abs() <= 1e-6
  require (a.dot(a) - a_a).abs() <= 1e-5 and (b.dot(b) - b_b).abs() <= 1e-5
  require (a.dot(b) - a_b).abs() <= 1e-5 and a_b.abs() <= 0.3421
  claim share(a.x, a.z, way) + share(b.x, b.z, way) >= 0.642

  spec (a_size, b_size) = (a.x * a.x + a.z * a.z, b.x * b.x + b.z * b.z)
  spec lean = (a.x * a.x - a.z * a.z) / 2.0 + (b.x * b.x - b.z * b.z) / 2.0
  spec (shared, overlap) = (a.x * a.z + b.x * b.z, a.x * b.x + a.z * b.z)
  prove 0.99238 <= a_size <= 1.00002 and 0.99238 <= b_size <= 1.00002
  prove overlap.abs() <= 0.34972
  pair_spread(lean, shared, (a_size - b_size) / 2.0, overlap)
  cauchy_schwarz(lean, shared, way, 0.35)
}

proof fn pair_spread(lean: F64, shared: F64, gap: F64, overlap: F64) {
  require lean.abs() <= 3.0, shared.abs() <= 3.0, gap.abs() <= 0.004, overlap.abs() <= 0.34972
  require (lean * lean + shared * shared - gap * gap - overlap * overlap).abs() <= 1e-12
  claim lean * lean + shared * shared <= 0.35 * 0.35
}

// The other way about: each circle of a bundle adds so little along it that 20 can't pin a place.
proof fn bundle_is_loose(poles: [Direction], center: Direction, north: Direction, east: Direction) {
  require center.dot(north).abs() <= 1e-8 and identical(east, north.cross(center))

  spec known = summed(poles, north, east)
  claim if poles.size <= 20 { (known.mean - known.spread()).abs() <= 2000.0 }
  claim if poles.size <= 20 and is_bundle(poles, center) { known.mean - known.spread() <= 0.62 }

  if poles.size <= 20 {
    sums_are_bounded(poles, north, east)
    prove every heading: Direction {
      if heading.dot(center).abs() <= 1e-8 and run_toward(poles, heading) {
        known.mean - known.spread() <= 0.62
      }
    } by {
      this_bundle_is_loose(poles, heading, center, north, east)
    }
  }
}

proof fn this_bundle_is_loose(
  poles: [Direction],
  heading: Direction,
  center: Direction,
  north: Direction,
  east: Direction,
) {
  require north.dot(center).abs() <= 1e-8 and identical(east, north.cross(center))
  require poles.size <= 20 and heading.dot(center).abs() <= 1e-8 and run_toward(poles, heading)

  spec known = summed(poles, north, east)

  require known.is_under(23.0)

  claim known.mean - known.spread() <= 0.62

  sphere.frame_expands(north, center, east, heading, heading)
  sphere.unit_dot_is_small(heading, north)
  sphere.unit_dot_is_small(heading, east)
  spec flat = vec3(heading.dot(north), heading.dot(center), heading.dot(east))
  prove is_level(flat)
  spec way = way_along(flat)
  prove every pole in poles { share(pole.dot(north), pole.dot(east), way) <= 0.0306 } by {
    sphere.frame_expands(north, center, east, pole, heading)
    sphere.unit_dot_is_small(pole, north)
    sphere.unit_dot_is_small(pole, center)
    sphere.unit_dot_is_small(pole, east)
    share_is_small(vec3(pole.dot(north), pole.dot(center), pole.dot(east)), flat, pole.dot(heading))
  }

  small_shares_add_up(poles, north, east, way)
  no_way_is_worse(known, way)
}

// A heading at the center, given by its parts toward the north, the center and the east.
spec fn is_level(flat: Vector) -> Bool {
  flat.x.abs() <= 1.001
    and flat.y.abs() <= 1e-8
    and flat.z.abs() <= 1.001
    and (flat.dot(flat) - 1.0).abs() <= 2e-5
}

// It's shrunk a little, so that rounding can't make it longer than 1.
spec fn way_along(flat: Vector) -> Way {
  require is_level(flat)

  spec size = flat.x * flat.x + flat.z * flat.z
  spec (c, s) = (0.9999 * (flat.z * flat.z - flat.x * flat.x), -1.9998 * flat.x * flat.z)
  prove 0.9999 <= size <= 1.00003
  prove (c * c + s * s - 0.9999 * 0.9999 * size * size).abs() <= 1e-12
  prove c * c + s * s <= 1.0
  Way { c, s }
}

proof fn share_is_small(pole: Vector, flat: Vector, across: F64) {
  require pole.x.abs() <= 1.001, pole.y.abs() <= 1.001, pole.z.abs() <= 1.001, is_level(flat)
  require (pole.dot(flat) - across).abs() <= 1e-5 and across.abs() <= 0.174
  claim share(pole.x, pole.z, way_along(flat)) <= 0.0306

  spec overlap = pole.x * flat.x + pole.z * flat.z
  spec slack = 1.0 - 0.9999 * (flat.x * flat.x + flat.z * flat.z)
  spec mean = (pole.x * pole.x + pole.z * pole.z) / 2.0
  prove overlap.abs() <= 0.17402 and slack.abs() <= 1.3e-4
  prove (share(pole.x, pole.z, way_along(flat)) - 0.9999 * overlap * overlap - slack * mean).abs()
    <= 1e-12
}

proof fn small_shares_add_up(poles: [Direction], north: Direction, east: Direction, way: Way) {
  require poles.size <= 20
  require every pole in poles { share(pole.dot(north), pole.dot(east), way) <= 0.0306 }
  claim summed(poles, north, east).toward(way) <= F64(poles.size) * 0.0307

  if poles.last() is some(pole) {
    spec rest = poles[..poles.size - 1]
    small_shares_add_up(rest, north, east, way)
    sums_are_bounded(rest, north, east)
    sphere.unit_dot_is_small(pole, north)
    sphere.unit_dot_is_small(pole, east)
    one_more_small_share(summed(rest, north, east), pole.dot(north), pole.dot(east), way, rest.size)
  }
}

proof fn one_more_small_share(known: Knowledge, north: Part, east: Part, way: Way, count: Int) {
  require 0 <= count <= 20 and known.is_under(F64(count) * 1.1)
  require known.toward(way) <= F64(count) * 0.0307 and share(north, east, way) <= 0.0306
  claim known.plus(north, east).toward(way) <= F64(count + 1) * 0.0307

  share_is_added(known, north, east, way)
}

proof fn no_way_is_worse(known: Knowledge, way: Way) {
  require known.is_under(23.0)
  claim known.mean - known.spread() <= known.toward(way) + 0.001

  cauchy_schwarz(known.lean / 16.0, known.shared / 16.0, way, known.spread() / 16.0)
}

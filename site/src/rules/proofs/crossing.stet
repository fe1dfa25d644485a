// Why two circles that cross steeply pin a place down, whatever circles are added to them. Each
// circle adds a share to what's known in any one direction, and no share is negative.
part of crossing

type Part = F64 where it.abs() <= 1.001

// A direction on the sky, as the cosine and the sine of twice its compass angle.
data Way { c: Part, s: Part } where c * c + s * s <= 1.000001

spec fn summed(poles: [Direction], north: Direction, east: Direction) -> Knowledge {
  pole = poles.last() else return Knowledge {}
  summed(poles[..poles.size - 1], north, east).plus(pole.dot(north), pole.dot(east))
}

spec fn Knowledge.toward(self, way: Way) -> F64 { @mean - way.c * @lean - way.s * @shared }

spec fn Knowledge.is_under(self, limit: F64) -> Bool {
  @mean.abs() <= limit and @lean.abs() <= limit and @shared.abs() <= limit
}

spec fn share(north: F64, east: F64, way: Way) -> F64 {
  (north * north + east * east) / 2.0
    - way.c * ((north * north - east * east) / 2.0)
    - way.s * (north * east)
}

proof fn steep_pair_pins(poles: [Direction], center: Direction, north: Direction, east: Direction) {
  require center.dot(north).abs() <= 1e-8 and identical(east, north.cross(center))

  spec known = summed(poles, north, east)
  claim if poles.size <= 500 and has_steep_pair(poles, center) {
    0.637 <= known.mean - known.spread() <= 2000.0
  }

  prove every later in 0..poles.size {
    every earlier in 0..later {
      if poles.size <= 500 and cross_steeply(poles[earlier], poles[later], center) {
        0.637 <= known.mean - known.spread() <= 2000.0
      }
    }
  } by {
    if poles.size <= 500 and cross_steeply(poles[earlier], poles[later], center) {
      this_pair_pins(poles, earlier, later, center, north, east)
    }
  }
}

proof fn this_pair_pins(
  poles: [Direction],
  earlier: Int,
  later: Int,
  center: Direction,
  north: Direction,
  east: Direction,
) {
  require north.dot(center).abs() <= 1e-8 and identical(east, north.cross(center))
  require 0 <= earlier < later < poles.size <= 500
  require cross_steeply(poles[earlier], poles[later], center)

  spec known = summed(poles, north, east)
  claim 0.637 <= known.mean - known.spread() <= 2000.0

  sums_are_bounded(poles, north, east)
  prove known.is_under(600.0)
  spec way = worst_way(known)
  pair_has_a_share(poles[earlier], poles[later], center, north, east, way)
  shares_add_up(poles, earlier, later, north, east, way)
}

proof fn sums_are_bounded(poles: [Direction], north: Direction, east: Direction) {
  require poles.size <= 500
  claim summed(poles, north, east).is_under(F64(poles.size) * 1.1)

  if poles.last() is some(pole) {
    spec rest = poles[..poles.size - 1]
    sums_are_bounded(rest, north, east)
    sphere.unit_dot_is_small(pole, north)
    sphere.unit_dot_is_small(pole, east)
    one_more_is_bounded(summed(rest, north, east), pole.dot(north), pole.dot(east), rest.size)
  }
}

proof fn one_more_is_bounded(known: Knowledge, north: Part, east: Part, count: Int) {
  require 0 <= count <= 500 and known.is_under(F64(count) * 1.1)
  claim known.plus(north, east).is_under(F64(count + 1) * 1.1)
}

spec fn worst_way(known: Knowledge) -> Way {
  require known.is_under(600.0)
  claim (known.toward(result) - (known.mean - known.spread())).abs() <= 0.0011
  claim known.mean - known.spread() <= 2000.0

  if known.spread() < 0.001 { return Way { c: 0.0, s: 0.0 } }
  spec (c, s) = (known.lean / known.spread(), known.shared / known.spread())
  prove c * c + s * s <= 1.000001
  Way { c, s }
}

spec fn share_at(poles: [Direction], at: Int, north: Direction, east: Direction, way: Way) -> F64 {
  if 0 <= at < poles.size { share(poles[at].dot(north), poles[at].dot(east), way) } else { 0.0 }
}

proof fn shares_add_up(
  poles: [Direction],
  earlier: Int,
  later: Int,
  north: Direction,
  east: Direction,
  way: Way,
) {
  require 0 <= earlier < later and poles.size <= 500

  spec (first, second) =
    (share_at(poles, earlier, north, east, way), share_at(poles, later, north, east, way))
  claim first.abs() <= 4.0 and second.abs() <= 4.0
  claim has_shares(summed(poles, north, east), way, first, second, poles.size)

  if poles.last() is some(pole) {
    spec rest = poles[..poles.size - 1]
    shares_add_up(rest, earlier, later, north, east, way)
    sums_are_bounded(rest, north, east)
    sphere.unit_dot_is_small(pole, north)
    sphere.unit_dot_is_small(pole, east)
    one_more_share(
      summed(rest, north, east),
      pole.dot(north),
      pole.dot(east),
      way,
      share_at(rest, earlier, north, east, way),
      share_at(rest, later, north, east, way),
      rest.size,
    )
  }
}

// What's known this way is at least two circles' shares, less the rounding of `count` sums.
spec fn has_shares(known: Knowledge, way: Way, first: F64, second: F64, count: Int) -> Bool {
  known.toward(way) >= first + second - F64(count) * 6e-6
}

proof fn one_more_share(
  known: Knowledge,
  north: Part,
  east: Part,
  way: Way,
  first: F64,
  second: F64,
  count: Int,
) {
  require 0 <= count <= 500,
    known.is_under(F64(count) * 1.1),
    first.abs() <= 4.0,
    second.abs() <= 4.0
  require has_shares(known, way, first, second, count)

  spec (more, added) = (known.plus(north, east), share(north, east, way))
  claim added.abs() <= 4.0 and has_shares(more, way, first, second, count + 1)
  claim if first == 0.0 { has_shares(more, way, added, second, count + 1) }
  claim if second == 0.0 { has_shares(more, way, first, added, count + 1) }

  prove known.is_under(600.0)
  share_is_added(known, north, east, way)
  share_is_not_negative(north, east, way)
}

proof fn share_is_added(known: Knowledge, north: Part, east: Part, way: Way) {
  require known.is_under(600.0)

  spec added = share(north, east, way)
  claim (known.plus(north, east).toward(way) - known.toward(way) - added).abs() <= 1e-10
}

proof fn share_is_not_negative(north: Part, east: Part, way: Way) {
  claim share(north, east, way) >= -5.5e-6

  spec (mean, lean) = ((north * north + east * east) / 2.0, (north * north - east * east) / 2.0)
  cauchy_schwarz(lean, north * east, way, mean)
}

proof fn cauchy_schwarz(x: F64, y: F64, way: Way, length: F64) {
  require x.abs() <= 3.0, y.abs() <= 3.0, 0.0 <= length <= 3.0
  require x * x + y * y <= length * length + 1e-13
  claim way.c * x + way.s * y <= length + 5e-6

  spec (along, across) = (way.c * x + way.s * y, way.c * y - way.s * x)
  root_is_bounded(along, across, way.c * way.c + way.s * way.s, x * x + y * y, length)
}

proof fn root_is_bounded(along: F64, across: F64, unit: F64, square: F64, length: F64) {
  require along.abs() <= 7.0, across.abs() <= 7.0, 0.0 <= unit <= 1.000001, 0.0 <= length <= 3.0
  require 0.0 <= square <= length * length + 1e-13
  require (along * along + across * across - unit * square).abs() <= 1e-12
  claim along <= length + 5e-6
}

proof fn pair_has_a_share(
  a: Direction,
  b: Direction,
  center: Direction,
  north: Direction,
  east: Direction,
  way: Way,
) {
  require north.dot(center).abs() <= 1e-8 and identical(east, north.cross(center))
  require cross_steeply(a, b, center)
  claim share(a.dot(north), a.dot(east), way) + share(b.dot(north), b.dot(east), way) >= 0.642

  sphere.frame_expands(north, center, east, a, a)
  sphere.frame_expands(north, center, east, b, b)
  sphere.frame_expands(north, center, east, a, b)
  sphere.unit_dot_is_small(a, north)
  sphere.unit_dot_is_small(a, east)
  sphere.unit_dot_is_small(b, north)
  sphere.unit_dot_is_small(b, east)
  flat_pair_has_a_share(
    vec3(a.dot(north), a.dot(center), a.dot(east)),
    vec3(b.dot(north), b.dot(center), b.dot(east)),
    a.dot(a),
    b.dot(b),
    a.dot(b),
    way,
  )
}

// The same, with each pole given by its parts toward the north, the center and the east.
proof fn flat_pair_has_a_share(a: Vector, b: Vector, a_a: F64, b_b: F64, a_b: F64, way: Way) {
  require a.x.abs() <= 1.001, a.y.abs() <= 0.0872, a.z.abs() <= 1.001, (a_a - 1.0).abs() <= 1e-6
  require b.x.abs() <= 1.001, b.y.abs() <= 0.0872, b.z.abs() <= 1.001, (b_b - 1.0).abs() <= 1e-6
  require (a.dot(a) - a_a).abs() <= 1e-5 and (b.dot(b) - b_b).abs() <= 1e-5
  require (a.dot(b) - a_b).abs() <= 1e-5 and a_b.abs() <= 0.3421
  claim share(a.x, a.z, way) + share(b.x, b.z, way) >= 0.642

  spec (a_size, b_size) = (a.x * a.x + a.z * a.z, b.x * b.x + b.z * b.z)
  spec lean = (a.x * a.x - a.z * a.z) / 2.0 + (b.x * b.x - b.z * b.z) / 2.0
  spec (shared, overlap) = (a.x * a.z + b.x * b.z, a.x * b.x + a.z * b.z)
  prove 0.99238 <= a_size <= 1.00002 and 0.99238 <= b_size <= 1.00002
  prove overlap.abs() <= 0.34972
  pair_spread(lean, shared, (a_size - b_size) / 2.0, overlap)
  cauchy_schwarz(lean, shared, way, 0.35)
}

proof fn pair_spread(lean: F64, shared: F64, gap: F64, overlap: F64) {
  require lean.abs() <= 3.0, shared.abs() <= 3.0, gap.abs() <= 0.004, overlap.abs() <= 0.34972
  require (lean * lean + shared * shared - gap * gap - overlap * overlap).abs() <= 1e-12
  claim lean * lean + shared * shared <= 0.35 * 0.35
}

// The steps from a group's tracks to the poles that the ellipse is worked out from.
part of fit

proof fn squares_are_small(misses: [F64]) {
  claim if misses.size <= 500 and every miss in misses { miss.abs() <= 1.25 } {
    0.0 <= misses.sum(miss => miss.powi(2)) <= F64(misses.size) * 1.6
  }
}

proof fn steep_tracks_cross(a: GreatCircle, b: GreatCircle, place: Direction) {
  require leads_back_to(a, place, 5.0) and leads_back_to(b, place, 5.0)
  require a.pole().dot(b.pole()).abs() <= 0.3421
  claim cross_steeply(a.pole(), b.pole(), place) and not are_nearly_parallel(a, b)

  order_is_no_matter(place, a.pole())
}

proof fn order_is_no_matter(a: Direction, b: Direction) {
  claim (a.dot(b) - b.dot(a)).abs() <= 1e-14
}

proof fn one_pair_is_spare(poles: [Direction], place: Direction, a: Pair, b: Pair) {
  require a.0 < a.1 < poles.size and cross_steeply(poles[a.0], poles[a.1], place)
  require b.0 < b.1 < poles.size and cross_steeply(poles[b.0], poles[b.1], place)
  require a.0 != b.0 and a.0 != b.1 and a.1 != b.0 and a.1 != b.1
  claim has_spare_pair(poles, place)
}

proof fn one_other_crosses(poles: [Direction], aside: Size, heading: Direction) {
  require aside < poles.size
    and not crossing.run_toward(poles[..aside] + poles[aside + 1..], heading)
  claim any at in 0..poles.size { at != aside and poles[at].dot(heading).abs() > 0.174 }

  prove every pole in poles { pole.dot(heading).abs() <= 1.00001 } by {
    sphere.unit_dot_is_small(pole, heading)
  }
}

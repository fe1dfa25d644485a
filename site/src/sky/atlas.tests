test "a shower is named after the nearest constellation" {
  sources = [sphere.place(17.5, 56.0), sphere.place(7.5, 33.0), sphere.place(10.2, 22.0)]
  expect shower_names(sources) == ["Draconids", "Geminids", "Leonids"]
}

test "two showers in one constellation get different names" {
  expect shower_names([sphere.place(1.0, 60.0), sphere.place(0.15, 60.0)])
    == ["Cassiopeiids", "Cepheids"]
}

test "no line of a constellation is long enough to be a slip in the catalog" {
  expect constellations.size == 36
  for line in constellations.flat_map(figure => figure.lines) {
    for i in 1..line.size { expect separation(line[i - 1], line[i]) < 22.0 }
  }
}

test "the Milky Way runs through Cassiopeia, and far from Arcturus" {
  expect milky_way().miss(sphere.place(0.95, 60.7)) < 3.0
  expect milky_way().miss(sphere.place(14.26, 19.2)) > 60.0
}

// The stars. The constellations are the real ones, roughly placed, and the faint stars are made up.
import random
import ../rules/sphere { Direction, GreatCircle, separation }

pub data Star { place: Direction, magnitude: F64 }

// Each of the `lines` joins some stars in turn.
pub data Constellation {
  name: Text,
  shower_name: Text,
  stars: List<Star>,
  lines: List<List<Direction>>,
}

// A constellation takes three lines there: its name and that of its showers, then each star's right
// ascension, declination and magnitude, and then the stars that are joined, by their positions.
const catalog: Str = embed "constellations.txt"

pub const constellations: List<Constellation> =
  catalog.split_text("\n\n").list().map(read_constellation)

fn read_constellation(entry: Str) -> Constellation {
  [names, stars_line, joins] = entry.lines() else panic("a constellation takes three lines")
  (name, some(shower_name)) = names.cut_text(", ") else panic("a constellation has two names")
  stars = stars_line.split(',').list().map(read_star)
  lines =
    joins.split(',').list().map(line => numbers(line).map(at => stars[at.to_int_clamped()].place))
  Constellation { name, shower_name, stars, lines }
}

fn read_star(text: Str) -> Star {
  [hours, declination, magnitude] = numbers(text) else panic("a star has three numbers")
  Star { place: sphere.place(hours, declination), magnitude }
}

fn numbers(text: Str) -> List<F64> {
  text.words().list().map(word => word.to_float() else panic("the catalog has a bad number"))
}

pub fn Constellation.middle(self) -> Direction {
  var sum = sphere.Vector.zero()
  for star in @stars { sum += star.place }
  sphere.toward(sum) else panic("a constellation is on one side of the sky")
}

fn Constellation.distance(self, place: Direction) -> F64 {
  @stars.map(star => separation(star.place, place)).min() else 180.0
}

// As astronomers do, this names each shower after the constellation that's nearest to its source.
// If an earlier shower has that name, it takes the next nearest.
pub fn shower_names(sources: [Direction]) -> List<Text> {
  var names = List<Text>()
  for source in sources {
    free = constellations.filter(figure => not names.has(figure.shower_name))
    nearest = free.min_by(figure => figure.distance(source)) else panic("there are names to spare")
    names.push(nearest.shower_name)
  }

  names
}

// The middle of the Milky Way, going from the galaxy's center.
pub fn milky_way() -> GreatCircle {
  GreatCircle.through(sphere.place(17.76, -28.9), sphere.place(21.2, 48.3))
    else panic("they're apart")
}

// A place that's `along` the Milky Way, and `aside` from its middle.
pub fn in_milky_way(along: F64, aside: F64) -> Direction {
  band = milky_way()
  GreatCircle { origin: band.at(along), heading: band.pole() }.at(aside)
}

// The same faint stars every time, of which half crowd into the Milky Way.
pub fn faint_stars(count: Size) -> List<Star> {
  var rng = random.new(1833), stars = List<Star>()
  for i in 0..count {
    aside = if i % 2 == 0 {
      7.0 * rng.normal()
    } else {
      (2.0 * rng.float() - 1.0).asin().to_degrees()
    }

    stars.push(Star {
      place: in_milky_way(360.0 * rng.float(), aside),
      magnitude: 6.5 - 2.2 * rng.float().powi(3),
    })
  }

  stars
}

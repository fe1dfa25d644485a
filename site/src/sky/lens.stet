// Maps the sky to the canvas as a fisheye lens would see it from the ground, with north at the top
// and so east on the left. The map is stereographic, which keeps the angles at which tracks cross.
import vectors { Vec2, vec2 }
import ../rules/horizon { Horizon }
import ../rules/sphere { Arc, Direction, cosine, sine }

pub type Point = Vec2<F64>

// The zenith is drawn at `center`, and the horizon is `radius` pixels from it.
pub data Lens { horizon: Horizon, center: Point, radius: F64 }

// The place straight down would be infinitely far off, so the map stops short of it.
fn Lens.stretch(self, place: Direction) -> F64 {
  @radius / max(1.0 + place.dot(@horizon.zenith), 0.01)
}

pub fn Lens.point(self, place: Direction) -> Point {
  @center - vec2(place.dot(@horizon.east), place.dot(@horizon.north)) * @stretch(place)
}

pub fn Lens.place(self, point: Point) -> Direction {
  flat = (@center - point) / @radius
  spread = flat.length_squared()
  level = @horizon.east * flat.x + @horizon.north * flat.y
  (level * 2.0 + @horizon.zenith * (1.0 - spread)) / (1.0 + spread)
}

pub fn Lens.pixels_a_degree(self, place: Direction) -> F64 { @stretch(place).to_radians() }

// A circle on the sky is drawn as a circle too, though round another center. This gives that center
// and the radius, for a circle that doesn't take in the place straight down.
pub fn Lens.circle(self, place: Direction, degrees: F64) -> (Point, F64) {
  scale = @radius / (cosine(degrees) + place.dot(@horizon.zenith))
  flat = vec2(place.dot(@horizon.east), place.dot(@horizon.north))
  (@center - flat * scale, sine(degrees) * scale)
}

// How far a point is from a short arc, as that's drawn.
pub fn Lens.pixels_from(self, arc: Arc, point: Point) -> F64 {
  (start, end) = (@point(arc.start), @point(arc.end))
  share = (point - start).dot(end - start) / max((end - start).length_squared(), 1e-9)
  (point - start.mix(end, share.clamp(0.0, 1.0))).length()
}

// Whether the sky is drawn so small, as on a phone, that words would crowd it.
pub fn Lens.is_small(self) -> Bool { @radius < 230.0 }

// Places far below the horizon are too stretched to be worth drawing.
pub fn Lens.reaches(self, place: Direction) -> Bool { place.dot(@horizon.zenith) > -0.8 }

// How far from the chart's zenith a meteor can be drawn, in horizons' radii, with a little to
// spare. The farthest are those that fall low down at dusk or dawn.
const reach_sideways = 1.65
const reach_north = 1.33

// Many fall along the southern edge, so there it leaves room for their ends too.
const reach_south = 1.0

// Fits the sky to a canvas. At an `openness` of 0 the horizon fills it. At 1 there's room for the
// middle of every meteor in a night.
pub fn Lens.fitted(horizon: Horizon, size: Point, openness: F64) -> Lens {
  margin = 22.0
  dome = max(min(size.x, size.y) / 2.0 - margin, 1.0)
  chart = max(min(size.x / (2.0 * reach_sideways), size.y / (reach_north + reach_south)), 1.0)
  center = size / 2.0 + vec2(0.0, (reach_north - reach_south) / 2.0 * chart * openness)
  Lens { horizon, center, radius: dome + (chart - dome) * openness }
}

// Paints what's behind the meteors: the sky's glow, the stars, any clouds, and the ground round the
// edge.
import browser
import random
import vectors { vec2 }
import ../rules/horizon { Bearing }
import ../rules/sphere { cosine, sine }
import ../rules/weather { Cloud }
import ../sky/atlas { Star }
import ../sky/lens { Lens, Point }
import ./clouds
import ./pen { Pen, add_line, dot, glow, write }

// The three numbers go from 0 to 1. `ground` and `figures` say how plainly those are drawn, and the
// clouds fade with the ground. `coming_clouds` are only outlined.
pub data Backdrop {
  lens: Lens,
  size: Point,
  ground: F64,
  figures: F64,
  twilight: F64,
  clouds: List<Cloud> = [],
  coming_clouds: List<Cloud> = [],
}

pub fn paint(pen: Pen, scene: Backdrop, faint_stars: [Star]) {
  paint_air(pen, scene)
  paint_milky_way(pen, scene.lens)
  paint_faint_stars(pen, scene, faint_stars)
  pen.global_alpha = scene.figures
  paint_figures(pen, scene.lens)
  pen.global_alpha = 1
  paint_bright_stars(pen, scene.lens)
  if scene.ground > 0.0 {
    pen.global_alpha = scene.ground
    clouds.paint(pen, scene.lens, scene.clouds)
    clouds.paint_outlines(pen, scene.lens, scene.coming_clouds)
    paint_ground(pen, scene)
    paint_compass(pen, scene.lens)
    pen.global_alpha = 1
  }
}

// The air is darkest overhead, and toward dawn it warms in the east.
fn paint_air(pen: Pen, scene: Backdrop) {
  (center, radius) = (scene.lens.center, scene.lens.radius)
  pen.fill_style = "#060a1a"
  pen.fill_rect(0, 0, scene.size.x, scene.size.y)
  pen.global_alpha = 0.3 + 0.7 * scene.ground
  reach = radius * (2.0 - scene.ground)
  haze = pen.create_radial_gradient(center.x, center.y, 0, center.x, center.y, reach)
  haze.add_color_stop(0, "#070c20")
  haze.add_color_stop(0.65, "#0c1634")
  haze.add_color_stop(0.88, "#16284c")
  haze.add_color_stop(1, "#2a4568")
  pen.fill_style = haze
  pen.fill_rect(0, 0, scene.size.x, scene.size.y)
  pen.global_alpha = scene.ground * scene.twilight
  sunrise = center + vec2(-1.15 * radius, 0.15 * radius)
  glow(pen, sunrise, 1.5 * radius, "90 120 200", 0.6)
  glow(pen, sunrise, 0.75 * radius, "255 160 100", 0.95)
  pen.global_alpha = 1
}

// Overlapping clouds, which are warmer and brighter toward the galaxy's center.
fn paint_milky_way(pen: Pen, lens: Lens) {
  var rng = random.new(2)
  for step in 0..120 {
    along = F64(step) * 3.0
    place = atlas.in_milky_way(along, 3.5 * rng.normal())
    (width, strength) = (6.0 + 9.0 * rng.float(), 0.05 + 0.015 * cosine(along))
    if not lens.reaches(place) { continue }
    color = if cosine(along) > 0.5 { "205 190 200" } else { "150 170 230" }
    glow(pen, lens.point(place), width * lens.pixels_a_degree(place), color, strength)
  }
}

fn paint_faint_stars(pen: Pen, scene: Backdrop, stars: [Star]) {
  // Where the sky is drawn small, the stars are crowded, and so they're dimmed.
  strength = min(scene.lens.radius / 300.0, 1.0)
  pen.fill_style = "#cfdaff"
  for star in stars {
    point = scene.lens.point(star.place)
    if not (0.0 <= point.x <= scene.size.x and 0.0 <= point.y <= scene.size.y) { continue }
    side = 1.0 + (6.5 - star.magnitude) * 0.25
    pen.global_alpha = strength * (7.5 - star.magnitude) * 0.22
    pen.fill_rect(point.x - side / 2.0, point.y - side / 2.0, side, side)
  }
}

fn paint_figures(pen: Pen, lens: Lens) {
  pen.begin_path()
  for line in atlas.constellations.flat_map(figure => figure.lines) { add_line(pen, lens, line) }
  pen.stroke_style = "rgb(130 155 220 / 0.2)"
  pen.line_width = 1
  pen.stroke()

  // On a small screen the names would crowd out the streaks, until it's zoomed in.
  if lens.is_small() { return }
  pen.font = "italic 11px Georgia, serif"
  pen.fill_style = "rgb(150 170 225 / 0.5)"
  for figure in atlas.constellations {
    write(pen, figure.name, lens.point(figure.middle()) + vec2(0.0, 10.0))
  }
}

fn paint_bright_stars(pen: Pen, lens: Lens) {
  scale = (lens.radius / 340.0).sqrt().clamp(0.7, 1.5)
  for star in atlas.constellations.flat_map(figure => figure.stars) {
    (point, radius) = (lens.point(star.place), scale * (2.5 - 0.38 * star.magnitude))
    if star.magnitude < 2.2 { glow(pen, point, 4.0 * radius, "190 210 255", 0.3) }
    pen.fill_style = if star.magnitude < 3.0 { "#f4f7ff" } else { "#bfcbee" }
    dot(pen, point, radius)
  }
}

// The ground is everything outside a skyline of hills and firs.
fn paint_ground(pen: Pen, scene: Backdrop) {
  pen.begin_path()
  pen.rect(0, 0, scene.size.x, scene.size.y)
  for i, bearing in skyline {
    point = scene.lens.point(scene.lens.horizon.direction(bearing))
    if i == 0 { pen.move_to(point.x, point.y) } else { pen.line_to(point.x, point.y) }
  }

  pen.fill_style = "#04060d"
  pen.fill(:evenodd)
}

const skyline: List<Bearing> = grow_skyline()

// A fir's right-hand outline from its tip down, as shares of its width and its height.
const fir = [(0.0, 1.0), (0.45, 0.62), (0.2, 0.64), (0.75, 0.3), (0.4, 0.32), (1.0, 0.0)]

fn grow_skyline() -> List<Bearing> {
  var rng = random.new(5), outline = List<Bearing>(), azimuth = 0.0
  while azimuth < 357.0 {
    hill = 1.2 + 0.5 * sine(3.0 * azimuth + 40.0) + 0.4 * sine(11.0 * azimuth)
    is_wooded = sine(4.0 * azimuth + 70.0) + sine(9.0 * azimuth) + 2.0 * rng.float() > 0.5
    height = if is_wooded { 1.2 + 5.0 * rng.float().powi(2) } else { 0.0 }
    width = 0.4 + 0.2 * height
    for (across, up) in fir.reversed().map(((x, y)) => (-x, y)) + fir[1..] {
      outline.push(Bearing {
        azimuth: azimuth + (1.0 + across) * width,
        altitude: hill + up * height,
      })
    }

    azimuth += 2.0 * width
  }

  outline
}

fn paint_compass(pen: Pen, lens: Lens) {
  pen.font = "600 12px system-ui, sans-serif"
  pen.fill_style = "#8c9ac4"
  for i, letter in ["N", "E", "S", "W"] {
    outward = vec2(-sine(F64(i) * 90.0), -cosine(F64(i) * 90.0))
    write(pen, letter, lens.center + outward * (lens.radius + 9.0))
  }
}

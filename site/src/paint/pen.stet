// Small shapes that the other painters share.
import browser
import math { tau }
import vectors { vec2 }
import ../rules/sphere { Direction, GreatCircle }
import ../sky/lens { Lens, Point }

pub type Pen = CanvasRenderingContext2D

// Wipes a canvas, and sizes it so that it's sharp when it's drawn on in CSS pixels.
pub fn fresh_pen(canvas: HTMLCanvasElement, size: Point, pixel_ratio: F64) -> Pen? {
  (width, height) =
    ((size.x * pixel_ratio).to_int_clamped(1, 8192), (size.y * pixel_ratio).to_int_clamped(1, 8192))
  if canvas.width != width or canvas.height != height {
    canvas.width = width
    canvas.height = height
  }

  pen = try canvas.get_context("2d")
  pen.reset()
  pen.scale(pixel_ratio, pixel_ratio)
  pen.line_cap = :round
  pen.line_join = :round
  pen.text_align = :center
  pen.text_baseline = :middle
  pen
}

pub fn add_circle(pen: Pen, center: Point, radius: F64) {
  pen.move_to(center.x + radius, center.y)
  pen.arc(center.x, center.y, radius, 0, tau)
}

// Adds four arms, which leave the center itself clear.
pub fn add_cross(pen: Pen, center: Point, gap: F64, reach: F64) {
  for arm in [vec2(1.0, 0.0), vec2(0.0, 1.0), vec2(-1.0, 0.0), vec2(0.0, -1.0)] {
    (inner, outer) = (center + arm * gap, center + arm * reach)
    pen.move_to(inner.x, inner.y)
    pen.line_to(outer.x, outer.y)
  }
}

pub fn dot(pen: Pen, center: Point, radius: F64) {
  pen.begin_path()
  add_circle(pen, center, radius)
  pen.fill()
}

// A soft patch of light. `color` is the inside of an rgb(), such as "255 200 150".
pub fn glow(pen: Pen, center: Point, radius: F64, color: Str, strength: F64) {
  fade = pen.create_radial_gradient(center.x, center.y, 0, center.x, center.y, radius)
  fade.add_color_stop(0, "rgb({color} / {strength})")
  fade.add_color_stop(0.45, "rgb({color} / {strength * 0.4})")
  fade.add_color_stop(1, "rgb({color} / 0)")
  pen.fill_style = fade
  dot(pen, center, radius)
}

// Adds a line through some places to the pen's path, with a gap where the lens doesn't reach.
pub fn add_line(pen: Pen, lens: Lens, places: [Direction]) {
  var is_down = false
  for place in places {
    point = lens.point(place)
    if is_down and lens.reaches(place) {
      pen.line_to(point.x, point.y)
    } else {
      pen.move_to(point.x, point.y)
    }

    is_down = lens.reaches(place)
  }
}

pub fn write(pen: Pen, text: Str, at: Point) { pen.fill_text(text, at.x, at.y) }

// Adds the first `length` degrees of a great circle, which the lens bends into a curve.
pub fn add_stretch(pen: Pen, lens: Lens, circle: GreatCircle, length: F64) {
  steps = (length / 4.0).ceil().to_int_clamped(1, 90)
  add_line(pen, lens, List.filled_by(steps + 1, i => circle.at(length * F64(i) / F64(steps))))
}

// Adds the circle that's some degrees from a place on the sky.
pub fn add_ring(pen: Pen, lens: Lens, center: Direction, radius: F64) {
  add_line(pen, lens, List.filled_by(73, i => GreatCircle.leaving(center, F64(i) * 5.0).at(radius)))
}

// Writes with a dark edge, so that the words can be read over tracks and stars.
pub fn label(pen: Pen, text: Str, at: Point, color: Str) {
  pen.stroke_style = "rgb(4 6 13 / 0.85)"
  pen.line_width = 4
  pen.stroke_text(text, at.x, at.y)
  pen.fill_style = color
  write(pen, text, at)
}

// Paints meteors as they look to the eye.
import browser
import ../rules/evidence { Flash }
import ../sky/lens { Lens, Point }
import ./colors
import ./pen { Pen }

// A streak is a needle that swells toward its head, so it shows which way the meteor flew.
pub fn paint_needle(pen: Pen, tail: Point, head: Point, width: F64) {
  side = (head - tail).perpendicular().normalize_or_zero() * (width / 2.0)
  (left, right) = (tail.mix(head, 0.82) + side, tail.mix(head, 0.82) - side)
  pen.begin_path()
  pen.move_to(tail.x, tail.y)
  pen.line_to(left.x, left.y)
  pen.line_to(head.x, head.y)
  pen.line_to(right.x, right.y)
  pen.fill()
}

// A needle in its speed's color, with a white core and a halo.
pub fn paint_glowing(pen: Pen, tail: Point, head: Point, width: F64, speed: F64) {
  pen.fill_style = colors.of_speed(speed, opacity: 0.16)
  paint_needle(pen, tail, tail.mix(head, 1.06), 2.8 * width)
  pen.fill_style = colors.of_speed(speed)
  paint_needle(pen, tail, head, width)
  pen.fill_style = "rgb(255 255 255 / 0.8)"
  paint_needle(pen, tail.mix(head, 0.4), head, 0.4 * width)
}

// A meteor shows for this much of an hour, which is about half a second on the screen.
pub const flash_time = 0.14

// A meteor in mid-flight. It crosses its path in the first half of its time, and then fades.
pub fn paint_flash(pen: Pen, lens: Lens, meteor: Flash, now: F64) {
  age = (now - meteor.time) / flash_time
  (tail, end) = (lens.point(meteor.path.start), lens.point(meteor.path.end))
  head = tail.mix(end, min(2.0 * age, 1.0))
  pen.global_alpha = (0.5 + 0.5 * meteor.brightness) * (2.0 - 2.0 * age).clamp(0.0, 1.0)
  paint_glowing(pen, tail, head, 1.3 + 2.0 * meteor.brightness, meteor.speed)
  pen.global_alpha = 1
}

// Paints the developed picture: every meteor that fell, stacked so that the stars stand still.
import browser
import vectors { vec2 }
import ../rules/night { Meteor, Origin, Shower }
import ../rules/sphere { GreatCircle, separation }
import ../sky/lens { Lens }
import ./colors
import ./meteors { paint_glowing, paint_needle }
import ./pen { Pen, add_circle, add_stretch, label }
import ./sources { Pin }

pub data NamedShower { name: Text, shower: Shower }

// Only the meteors between `from` and `until` are painted. With a `spotlight`, the others are
// faint.
pub data Exposure {
  lens: Lens,
  from: F64,
  until: F64,
  spotlight: Origin?,
  showers: List<NamedShower>,
  is_labeled: Bool,
  pins: List<Pin>,
}

pub fn paint(pen: Pen, scene: Exposure, fallen: [Meteor]) {
  // Light adds up, as it does on film.
  pen.global_composite_operation = :lighter
  for meteor in fallen {
    if not (scene.from <= meteor.time <= scene.until) { continue }
    if meteor.origin is :shower(index) {
      paint_thread(pen, scene, meteor, scene.showers[index].shower)
    }

    paint_meteor(pen, scene, meteor)
  }

  pen.global_composite_operation = :source_over
  pen.global_alpha = 1
  if not scene.is_labeled { return }
  for named in scene.showers { paint_source(pen, scene.lens, named) }
  for pin in scene.pins { sources.paint_pin(pen, scene.lens, pin, []) }
}

// A faint line back to the source. Together, a shower's threads make its source shine.
fn paint_thread(pen: Pen, scene: Exposure, meteor: Meteor, shower: Shower) {
  if scene.spotlight is some(origin) and origin != meteor.origin { return }
  circle = GreatCircle.through(shower.source, meteor.path.start) else return
  pen.begin_path()
  add_stretch(pen, scene.lens, circle, separation(shower.source, meteor.path.start))
  pen.global_alpha = if scene.spotlight is none { 0.05 } else { 0.08 }
  pen.stroke_style = colors.of_speed(shower.speed)
  pen.line_width = 1
  pen.stroke()
}

fn paint_meteor(pen: Pen, scene: Exposure, meteor: Meteor) {
  if not scene.lens.reaches(meteor.path.start) { return }
  (tail, head) = (scene.lens.point(meteor.path.start), scene.lens.point(meteor.path.end))
  width = (0.9 + 1.9 * meteor.brightness) * (scene.lens.radius / 300.0).sqrt()
  pen.global_alpha = match scene.spotlight {
    none => 0.3 + 0.7 * meteor.brightness
    some(origin) => if origin == meteor.origin { 0.95 } else { 0.07 }
  }

  if meteor.origin == :stray {
    pen.fill_style = "#8f9bbd"
    paint_needle(pen, tail, head, width)
  } else {
    paint_glowing(pen, tail, head, width, meteor.speed)
  }
}

fn paint_source(pen: Pen, lens: Lens, named: NamedShower) {
  (center, color) = (lens.point(named.shower.source), colors.of_speed(named.shower.speed))
  pen.begin_path()
  add_circle(pen, center, 7.0)
  pen.stroke_style = color
  pen.line_width = 2
  pen.stroke()
  pen.font = "italic {if lens.is_small() { 13 } else { 17 }}px Georgia, serif"
  label(pen, named.name, center + vec2(0.0, 26.0), "white")
}

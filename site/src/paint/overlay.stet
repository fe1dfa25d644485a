// Paints the player's work over the stars: the camera's frame, the streaks and their tracks.
import browser
import ../rules/camera { Streak, field_radius }
import ../rules/night { Meteor }
import ../rules/sphere { Direction, GreatCircle, cosine, sine }
import ../sky/lens { Lens }
import ./colors
import ./meteors
import ./pen { Pen, add_line, add_ring }

// `reach` is how many degrees of the streak's track to draw.
pub data Trace { streak: Streak, reach: F64 }

pub data Frame { center: Direction, is_open: Bool }

pub data Overlay { lens: Lens, traces: List<Trace>, frame: Frame?, now: F64, flashes: List<Meteor> }

pub fn paint(pen: Pen, scene: Overlay) {
  if scene.frame is some(frame) { paint_frame(pen, scene.lens, frame) }
  for trace in scene.traces { paint_track(pen, scene.lens, trace) }
  for trace in scene.traces { paint_streak(pen, scene.lens, trace) }
  for meteor in scene.flashes { meteors.paint_flash(pen, scene.lens, meteor, scene.now) }
}

fn paint_frame(pen: Pen, lens: Lens, frame: Frame) {
  pen.begin_path()
  add_ring(pen, lens, frame.center, field_radius)
  pen.fill_style = "rgb(255 225 180 / {if frame.is_open { 0.12 } else { 0.05 }})"
  pen.fill()
  for quarter in 0..4 {
    spoke = GreatCircle.through(frame.center, lens.horizon.north) else break
    tick = spoke.twisted(90.0 * F64(quarter))
    add_line(pen, lens, [tick.at(field_radius - 2.5), tick.at(field_radius + 2.0)])
    add_line(pen, lens, [tick.at(0.6), tick.at(1.8)])
  }

  pen.stroke_style = colors.brass
  pen.line_width = if frame.is_open { 2.5 } else { 1.5 }
  pen.stroke()
}

fn paint_track(pen: Pen, lens: Lens, trace: Trace) {
  steps = (trace.reach / 3.0).ceil().to_int_clamped(1, 60)
  pen.begin_path()
  add_line(
    pen,
    lens,
    List.filled_by(steps + 1, i => trace.streak.track.at(trace.reach * F64(i) / F64(steps))),
  )
  pen.stroke_style = colors.of_speed(F64(trace.streak.speed), opacity: 0.35)
  pen.line_width = 1
  pen.stroke()
}

fn paint_streak(pen: Pen, lens: Lens, trace: Trace) {
  path = trace.streak.path()
  if not lens.reaches(path.start) { return }
  width = 3.0 + 2.0 * trace.streak.brightness
  meteors.paint_glowing(
    pen,
    lens.point(path.start),
    lens.point(path.end),
    width,
    F64(trace.streak.speed),
  )
}

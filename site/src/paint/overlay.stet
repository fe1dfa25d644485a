// Paints the player's work over the stars: the camera's frame, the streaks and their tracks.
import browser
import vectors { vec2 }
import ../rules/camera { Streak, field_radius }
import ../rules/evidence { Flash }
import ../rules/notebook { Group, ring_radius }
import ../rules/sphere { Direction, GreatCircle }
import ../sky/lens { Lens, Point }
import ./colors
import ./meteors
import ./pen { Pen, add_cross, add_line, add_ring, add_stretch, label }
import ./sources { Guess, Pin }

// How a streak is shown. `active` is for the group that's being worked on, `filed` for the other
// groups, `muted` for speeds that aren't being looked at, and `offered` for what the tool would act
// on. The columns are the track's width and opacity, and the streak's opacity.
pub table Look | width: F64 | track: F64 | streak: F64 {
  loose        | 1.0        | 0.4        | 1.0
  active       | 1.3        | 0.8        | 1.0
  filed        | 0.0        | 0.0        | 0.45
  muted        | 0.0        | 0.0        | 0.15
  offered      | 2.2        | 1.0        | 1.0
}

// `reach` is how many degrees of the streak's track to draw.
pub data Trace { streak: Streak, look: Look, group: Group?, reach: F64 }

// What's drawn at the pointer: the ring that gathers or else a cross, and a few words. The arrow
// keys have no other pointer.
pub data Cursor { point: Point, has_ring: Bool, words: Text }

pub data Frame { center: Direction, is_open: Bool }

pub data Overlay {
  lens: Lens,
  traces: List<Trace>,
  guesses: List<Guess>,
  pins: List<Pin>,
  frame: Frame?,
  cursor: Cursor?,
  now: F64,
  flashes: List<Flash>,
}

pub fn paint(pen: Pen, scene: Overlay) {
  if scene.frame is some(frame) { paint_frame(pen, scene.lens, frame) }
  for trace in scene.traces { paint_track(pen, scene.lens, trace) }
  for trace in scene.traces { paint_streak(pen, scene.lens, trace) }
  for guess in scene.guesses { sources.paint_guess(pen, scene.lens, guess) }
  for pin in scene.pins { sources.paint_pin(pen, scene.lens, pin, scene.guesses) }
  for meteor in scene.flashes { meteors.paint_flash(pen, scene.lens, meteor, scene.now) }
  if scene.cursor is some(cursor) { paint_cursor(pen, scene.lens, cursor) }
}

fn paint_frame(pen: Pen, lens: Lens, frame: Frame) {
  pen.begin_path()
  add_ring(pen, lens, frame.center, field_radius)
  pen.fill_style = "rgb(255 225 180 / {if frame.is_open { 0.12 } else { 0.05 }})"
  pen.fill()
  for quarter in 0..4 {
    spoke = GreatCircle.through(frame.center, lens.horizon.north) else break
    tick = spoke.twisted(90.0 * F64(quarter))
    add_line(pen, lens, [tick.at(field_radius - 2.5), tick.at(field_radius + 2.0)])
    add_line(pen, lens, [tick.at(0.6), tick.at(1.8)])
  }

  pen.stroke_style = colors.brass
  pen.line_width = if frame.is_open { 2.5 } else { 1.5 }
  pen.stroke()
}

fn paint_track(pen: Pen, lens: Lens, trace: Trace) {
  if trace.look.track == 0.0 { return }
  pen.begin_path()
  add_stretch(pen, lens, trace.streak.track, trace.reach)
  pen.stroke_style = colors.of_speed(F64(trace.streak.speed))
  pen.global_alpha = trace.look.track
  pen.line_width = trace.look.width
  pen.stroke()
  pen.global_alpha = 1
}

// A streak in the group that's being worked on has the group's letter just ahead of it.
fn paint_streak(pen: Pen, lens: Lens, trace: Trace) {
  (path, speed) = (trace.streak.path(), F64(trace.streak.speed))
  if not lens.reaches(path.start) { return }
  (tail, head) = (lens.point(path.start), lens.point(path.end))
  pen.global_alpha = trace.look.streak
  meteors.paint_glowing(pen, tail, head, 3.0 + 2.0 * trace.streak.brightness, speed)
  if trace.group is some(group) and trace.look != :filed {
    pen.font = "600 10px system-ui, sans-serif"
    label(pen, group.letter, head + (head - tail).normalize_or_zero() * 8.0, colors.of_speed(speed))
  }

  pen.global_alpha = 1
}

fn paint_cursor(pen: Pen, lens: Lens, cursor: Cursor) {
  var clearance = 20.0
  pen.begin_path()
  if cursor.has_ring {
    place = lens.place(cursor.point)
    add_ring(pen, lens, place, ring_radius)
    clearance = 14.0 + ring_radius * lens.pixels_a_degree(place)
  } else {
    add_cross(pen, cursor.point, 3.0, 8.0)
  }

  pen.stroke_style = "white"
  pen.line_width = 1.5
  pen.stroke()
  pen.font = "600 13px system-ui, sans-serif"
  label(pen, cursor.words, cursor.point - vec2(0.0, clearance), "white")
}

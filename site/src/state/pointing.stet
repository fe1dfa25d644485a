// What the pointer does on the sky.
import vectors { vec2 }
import extra/gestures
import ../rules/camera { Aim, Streak }
import ../sky/lens { Point }
import ./sorting
import ./viewing
import ./watch

// A streak can be picked from this many pixels away.
const picking_range = 18.0

var pointers = gestures.Pointers.new()

// Where the tool is hovering. A finger doesn't hover.
pub var cursor: Point? = none

// The streaks that the tool would act on.
pub live offered: List<Int> = match (sorting.tool, @cursor) {
  (some(:gather), some(point)) => sorting.gatherable(viewing.lens.place(point))
  (some(:pick), some(point)) => if streak_near(point) is some(streak) { [streak] } else { [] }
  else => []
}

pub fn press(event: PointerEvent) {
  if event.button == 0 { @pointers.press(event) }
}

pub fn cancel(event: PointerEvent) { @pointers.cancel(event) }
pub fn leave() { @cursor = none }

// A drag carries the camera, or else the whole view.
pub fn move(event: PointerEvent) {
  point = vec2(event.x, event.y)
  @cursor = if event.touch { none } else { point }
  motion = @pointers.move(event) else return
  if motion.pointer_count == 1 and sorting.tool == :aim {
    aim_at(point)
  } else {
    viewing.follow(motion)
  }
}

pub fn lift(event: PointerEvent) {
  if @pointers.lift(event) { use_tool(vec2(event.x, event.y)) }
}

pub fn turn_wheel(event: PointerEvent) { viewing.follow(gestures.wheel(event, always_zooms: true)) }

fn use_tool(point: Point) {
  match sorting.tool else return {
    :aim => aim_at(point)
    :gather => sorting.gather(viewing.lens.place(point))
    :pick => if streak_near(point) is some(streak) { sorting.toggle(streak) }
    :mark => sorting.mark_source(sorting.group, viewing.lens.place(point))
  }
}

fn aim_at(point: Point) {
  watch.point_camera(Aim.nearest_to(viewing.lens.horizon.bearing(viewing.lens.place(point))))
  viewing.look(:present)
}

fn streak_near(point: Point) -> Int? {
  var nearest: Int? = none, least = picking_range
  for at, streak in watch.streaks {
    if not sorting.band.has(streak.speed) { continue }
    distance = viewing.lens.pixels_from(streak.path(), point)
    if distance < least { (nearest, least) = (at, distance) }
  }

  nearest
}

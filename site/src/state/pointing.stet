// What the pointer and the arrow keys do on the sky.
import vectors { vec2 }
import extra/gestures { Motion }
import ../rules/camera { Aim }
import ../rules/sphere { Direction, separation }
import ../sky/lens { Point }
import ./session
import ./sorting
import ./viewing
import ./watch

// A streak can be picked from this many pixels away.
const picking_range = 18.0

var pointers = gestures.Pointers.new()
var holds_camera = false

// Where the tool is hovering. A finger doesn't hover.
pub var cursor: Point? = none

// The streaks that the tool would act on.
pub live offered: List<Int> = match (sorting.tool, @cursor) {
  (some(:gather), some(point)) => {
    place = viewing.lens.place(point)
    if sorting.destination(place) is none { [] } else { sorting.gatherable(place) }
  }
  (some(:pick), some(point)) => if streak_near(point) is some(streak) { [streak] } else { [] }
  else => []
}

pub fn press(event: PointerEvent) {
  if event.button != 0 { return }
  @pointers.press(event)

  // A second finger lets go of the camera for good, so the last finger of a pinch doesn't move it.
  is_grab = sorting.tool == :aim or is_on_camera(vec2(event.x, event.y))
  @holds_camera = is_grab and @pointers.count() == 1
}

// The ring can be dragged with any tool, unless the sky is zoomed in and a drag is needed to move
// it.
fn is_on_camera(point: Point) -> Bool {
  if watch.phase != :watching or viewing.outlook != :present or viewing.zoomed.scale > 1.0 {
    return false
  }

  separation(viewing.lens.place(point), camera_center()) <= camera.field_radius
}

fn camera_center() -> Direction { watch.aim.center(session.month, viewing.pose.time) }

pub fn cancel(event: PointerEvent) { @pointers.cancel(event) }
pub fn leave() { @cursor = none }

// A drag carries the camera, or else the whole view.
pub fn move(event: PointerEvent) {
  point = vec2(event.x, event.y)
  @cursor = if event.touch { none } else { point }
  motion = @pointers.move(event) else return
  if @holds_camera { aim_at(point) } else { viewing.follow(motion) }
}

pub fn lift(event: PointerEvent) {
  if @pointers.lift(event) { use_tool(vec2(event.x, event.y)) }
}

pub fn turn_wheel(event: PointerEvent) { viewing.follow(gestures.wheel(event, always_zooms: true)) }

pub fn press_key(event: KeyEvent) {
  if event.ctrl or event.meta or event.alt { return }
  if arrow(event.key) is some(way) and sorting.tool is not none {
    nudge(way * (if event.shift { 2.0 } else { 12.0 }))
  } else if event.key == "Enter" and sorting.tool != :aim {
    use_tool(@cursor else return)
  } else {
    viewing.follow(gestures.key(event, viewing.size.x, viewing.size.y) else return)
  }

  event.prevent_default()
}

table arrow(key: Str) -> Point? {
  "ArrowLeft"  => vec2(-1.0, 0.0)
  "ArrowRight" => vec2(1.0, 0.0)
  "ArrowUp"    => vec2(0.0, -1.0)
  "ArrowDown"  => vec2(0.0, 1.0)
  else         => none
}

// At the edge of the canvas, the cursor stops and the view moves in its place.
fn nudge(step: Point) {
  if sorting.tool == :aim { return aim_at(viewing.lens.point(camera_center()) + step) }
  wanted = (@cursor else (viewing.size / 2.0)) + step
  inside = wanted.max(Point.zero()).min(viewing.size)
  @cursor = inside
  viewing.follow(Motion {
    x: inside.x,
    y: inside.y,
    dx: inside.x - wanted.x,
    dy: inside.y - wanted.y,
  })
}

fn use_tool(point: Point) {
  match sorting.tool else return {
    :aim => aim_at(point)
    :gather => sorting.gather(viewing.lens.place(point))
    :pick => if streak_near(point) is some(streak) { sorting.toggle(streak) }
    :mark => sorting.mark_source(sorting.group, viewing.lens.place(point))
  }
}

// A drag may outlast the night, if the last hour is exposed by its key.
fn aim_at(point: Point) {
  if watch.phase != :watching { return }
  watch.point_camera(Aim.nearest_to(viewing.lens.horizon.bearing(viewing.lens.place(point))))
  viewing.look(:present)
}

fn streak_near(point: Point) -> Int? {
  var nearest: Int? = none, least = picking_range
  for at, streak in watch.streaks {
    if not sorting.band.has(streak.speed) { continue }
    distance = viewing.lens.pixels_from(streak.path(), point)
    if distance < least { (nearest, least) = (at, distance) }
  }

  nearest
}

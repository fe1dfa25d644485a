// What the pointer does on the sky.
import vectors { vec2 }
import extra/gestures
import ../rules/camera { Aim }
import ./viewing
import ./watch

var pointers = gestures.Pointers.new()

pub fn press(event: PointerEvent) { @pointers.press(event) }
pub fn cancel(event: PointerEvent) { @pointers.cancel(event) }

pub fn move(event: PointerEvent) {
  if @pointers.move(event) is not none { aim_at(event) }
}

pub fn lift(event: PointerEvent) {
  if @pointers.lift(event) { aim_at(event) }
}

fn aim_at(event: PointerEvent) {
  place = viewing.lens.place(vec2(event.x, event.y))
  watch.point_camera(Aim.nearest_to(viewing.lens.horizon.bearing(place)))
}

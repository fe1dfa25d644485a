// What the pointer does on the sky.
import vectors { vec2 }
import extra/gestures
import ../rules/camera { Aim }
import ./viewing
import ./watch

var pointers = gestures.Pointers.new()

pub fn press(event: PointerEvent) { @pointers.press(event) }
pub fn cancel(event: PointerEvent) { @pointers.cancel(event) }

pub fn move(event: PointerEvent) {
  motion = @pointers.move(event) else return
  if motion.pointer_count == 1 and is_aiming() { aim_at(event) } else { viewing.follow(motion) }
}

pub fn turn_wheel(event: PointerEvent) { viewing.follow(gestures.wheel(event, always_zooms: true)) }

fn is_aiming() -> Bool { watch.phase == :watching and viewing.outlook != :chart }

pub fn lift(event: PointerEvent) {
  if @pointers.lift(event) and is_aiming() { aim_at(event) }
}

fn aim_at(event: PointerEvent) {
  place = viewing.lens.place(vec2(event.x, event.y))
  watch.point_camera(Aim.nearest_to(viewing.lens.horizon.bearing(place)))
  viewing.look(:present)
}

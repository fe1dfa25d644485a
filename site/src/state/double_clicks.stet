// A double click or tap that closes a dialog counts once. The rest of it would land on whatever was
// behind, so it's dropped at the window, before any element hears of it.
import browser
import vectors { vec2 }
import ../sky/lens { Point }

// A press repeats the last if it comes this soon after that one's release, and within this many
// pixels.
const longest_gap = 500ms
const mouse_range = 8.0
const touch_range = 32.0

// The latest of some presses in a row, of which the first was on a dialog or its backdrop.
data Press { dialog: HTMLDialogElement, point: Point, is_repeat: Bool, is_down: Bool = true }

var latest: Press? = none

pub fn listen() {
  window.on_pointerdown(event => press(event), capture: true)
  window.on_pointerup(event => lift(event), capture: true)
  window.on_pointercancel(_ => @latest = none, capture: true)
}

fn press(event: browser.PointerEvent) {
  if event.button != 0 { return }
  point = vec2(event.client_x, event.client_y)
  range = if event.pointer_type == "mouse" { mouse_range } else { touch_range }
  @latest = if @latest is some(last) and (point - last.point).length() <= range {
    Press { dialog: last.dialog, point, is_repeat: true }
  } else if event.target_element?.closest("dialog") is some(dialog) {
    Press { dialog, point, is_repeat: false }
  } else {
    none
  }

  drop_if_left_over(event)
}

fn lift(event: browser.PointerEvent) {
  last = @latest else return
  @latest = Press { ..last, point: vec2(event.client_x, event.client_y), is_down: false }
  drop_if_left_over(event)
}

fn drop_if_left_over(event: Event) {
  if @latest is some(last) and last.is_repeat and not last.dialog.matches(":modal") {
    event.stop_propagation()
    event.prevent_default()
  }
}

task forget_after_a_pause {
  run while @latest is some(last) and not last.is_down

  // Beginning a night keeps a slow phone busy, and the second tap isn't heard until that's over.
  _ = await Window.next_frame()
  await sleep(longest_gap)
  @latest = none
}

// These would still slide a slider or press a button. They're listened for only while they may
// be dropped, since scrolling has to wait for a listener that can cancel a touch.
task drop_what_follows_a_press {
  run while @latest is not none

  window.on_touchstart(event => drop_if_left_over(event), capture: true, passive: false)

  // A click that's made by a key has a count of 0.
  window.on_click(event => if event.detail > 0 { drop_if_left_over(event) }, capture: true)
}

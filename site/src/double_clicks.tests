// A double click that closes a dialog counts once.
import test_tabs { BrowserTab, css, wait }
import vectors { vec2 }
import ./helpers {
  chart, click_at, expose, game_after, open_game, open_page, readout, saved_game, settle,
  still_aims,
}
import ./rules/sphere
import ./sky/lens { Point }

with test_tabs

type Pointer = mouse | finger

// Points are measured from the window's corner here, since what's under one changes.
fn middle_of(tab: BrowserTab, target: Str) -> Point {
  box = tab.bounding_box(target)
  vec2(box.x + box.width / 2.0, box.y + box.height / 2.0)
}

fn press(tab: BrowserTab, pointer: Pointer, point: Point) {
  frame = css(if tab.count(css("dialog")) > 0 { "dialog" } else { "html" })
  box = tab.bounding_box(frame)
  if pointer == :finger {
    tab.finger_down(frame, point.x - box.x, point.y - box.y)
    tab.finger_up()
  } else {
    tab.point_at(frame, point.x - box.x, point.y - box.y)
    tab.pointer_down()
    tab.pointer_up()
  }
}

fn press_twice(tab: BrowserTab, pointer: Pointer, point: Point, gap: Duration) {
  press(tab, pointer, point)
  wait(gap)
  press(tab, pointer, point)
}

// The first night at dawn, with one shower answered and Mark in hand.
fn with_one_answer() -> BrowserTab {
  tab = open_game(game_after(still_aims(8)))
  click_at(tab, chart(tab).point(sphere.place(5.667, 52.6)))
  tab.click("Mark at the fit")
  tab.click("Busiest at 02:00")
  tab.click("Mark")
  tab
}

test "a double click on Keep working or Cancel leaves the answer alone" {
  set_time_limit(2m)
  (opener, closer, pointer, gap) = each(
    ("Develop the night", "Keep working", Pointer.mouse, 80ms),
    ("Develop the night", "Keep working", Pointer.mouse, 150ms),
    ("Develop the night", "Keep working", Pointer.mouse, 300ms),
    ("Develop the night", "Keep working", Pointer.finger, 150ms),
    ("New night", "Cancel", Pointer.mouse, 150ms),
  )
  tab = with_one_answer()
  if pointer == :finger { tab.resize(390, 760) }
  tab.click(opener)
  wait(1s)
  press_twice(tab, pointer, middle_of(tab, closer), gap)
  wait(1s)
  expect tab.count(css("dialog")) == 0 and tab.texts(css(".answer b"))[0] == "5h 43m, +53.0°"
  tab.click("Develop the night")
  tab.click("Develop anyway")
  expect tab.texts(css(".figure b")) == ["32"]
}

test "a double click on Begin leaves the camera at its starting aim" {
  tab = open_page()
  tab.click("New night")
  tab.type("Night number", "12")
  press_twice(tab, :mouse, middle_of(tab, "Begin"), 150ms)
  wait(1s)
  expect tab.has_text(css(".masthead p"), "Night 12 ")
  expect readout(tab)[1] == "Camera: south-east, 55° up"

  for hour in 0..2 { expose(tab, hour) }
  tab.visit("/?night=13")
  settle()
  point = middle_of(tab, "Begin")
  press_twice(tab, :mouse, point, 150ms)
  wait(1s)
  expect saved_game(tab).number == 13 and readout(tab)[1] == "Camera: south-east, 55° up"
  press(tab, :mouse, point)
  expect readout(tab)[1] == "Camera: west, 30° up"
}

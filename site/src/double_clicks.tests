// A double click that closes a dialog counts once.
import test_tabs { BoundingBox, BrowserTab, css, wait }
import vectors { vec2 }
import ./helpers {
  FirstShower, RefusingCopier, chart, click_at, develop_anyway, expose, game_after, open_game,
  open_page, readout, saved_game, settle,
}
import ./rules/sample_aims { still_aims }
import ./sky/lens { Point }
import ./state/copying { Copier }

with test_tabs

type Pointer = mouse | finger

// Points are measured from the window's corner here, since what's under one changes.
fn middle_of(tab: BrowserTab, target: Str) -> Point {
  box = tab.bounding_box(target)
  vec2(box.x + box.width / 2.0, box.y + box.height / 2.0)
}

fn press(tab: BrowserTab, pointer: Pointer, point: Point) {
  frame = css(if tab.count(css("dialog")) > 0 { "dialog" } else { "html" })
  box = tab.bounding_box(frame)
  if pointer == :finger {
    tab.finger_down(frame, point.x - box.x, point.y - box.y)
    tab.finger_up()
  } else {
    tab.point_at(frame, point.x - box.x, point.y - box.y)
    tab.pointer_down()
    tab.pointer_up()
  }
}

fn press_twice(tab: BrowserTab, pointer: Pointer, point: Point, gap: Duration) {
  press(tab, pointer, point)
  wait(gap)
  press(tab, pointer, point)
}

// The first night at dawn, with one shower answered and Mark in hand.
fn with_one_answer() -> BrowserTab {
  tab = open_game(game_after(still_aims(8)))
  click_at(tab, chart(tab).point(FirstShower.blue.place()))
  tab.click("Mark at the fit")
  tab.click("Busiest at 02:00")
  tab.click("Mark")
  tab
}

test "a double click on Keep working or Cancel leaves the answer alone" {
  set_time_limit(2m)
  (opener, closer, pointer, gap) = each(
    ("Develop the night", "Keep working", Pointer.mouse, 80ms),
    ("Develop the night", "Keep working", Pointer.mouse, 150ms),
    ("Develop the night", "Keep working", Pointer.mouse, 300ms),
    ("Develop the night", "Keep working", Pointer.finger, 150ms),
    ("New night", "Cancel", Pointer.mouse, 150ms),
  )
  tab = with_one_answer()
  if pointer == :finger { tab.resize(390, 760) }
  tab.click(opener)
  wait(1s)
  press_twice(tab, pointer, middle_of(tab, closer), gap)
  wait(1s)
  expect tab.count(css("dialog")) == 0 and tab.texts(css(".answer b"))[0] == "5h 43m, +53.0°"
  develop_anyway(tab)
  expect tab.texts(css(".figure b")) == ["32"]
}

test "a double click on Begin leaves the camera at its starting aim" {
  tab = open_page()
  tab.click("New night")
  tab.type("Night number", "12")
  press_twice(tab, :mouse, middle_of(tab, "Begin"), 150ms)
  wait(1s)
  expect tab.has_text(css(".masthead p"), "Night 12 ")
  expect readout(tab)[1] == "Camera: south-east, 55° up"

  for hour in 0..2 { expose(tab, hour) }
  tab.visit("/?night=13")
  settle()
  point = middle_of(tab, "Begin")
  press_twice(tab, :mouse, point, 150ms)
  wait(1s)
  expect saved_game(tab).number == 13 and readout(tab)[1] == "Camera: south-east, 55° up"
  press(tab, :mouse, point)
  expect readout(tab)[1] == "Camera: west, 30° up"
}

// All that a press could change: what's shown, what's saved, and where the focus is. Any press puts
// a tooltip away, so those are left out.
fn state_of(tab: BrowserTab) -> (Text, Text?, Text) {
  focused = if tab.count(css(":focus")) > 0 { tab.name_of(css(":focus")) } else { "" }
  tips = tab.texts(css("[role=tooltip]"))
  shown = tab.screen().lines().filter(line => not tips.has(line)).join("\n")
  (shown, tab.stored(:local, "game"), focused)
}

// A hand is never quite still, and a finger comes down less exactly than a mouse.
table wobble(pointer: Pointer) -> Point {
  :mouse  => vec2(2.0, -2.0)
  :finger => vec2(10.0, -8.0)
}

// The first press has to close the dialog, and the rest have to change nothing.
fn expect_counts_once(tab: BrowserTab, pointer: Pointer, point: Point) {
  wait(1s)
  expect tab.count(css("dialog")) == 1
  press(tab, pointer, point)
  expect tab.count(css("dialog")) == 0
  for (gap, slip) in [(400ms, wobble(pointer)), (200ms, Point.zero())] {
    wait(gap)
    before = state_of(tab)
    press(tab, pointer, point + slip)
    expect state_of(tab) == before
  }

  wait(1s)
}

fn open_with(pointer: Pointer, hour_count: Size) -> BrowserTab {
  tab = open_game(game_after(still_aims(hour_count)))
  if pointer == :finger { tab.resize(390, 760) }
  settle()
  tab
}

test "whichever button closes a dialog, the rest of a double or triple click does nothing"
    with Copier = RefusingCopier {} {
  set_time_limit(3m)
  pointer = each(Pointer.all)
  (hour_count, opener, closer) = each(
    (3, "New night", "Cancel"),
    (3, "New night", "Begin"),
    (3, "How to play", "Close"),
    (3, "Copy link", "Close"),
    (3, "/?night=13", "Keep my night"),
    (3, "/?night=13", "Begin"),
    (8, "Develop the night", "Keep working"),
    (8, "Develop the night", "Develop anyway"),
  )
  tab = open_with(pointer, hour_count)
  if hour_count == 8 { tab.click("Mark") }
  if opener.starts_with("/") { tab.visit(opener) } else { tab.click(opener) }
  settle()
  tab.hover(closer)  // This scrolls to it.
  expect_counts_once(tab, pointer, middle_of(tab, closer))
}

test "a double click outside a dialog closes it, and does nothing to any control that's there"
    with Copier = RefusingCopier {} {
  set_time_limit(3m)
  pointer = each(Pointer.all)
  tab = open_with(pointer, 3)
  tab.click("Copy link")
  cover = tab.bounding_box(css("dialog"))
  tab.press("escape")
  controls = tab.bounding_boxes(css("#sky, .speeds svg, button, input"))
  expect controls.size > 15
  for box in controls {
    point = vec2(box.x + 0.15 * box.width, box.y + 0.6 * box.height)
    if point.y > 750.0 and pointer == :finger { continue }
    if cover.overlaps(BoundingBox { x: point.x, y: point.y, width: 1.0, height: 1.0 }) { continue }
    tab.click("Copy link")
    expect_counts_once(tab, pointer, point)
  }
}

test "a double click on the button that opens a dialog leaves it open" {
  pointer = each(Pointer.all)
  tab = open_with(pointer, 0)
  point = middle_of(tab, "New night")
  match pointer {
    :mouse => tab.double_click("New night")
    :finger => press_twice(tab, pointer, point, 150ms)
  }

  expect tab.count(css("dialog")) == 1
  tab.press("escape")
  wait(1s)
  press(tab, pointer, point)
  expect tab.count(css("dialog")) == 1
}

test "a click elsewhere straight after a dialog closes counts, and so do two quick ones on the sky" {
  pointer = each(Pointer.all)
  tab = open_with(pointer, 8)
  tab.click("Mark")
  tab.click("Develop the night")
  wait(1s)
  press(tab, pointer, middle_of(tab, "Keep working"))
  elsewhere = middle_of(tab, css("#sky")) - vec2(60.0, 60.0)
  press(tab, pointer, elsewhere)
  first = saved_game(tab).notebook.answer(:a).source
  press(tab, pointer, elsewhere + wobble(pointer))
  expect first is not none and saved_game(tab).notebook.answer(:a).source != first
}

test "two quick clicks in a dialog that stays open both count" {
  tab = open_page()
  tab.click("New night")
  wait(1s)
  press(tab, :mouse, middle_of(tab, "Storm"))
  tab.press("up")
  expect tab.is_checked("Busy")
  press(tab, :mouse, middle_of(tab, "Storm"))
  expect tab.is_checked("Storm")
}

test "a key still presses a button straight after a double click" {
  tab = open_page()
  tab.click("New night")
  wait(1s)
  press_twice(tab, :mouse, middle_of(tab, "Cancel"), 150ms)
  tab.press("enter")
  expect tab.count(css("dialog")) == 1
}

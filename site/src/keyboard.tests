// Playing by the keyboard. The arrow keys have no mouse pointer, so the page has to show where they
// are.
import test_tabs { BrowserTab, css }
import vectors { vec2 }
import ./helpers {
  chart, click_at, dome, first_night, game_after, group_sizes, open_game, open_page, paint_near,
  readout, settle,
}
import ./rules/sample_aims { roving_aims }
import ./sky/lens { Point }
import ./state/sorting { Tool }

with test_tabs

// Takes the cursor from the middle of the sky to a place that's far from every streak.
fn move_to_empty_sky(tab: BrowserTab) -> Point {
  box = tab.bounding_box(css("#sky"))
  tab.focus(css("#sky"))
  for _ in 0..20 { tab.press("up") }
  settle()
  vec2(box.width.round(), box.height.round()) / 2.0 - vec2(0.0, 20.0 * 12.0)
}

test "Pick shows where the arrow keys are before they reach a streak" {
  tab = open_game(game_after(roving_aims(8)))
  tab.click("Pick")
  color = paint_near(tab, move_to_empty_sky(tab) + vec2(6.0, 0.0))
  expect color.a > 200 and min(color.r, color.b) > 200
}

// How many of a point's four sides have something white within 24 pixels.
fn marked_sides(tab: BrowserTab, point: Point) -> Size {
  [vec2(1.0, 0.0), vec2(0.0, 1.0), vec2(-1.0, 0.0), vec2(0.0, -1.0)].count(way => {
    List.filled_by(24, step => point + way * F64(step + 1)).any(probe => {
      color = tab.color_at(css("#sky"), probe.x, probe.y)
      color.a > 150 and min(color.r, color.b) > 200
    })
  })
}

// Aim is left out, since its keys move the camera's own ring.
test "every tool is drawn round the place where Enter would use it" {
  set_time_limit(2m)
  tab = open_game(game_after(roving_aims(8)))
  for tool in Tool.all.filter(tool => tool != :aim) {
    tab.click(tool.label)
    point = move_to_empty_sky(tab)
    expect (tool, marked_sides(tab, point)) == (tool, 4)
    tab.focus(tool.label)
    settle()
    expect marked_sides(tab, point) == 0
  }
}

test "the keys aim the camera, expose an hour and open the help" {
  tab = open_page()
  click_at(tab, dome(tab, 0.0).center)
  for _ in 0..10 { tab.press("left") }
  expect readout(tab)[1] == "Camera: east, 50° up"  // That's 120 of the horizon's 332 pixels.
  tab.press("e")
  expect readout(tab)[0] == "23:00"
  tab.press("?")
  expect tab.has_text(css("dialog"), "How to play")
  tab.press("e")
  tab.press("escape")
  expect readout(tab)[0] == "23:00" and tab.count(css("dialog")) == 0
}

fn press_times(tab: BrowserTab, pixels: F64, backward: Str, forward: Str) {
  for _ in 0..(pixels.abs() / 12.0).round().to_int_clamped() {
    tab.press(if pixels < 0.0 { backward } else { forward })
  }
}

test "the keys gather a shower, mark it and undo that" {
  tab = open_game(game_after(roving_aims(8)))
  box = tab.bounding_box(css("#sky"))
  way = chart(tab).point(first_night().showers[0].source) - vec2(box.width, box.height) / 2.0
  tab.focus(css("#sky"))
  press_times(tab, way.x, "left", "right")
  press_times(tab, way.y, "up", "down")
  tab.press("2")
  tab.press("enter")
  expect tab.is_visible("A firm fit") and tab.is_visible("Clear B")
  tab.press("m")
  tab.press("enter")
  expect tab.count(css(".answer b")) == 1
  tab.press("ctrl+z")
  tab.press("ctrl+z")
  expect group_sizes(tab) == ["0", "0", "0"] and tab.count(css(".answer b")) == 0
}

import test_tabs { BrowserTab, css }
import vectors { vec2 }
import ./helpers {
  answered_game, chart, click_at, cloudy_game, dome, first_night, game_after, group_sizes,
  open_game, open_page, readout, rightly_sorted, settle,
}
import ./rules/sample_aims { roving_aims }

with test_tabs

test "the page opens on a December sky, with ground in the corners" {
  tab = open_page()
  expect tab.is_visible("Night 3 · December · Quiet")
  expect tab.has_text(css(".lead"), "Tonight 3 showers overlap")
  middle = dome(tab, 0.0).center
  expect tab.color_at(css("#backdrop"), 5.0, 5.0).b < 20
  expect tab.color_at(css("#backdrop"), middle.x, middle.y).b > 25
}

test "the coach follows the night" {
  set_time_limit(2m)
  (game, words) = each(
    (game_after(roving_aims(1)), "Aim somewhere else"),
    (game_after(roving_aims(3)), "choose Gather and click"),
    (rightly_sorted(game_after(roving_aims(7))), "You have 3 of 3 sources firm"),
    (game_after(roving_aims(8)), "Dawn. Gather each of the 3 showers"),
    (answered_game(0.0), "Every group is marked"),
  )
  expect open_game(game).has_text(css(".coach"), words)
}

test "the keys aim the camera, expose an hour and open the help" {
  tab = open_page()
  click_at(tab, dome(tab, 0.0).center)
  for _ in 0..10 { tab.press("left") }
  expect readout(tab)[1] == "Camera: east, 50° up"  // That's 120 of the horizon's 332 pixels.
  tab.press("e")
  expect readout(tab)[0] == "23:00"
  tab.press("?")
  expect tab.has_text(css("dialog"), "How to play")
  tab.press("e")
  tab.press("escape")
  expect readout(tab)[0] == "23:00" and tab.count(css("dialog")) == 0
}

fn press_times(tab: BrowserTab, pixels: F64, backward: Str, forward: Str) {
  for _ in 0..(pixels.abs() / 12.0).round().to_int_clamped() {
    tab.press(if pixels < 0.0 { backward } else { forward })
  }
}

test "the keys gather a shower, mark it and undo that" {
  tab = open_game(game_after(roving_aims(8)))
  box = tab.bounding_box(css("#sky"))
  way = chart(tab).point(first_night().showers[0].source) - vec2(box.width, box.height) / 2.0
  tab.focus(css("#sky"))
  press_times(tab, way.x, "left", "right")
  press_times(tab, way.y, "up", "down")
  tab.press("2")
  tab.press("enter")
  expect tab.is_visible("A firm fit") and tab.is_visible("Clear B")
  tab.press("m")
  tab.press("enter")
  expect tab.count(css(".answer b")) == 1
  tab.press("ctrl+z")
  tab.press("ctrl+z")
  expect group_sizes(tab) == ["0", "0", "0"] and tab.count(css(".answer b")) == 0
}

test "every stage of the night fits a phone" {
  set_time_limit(2m)
  tab = open_game(
    each(game_after([]), rightly_sorted(game_after(roving_aims(3))), answered_game(1.0))
  )
  tab.resize(360, 740)
  settle()
  expect not tab.overflows_horizontally(css("html"))
  sky = tab.bounding_box(css("#sky"))
  expect sky.width == 360.0 and not sky.overlaps(tab.bounding_box(css(".toolbar")))
}

test "two fingers zoom the sky, and leave the camera where it is" {
  tab = open_page()
  tab.finger_down(css("#sky"), 400.0, 300.0)
  tab.finger_down(css("#sky"), 460.0, 300.0, finger: 2)
  tab.finger_move(css("#sky"), 560.0, 300.0, finger: 2)
  tab.finger_up(finger: 2)
  tab.finger_move(css("#sky"), 380.0, 320.0)
  tab.finger_up()
  expect tab.is_enabled("Zoom out") and readout(tab)[1] == "Camera: south-east, 55° up"
}

test "random clicks and keys never break the page" {
  set_time_limit(3m)
  open_game(each(game_after(roving_aims(5)), answered_game(1.0), cloudy_game(5)))
    .run_random_steps(60)
}

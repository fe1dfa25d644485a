// The arrow keys have no mouse pointer, so the page has to show where they are.
import test_tabs { BrowserTab, css }
import vectors { vec2 }
import ./helpers { game_after, open_game, paint_near, roving_aims, settle }
import ./sky/lens { Point }

with test_tabs

// Takes the cursor from the middle of the sky to a place that's far from every streak.
fn move_to_empty_sky(tab: BrowserTab) -> Point {
  box = tab.bounding_box(css("#sky"))
  tab.focus(css("#sky"))
  for _ in 0..20 { tab.press("up") }
  settle()
  vec2(box.width.round(), box.height.round()) / 2.0 - vec2(0.0, 20.0 * 12.0)
}

test "Pick shows where the arrow keys are before they reach a streak" {
  tab = open_game(game_after(roving_aims(8)))
  tab.click("Pick")
  color = paint_near(tab, move_to_empty_sky(tab) + vec2(6.0, 0.0))
  expect color.a > 200 and min(color.r, color.b) > 200
}

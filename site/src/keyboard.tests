// The arrow keys have no mouse pointer, so the page has to show where they are.
import test_tabs { BrowserTab, css }
import vectors { vec2 }
import ./helpers { game_after, open_game, paint_near, settle }
import ./rules/sample_aims { roving_aims }
import ./sky/lens { Point }
import ./state/sorting { Tool }

with test_tabs

// Takes the cursor from the middle of the sky to a place that's far from every streak.
fn move_to_empty_sky(tab: BrowserTab) -> Point {
  box = tab.bounding_box(css("#sky"))
  tab.focus(css("#sky"))
  for _ in 0..20 { tab.press("up") }
  settle()
  vec2(box.width.round(), box.height.round()) / 2.0 - vec2(0.0, 20.0 * 12.0)
}

test "Pick shows where the arrow keys are before they reach a streak" {
  tab = open_game(game_after(roving_aims(8)))
  tab.click("Pick")
  color = paint_near(tab, move_to_empty_sky(tab) + vec2(6.0, 0.0))
  expect color.a > 200 and min(color.r, color.b) > 200
}

// How many of a point's four sides have something white within 24 pixels.
fn marked_sides(tab: BrowserTab, point: Point) -> Size {
  [vec2(1.0, 0.0), vec2(0.0, 1.0), vec2(-1.0, 0.0), vec2(0.0, -1.0)].count(way => {
    List.filled_by(24, step => point + way * F64(step + 1)).any(probe => {
      color = tab.color_at(css("#sky"), probe.x, probe.y)
      color.a > 150 and min(color.r, color.b) > 200
    })
  })
}

// Aim is left out, since its keys move the camera's own ring.
test "every tool is drawn round the place where Enter would use it" {
  set_time_limit(2m)
  tab = open_game(game_after(roving_aims(8)))
  for tool in Tool.all.filter(tool => tool != :aim) {
    tab.click(tool.label)
    point = move_to_empty_sky(tab)
    expect (tool, marked_sides(tab, point)) == (tool, 4)
    tab.focus(tool.label)
    settle()
    expect marked_sides(tab, point) == 0
  }
}

// The page fits across a small phone.
import json
import test_tabs { BrowserTab, css, open_blank_tab }
import ./helpers { develop_anyway, expose, game_after, settle }
import ./rules/game { Game }
import ./rules/weather { Weather }

with test_tabs

// A touch screen has larger controls.
fn open_on_phone(game: Game) -> BrowserTab {
  tab = open_blank_tab()
  tab.add_touch_screen()
  tab.resize(320, 640)
  tab.set_reduced_motion(true)
  tab.set_frame_rate(10)
  tab.store(:local, "game", json.encode(game))
  tab.visit("/")
  settle()
  tab
}

test "on a touch screen 320 pixels wide, the tools, Undo and Redo fit all night" {
  set_time_limit(2m)
  tab = open_on_phone(game_after([], weather: each(Weather.all)))
  for hour in 0..=8 {
    if hour is 0 | 3 | 8 {
      names = if hour == 8 { "Gather Pick Mark" } else { "Aim Gather Pick" }
      expect tab.texts(css(".tools button")).join(" ") == names
      boxes = tab.bounding_boxes(css(".toolbar button"))
      expect boxes.size == 5 and boxes.all(box => 0.0 <= box.x and box.x + box.width <= 320.0)
      expect not tab.overflows_horizontally(css("html"))
    }

    if hour < 8 { expose(tab, hour) }
  }

  develop_anyway(tab)
  expect not tab.overflows_horizontally(css("html"))
}

// The page fits across a small phone.
import test_tabs { BrowserTab, css }
import ./helpers {
  RefusingCopier, answered_game, develop_anyway, expose, game_after, open_game, rightly_sorted,
  settle,
}
import ./rules/game { Game }
import ./rules/notebook { Group }
import ./rules/sample_aims { roving_aims, still_aims }
import ./rules/sphere
import ./rules/weather { Weather }
import ./state/copying { Copier }

with test_tabs

test "on a touch screen 320 pixels wide, the tools, Undo and Redo fit all night" {
  set_time_limit(2m)
  tab = open_game(game_after([], weather: each(Weather.all)), is_phone: true)
  for hour in 0..=8 {
    if hour is 0 | 3 | 8 {
      names = if hour == 8 { "Gather Pick Mark" } else { "Aim Gather Pick" }
      expect tab.texts(css(".tools button")).join(" ") == names
      boxes = tab.bounding_boxes(css(".toolbar button"))
      expect boxes.size == 5 and boxes.all(box => 0.0 <= box.x and box.x + box.width <= 320.0)
      expect not tab.overflows_horizontally(css("html"))
    }

    if hour < 8 { expose(tab, hour) }
  }

  develop_anyway(tab)
  expect not tab.overflows_horizontally(css("html"))
}

// The game with the most to show: a long title, clouds, and five marked groups that have misfits.
fn crowded_game(hour_count: Size) -> Game {
  var game =
    game_after(still_aims(hour_count), number: 99_999, difficulty: :storm, weather: :cloudy)
  var book = copy game.notebook
  for streak in 0..3 * hour_count { book.put([streak], Group.all[streak % 5]) }
  if hour_count == 8 {
    for group in Group.all[1..] {
      book.mark_source(group, sphere.place(F64(Int(group)) * 4.0, 50.0))
      book.mark_busiest(group, 3)
    }
  }

  game.write(book)
  game
}

// The layout changes at 896 pixels.
fn expect_fits(tab: BrowserTab) {
  for width in [320, 336, 360, 560, 895, 896] {
    tab.resize(width, 640)
    settle()
    for box in tab.bounding_boxes(css("button, input, textarea, canvas")) {
      expect 0.0 <= box.x and box.x + box.width <= F64(width)
    }

    expect not tab.overflows_horizontally(
      css("html, .desk, dialog, [role=tablist], .toolbar button")
    )
  }
}

test "from 320 pixels up, every control fits across the screen, at every stage and in every dialog"
    with Copier = RefusingCopier {} {
  set_time_limit(3m)
  hour_count = each(0, 3, 8)
  tab = open_game(crowded_game(hour_count), is_phone: true)
  expect_fits(tab)
  if hour_count == 3 {
    for opener in ["New night", "How to play", "Copy link"] {
      tab.click(opener)
      expect_fits(tab)
      tab.press("escape")
    }

    tab.visit("/?night=99998&sky=storm&weather=cloudy")
    expect_fits(tab)
  } else if hour_count == 8 {
    tab.click("Develop the night")
    expect_fits(tab)
    tab.click("Develop anyway")
    expect_fits(tab)
  }
}

test "every stage of the night fits a phone" {
  set_time_limit(2m)
  tab = open_game(
    each(game_after([]), rightly_sorted(game_after(roving_aims(3))), answered_game(1.0))
  )
  tab.resize(360, 740)
  settle()
  expect not tab.overflows_horizontally(css("html"))
  canvas = tab.bounding_box(css("#sky"))
  expect canvas.width == 360.0 and not canvas.overlaps(tab.bounding_box(css(".toolbar")))
}

// Marking each shower's source and busiest hour.
import test_tabs { BrowserTab, css }
import vectors { vec2 }
import ./helpers {
  chart, choose_group, click_at, develop_anyway, expose, game_after, open_game, paint_near, readout,
  rightly_sorted, saved_game, settle,
}
import ./rules/sample_aims { gap_aims, roving_aims }
import ./rules/sphere
import ./sky/lens { Point }

with test_tabs

const unmarked: List<Text> = [
  "Source: use Mark on the sky, or take the fit",
  "Busiest hour: click one of the bars",
]

test "marking waits for dawn, when the camera is put away and the chart comes out" {
  tab = open_game(rightly_sorted(game_after(roving_aims(7))))
  expect tab.texts(css(".tools button")) == ["Aim", "Gather", "Pick"]
  expect not tab.is_visible("Mark at the fit") and not tab.is_visible("Busiest at 01:00")
  expose(tab, 7)
  expect tab.texts(css(".tools button")) == ["Gather", "Pick", "Mark"]
  expect tab.is_visible("Mark at the fit") and tab.is_visible("Busiest at 01:00")
  expect readout(tab)[0] == "All night"
}

test "a group's source and hour are marked, changed and cleared, apart from the other groups'" {
  tab = open_game(game_after(roving_aims(8)))
  pollux = chart(tab).point(sphere.place(7.75, 28.0))
  tab.click("Mark")
  click_at(tab, chart(tab).center)
  click_at(tab, pollux)
  tab.click("Busiest at 22:00")
  tab.click("Busiest at 01:00")
  settle()
  expect tab.texts(css(".answer p")) == ["Source: 7h 45m, +28.0°", "Busiest hour: 01:00–02:00"]
  expect tab.count(css(".done")) == 1
  expect paint_near(tab, pollux + vec2(9.0, 0.0)).r > 220
  choose_group(tab, "B")
  expect tab.texts(css(".answer p")) == unmarked
  choose_group(tab, "A")
  tab.click("Clear A")
  expect tab.texts(css(".answer p")) == unmarked and tab.count(css(".done")) == 0
}

test "a source can be marked where the fit puts it" {
  tab = open_game(rightly_sorted(game_after(roving_aims(8))))
  choose_group(tab, "C")
  tab.click("Mark at the fit")
  expect tab.texts(css(".place"))[0].starts_with(tab.texts(css(".answer b"))[0])
  expect tab.is_disabled("Mark at the fit")
}

// Which of the two letters by a point are drawn: the fit's, and the mark's.
fn letters_at(tab: BrowserTab, point: Point) -> (Bool, Bool) {
  settle()
  (has_letter(tab, point + vec2(20.0, -18.0)), has_letter(tab, point + vec2(-16.0, -16.0)))
}

fn has_letter(tab: BrowserTab, middle: Point) -> Bool {
  List.filled_by(49, i => middle + vec2(F64(i % 7 - 3), F64(i / 7 - 3))).any(point => {
    color = tab.color_at(css("#sky"), point.x, point.y)
    color.a > 200 and color.r > 200
  })
}

test "a group that's marked at its fit shows its letter once there" {
  set_time_limit(2m)
  tab = open_game(rightly_sorted(game_after(gap_aims, weather: each(:clear, :cloudy))))

  // No streak is this slow, so this puts all of the tracks away.
  tab.type("Fastest", "10")
  tab.click("Mark at the fit")
  fit = chart(tab).point(saved_game(tab).notebook.answer(:a).source else panic("A is marked"))
  expect letters_at(tab, fit) == (true, false)
  tab.click("Mark")
  for (way, has_own_letter) in [(vec2(2.0, 2.0), false), (vec2(0.0, 40.0), true)] {
    click_at(tab, fit + way)
    tab.hover("Mark")
    expect letters_at(tab, fit).0 and letters_at(tab, fit + way).1 == has_own_letter
  }

  // Another group's mark keeps its letter there, and so does any mark once the fits are put away.
  choose_group(tab, "B")
  click_at(tab, fit)
  tab.hover("Mark")
  expect letters_at(tab, fit).1
  choose_group(tab, "A")
  tab.click("Mark at the fit")
  choose_group(tab, "B")
  tab.click("Clear B")
  develop_anyway(tab)
  tab.click("Strays")
  expect letters_at(tab, fit) == (false, true)
}

// Marking each shower's source and busiest hour.
import test_tabs { css }
import vectors { vec2 }
import ./helpers {
  chart, choose_group, click_at, expose, game_after, open_game, paint_near, readout, rightly_sorted,
  roving_aims, settle,
}
import ./rules/sphere

with test_tabs

const unmarked: List<Text> = [
  "Source: use Mark on the sky, or take the fit",
  "Busiest hour: click one of the bars",
]

test "marking waits for dawn, when the camera is put away and the chart comes out" {
  tab = open_game(rightly_sorted(game_after(roving_aims(7))))
  expect tab.texts(css(".tools button")) == ["Aim", "Gather", "Pick"]
  expect not tab.is_visible("Mark at the fit") and not tab.is_visible("Busiest at 01:00")
  expose(tab, 7)
  expect tab.texts(css(".tools button")) == ["Gather", "Pick", "Mark"]
  expect tab.is_visible("Mark at the fit") and tab.is_visible("Busiest at 01:00")
  expect readout(tab)[0] == "All night"
}

test "a group's source and hour are marked, changed and cleared, apart from the other groups'" {
  tab = open_game(game_after(roving_aims(8)))
  pollux = chart(tab).point(sphere.place(7.75, 28.0))
  tab.click("Mark")
  click_at(tab, chart(tab).center)
  click_at(tab, pollux)
  tab.click("Busiest at 22:00")
  tab.click("Busiest at 01:00")
  settle()
  expect tab.texts(css(".answer p")) == ["Source: 7h 45m, +28.0°", "Busiest hour: 01:00–02:00"]
  expect tab.count(css(".done")) == 1
  expect paint_near(tab, pollux + vec2(9.0, 0.0)).r > 220
  choose_group(tab, "B")
  expect tab.texts(css(".answer p")) == unmarked
  choose_group(tab, "A")
  tab.click("Clear A")
  expect tab.texts(css(".answer p")) == unmarked and tab.count(css(".done")) == 0
}

test "a source can be marked where the fit puts it" {
  tab = open_game(rightly_sorted(game_after(roving_aims(8))))
  choose_group(tab, "C")
  tab.click("Mark at the fit")
  expect tab.texts(css(".place"))[0].starts_with(tab.texts(css(".answer b"))[0])
  expect tab.is_disabled("Mark at the fit")
}

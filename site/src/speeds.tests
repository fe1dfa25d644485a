// The chart of speeds, and narrowing the sky to some of them.
import test_tabs { css }
import ./helpers {
  chart, click_at, first_night, game_after, group_sizes, open_game, paint_near, settle,
}
import ./rules/camera
import ./rules/sample_aims { roving_aims }

with test_tabs

test "each streak has a dot, across by its speed and down by its time" {
  tab = open_game(game_after(roving_aims(3)))
  streaks = camera.catches(first_night(), roving_aims(3)).map(camera.measure)
  plot = tab.bounding_box(css(".speeds .plot"))
  dots = tab.bounding_boxes(css(".speeds circle"))
  expect dots.size == streaks.size
  for at, dot in dots {
    x = (dot.x + dot.width / 2.0 - plot.x) * 360.0 / plot.width
    y = (dot.y + dot.height / 2.0 - plot.y) * 96.0 / plot.height
    expect (10.0 + (x - 16.0) * 65.0 / 328.0).is_near(F64(streaks[at].speed), 0.2)
    expect ((y - 4.0) / 11.0).is_near(streaks[at].time, 0.05)
  }
}

test "a click on the chart narrows the speeds, and All speeds widens them" {
  tab = open_game(game_after(roving_aims(3)))
  tab.click(css(".speeds text", text: "40"))
  expect tab.is_visible("35–45 km/s") and tab.value("Slowest") == "35"
  tab.type("Fastest", "60")
  expect tab.is_visible("35–60 km/s")
  tab.click("All speeds")
  expect not tab.is_visible("All speeds") and tab.count(css(".muted-dot")) == 0
}

test "streaks of other speeds are dimmed, and can't be gathered or picked" {
  tab = open_game(game_after(roving_aims(8)))
  caught = camera.catches(first_night(), roving_aims(8))
  fastest = caught.map(camera.measure).max_by(streak => streak.speed) else panic("none was caught")
  body = chart(tab).point(fastest.track.at(-fastest.length / 4.0))
  expect paint_near(tab, body).a > 200
  tab.type("Fastest", "12")
  settle()
  expect paint_near(tab, body).a < 100
  click_at(tab, chart(tab).point(first_night().showers[0].source))
  tab.click("Pick")
  click_at(tab, body)
  expect group_sizes(tab) == ["0", "0", "0"]
}

// The meteors that cloud hides: what a cloudy night catches, and what it tells of the rest.
import test_tabs { css }
import ./helpers {
  chart, click_at, cloudy_game, develop_anyway, expose, first_night, game_after, open_game, settle,
}
import ./rules/camera { Aim }
import ./rules/night { Month }
import ./rules/sample_aims { still_aims }
import ./rules/weather { Clouds }

with test_tabs

test "the tally counts hidden meteors, but only the results say how many crossed the ring" {
  tab = open_game(cloudy_game(0))
  for hour in 0..8 { expose(tab, hour) }
  expect tab.texts(css(".tally"))
    == ["1 of 117", "3 of 71", "1 of 78", "0 of 151", "1 of 165", "2 of 76", "0 of 50", "1 of 42"]
  expect not tab.screen().contains("48") and not tab.screen().contains("57")
  develop_anyway(tab)
  expect tab.texts(css(".fell"))
    == ["750 meteors fell, and you caught 9.", "48 more crossed your ring behind cloud."]
}

test "an hour that's all cloud is exposed as usual" {
  tab = open_game(game_after(still_aims(4), number: 40, difficulty: :storm, weather: :cloudy))
  for hour in 4..8 { expose(tab, hour) }
  expect tab.texts(css(".tally b")) == ["2", "9", "6", "1", "0", "0", "3", "10"]
  expect tab.texts(css(".tally"))[4..6] == ["0 of 207", "0 of 120"]
  expect tab.texts(css(".timeline .share"))[4..6] == ["0% clear", "0% clear"]
  develop_anyway(tab)
  expect tab.texts(css(".fell"))[1] == "77 more crossed your ring behind cloud."
}

test "a night on which nothing is caught can still be marked and developed" {
  set_time_limit(2m)
  horizon = Month.december.horizon(0.0)
  in_cloud = List.filled_by(8, hour => {
    middles = Clouds(3).over(horizon, F64(hour) + 0.5).map(cloud => horizon.bearing(cloud.origin))
    Aim.nearest_to(middles.max_by(middle => middle.altitude) else panic("there are six clouds"))
  })

  tab = open_game(game_after(in_cloud[..7], weather: :cloudy))
  expect tab.is_visible("0 of 0 loose") and tab.has_text(css(".coach"), "Aim for a gap")
  expose(tab, 7)
  tab.click("Mark")
  settle()
  click_at(tab, chart(tab).point(first_night().showers[0].source))
  tab.click("Busiest at 02:00")
  develop_anyway(tab)
  expect tab.texts(css(".fell"))[0] == "750 meteors fell, and you caught 0."
  expect tab.texts(css(".points"))[..3] == ["50/50", "25/25", "0/25"]
}

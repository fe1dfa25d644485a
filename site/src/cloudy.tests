// Choosing the weather, and what a cloudy night catches and tells.
import test_tabs { BrowserTab, css, open_tab }
import ./helpers {
  begin_night, chart, click_at, cloudy_game, develop_anyway, expose, first_night, game_after,
  group_sizes, open_game, open_page, rightly_sorted, save_elsewhere, settle,
}
import ./rules/camera { Aim }
import ./rules/night { Month }
import ./rules/sample_aims { gap_aims, still_aims }
import ./rules/weather { Clouds }

with test_tabs

fn offered_weather(tab: BrowserTab) -> List<Text> {
  tab.click("New night")
  offered = ["Clear", "Cloudy"].filter(choice => tab.is_checked(choice)).map(choice => "{choice}")
  tab.click("Cancel")
  offered
}

test "a new player's night is clear, and the form starts at the current game's weather" {
  tab = open_page()
  expect tab.is_visible("Night 3 · December · Quiet") and offered_weather(tab) == ["Clear"]
  begin_night(tab, "Quiet", "3", weather: "Cloudy")
  expect tab.is_visible("Night 3 · December · Quiet · Cloudy")
    and offered_weather(tab) == ["Cloudy"]
  tab.reload()
  begin_night(tab, "Storm", "40")
  expect tab.is_visible("Night 40 · February · Storm · Cloudy")
  begin_night(tab, "Storm", "40", weather: "Clear")
  expect tab.is_visible("Night 40 · February · Storm")
}

test "the tally counts hidden meteors, but only the results say how many crossed the ring" {
  tab = open_game(cloudy_game(0))
  for hour in 0..8 { expose(tab, hour) }
  expect tab.texts(css(".tally"))
    == ["1 of 117", "3 of 71", "1 of 78", "0 of 151", "1 of 165", "2 of 76", "0 of 50", "1 of 42"]
  expect not tab.screen().contains("48") and not tab.screen().contains("57")
  develop_anyway(tab)
  expect tab.texts(css(".fell"))
    == ["750 meteors fell, and you caught 9.", "48 more crossed your ring behind cloud."]
}

test "an hour that's all cloud is exposed as usual" {
  tab = open_game(game_after(still_aims(4), number: 40, difficulty: :storm, weather: :cloudy))
  for hour in 4..8 { expose(tab, hour) }
  expect tab.texts(css(".tally b")) == ["2", "9", "6", "1", "0", "0", "3", "10"]
  expect tab.texts(css(".tally"))[4..6] == ["0 of 207", "0 of 120"]
  expect tab.texts(css(".timeline .share"))[4..6] == ["0% clear", "0% clear"]
  develop_anyway(tab)
  expect tab.texts(css(".fell"))[1] == "77 more crossed your ring behind cloud."
}

const earlier_game: Str = embed "old_games/quiet.json"

test "a game that was saved before there was weather opens as clear, with its groups" {
  tab = open_page(saved: earlier_game)
  expect tab.is_visible("Night 3 · December · Quiet") and offered_weather(tab) == ["Clear"]
  expect tab.is_visible("52 of 57 loose") and group_sizes(tab) == ["3", "2", "0"]
  expect tab.count(css(".share")) == 0 and not tab.screen().contains("%")
  develop_anyway(tab)
  expect tab.texts(css(".fell")) == ["750 meteors fell, and you caught 57."]
  expect not tab.screen().lower_ascii().contains("cloud")
}

test "a tab follows another from a cloudy night to the same one, clear" {
  first = open_game(cloudy_game(0))
  for hour in 0..2 { expose(first, hour) }
  expect first.texts(css(".tally"))[..2] == ["1 of 117", "3 of 71"]
    and first.is_visible("21% clear")
  second = open_tab("/")
  second.set_reduced_motion(true)
  begin_night(second, "Quiet", "3", weather: "Clear")
  for hour in 0..2 { expose(second, hour) }
  settle()
  expect first.is_visible("Night 3 · December · Quiet")
  expect first.texts(css(".tally"))[..2] == ["10 of 117", "7 of 71"]
    and not first.screen().contains("%")
}

test "the hints teach the gaps and the low bars, on a cloudy night alone" {
  set_time_limit(2m)
  tab = open_page()
  for (aims, words) in [
    (gap_aims[..0], "The best gaps are about 70% clear."),
    (gap_aims[..1], "Aim for a gap somewhere else, so that your tracks will cross. The best gaps"),
    (still_aims(2)[..], "Then aim again. The best gaps are about 70% clear."),
    (gap_aims[..7], "watch for each busiest hour. A low bar may just mean cloud."),
    (gap_aims[..8], "its busiest hour. A low bar may just mean cloud."),
  ] {
    save_elsewhere(tab, rightly_sorted(game_after(aims, weather: :cloudy)))
    settle()
    expect tab.has_text(css(".desk"), words)
    save_elsewhere(tab, rightly_sorted(game_after(aims)))
    settle()
    expect not tab.has_text(css(".desk"), "gap") and not tab.has_text(css(".desk"), "cloud")
  }

  tab.click("How to play")
  expect tab.has_text(css("dialog"), "The best gaps are about 70% clear.")
  expect tab.has_text(css("dialog"), "A low bar may just mean cloud")
}

test "a night on which nothing is caught can still be marked and developed" {
  set_time_limit(2m)
  horizon = Month.december.horizon(0.0)
  in_cloud = List.filled_by(8, hour => {
    middles = Clouds(3).over(horizon, F64(hour) + 0.5).map(cloud => horizon.bearing(cloud.origin))
    Aim.nearest_to(middles.max_by(middle => middle.altitude) else panic("there are six clouds"))
  })

  tab = open_game(game_after(in_cloud[..7], weather: :cloudy))
  expect tab.is_visible("0 of 0 loose") and tab.has_text(css(".coach"), "Aim for a gap")
  expose(tab, 7)
  tab.click("Mark")
  settle()
  click_at(tab, chart(tab).point(first_night().showers[0].source))
  tab.click("Busiest at 02:00")
  develop_anyway(tab)
  expect tab.texts(css(".fell"))[0] == "750 meteors fell, and you caught 0."
  expect tab.texts(css(".points"))[..3] == ["50/50", "25/25", "0/25"]
}

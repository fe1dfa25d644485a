// Choosing the weather, and what a cloudy night catches and tells.
import test_tabs { BrowserTab, css, open_tab }
import ./helpers {
  begin_night, cloudy_game, develop_anyway, expose, game_after, group_sizes, open_game, open_page,
  settle, still_aims,
}

with test_tabs

fn offered_weather(tab: BrowserTab) -> List<Text> {
  tab.click("New night")
  offered = ["Clear", "Cloudy"].filter(choice => tab.is_checked(choice)).map(choice => "{choice}")
  tab.click("Cancel")
  offered
}

test "a new player's night is clear, and the form starts at the current game's weather" {
  tab = open_page()
  expect tab.is_visible("Night 3 · December · Quiet") and offered_weather(tab) == ["Clear"]
  begin_night(tab, "Quiet", "3", weather: "Cloudy")
  expect tab.is_visible("Night 3 · December · Quiet · Cloudy")
    and offered_weather(tab) == ["Cloudy"]
  tab.reload()
  begin_night(tab, "Storm", "40")
  expect tab.is_visible("Night 40 · February · Storm · Cloudy")
  begin_night(tab, "Storm", "40", weather: "Clear")
  expect tab.is_visible("Night 40 · February · Storm")
}

test "the tally counts hidden meteors, but only the results say how many crossed the ring" {
  tab = open_game(cloudy_game(0))
  for hour in 0..8 { expose(tab, hour) }
  expect tab.texts(css(".tally"))
    == ["1 of 117", "3 of 71", "1 of 78", "0 of 151", "1 of 165", "2 of 76", "0 of 50", "1 of 42"]
  expect not tab.screen().contains("48") and not tab.screen().contains("57")
  develop_anyway(tab)
  expect tab.texts(css(".fell"))
    == ["750 meteors fell, and you caught 9. 48 more crossed your ring behind cloud."]
}

test "an hour that's all cloud is exposed as usual" {
  tab = open_game(game_after(still_aims(4), number: 40, difficulty: :storm, weather: :cloudy))
  for hour in 4..8 { expose(tab, hour) }
  expect tab.texts(css(".tally b")) == ["2", "9", "6", "1", "0", "0", "3", "10"]
  expect tab.texts(css(".tally"))[4..6] == ["0 of 207", "0 of 120"]
  expect tab.texts(css(".timeline .share"))[4..6] == ["0% clear", "0% clear"]
  develop_anyway(tab)
  expect tab.has_text(css(".fell"), "you caught 31. 77 more crossed")
}

const earlier_game: Str = embed "old_games/quiet.json"

test "a game that was saved before there was weather opens as clear, with its groups" {
  tab = open_page(saved: earlier_game)
  expect tab.is_visible("Night 3 · December · Quiet") and offered_weather(tab) == ["Clear"]
  expect tab.is_visible("52 of 57 loose") and group_sizes(tab) == ["3", "2", "0"]
  expect tab.count(css(".share")) == 0 and not tab.screen().contains("%")
  develop_anyway(tab)
  expect tab.texts(css(".fell")) == ["750 meteors fell, and you caught 57."]
  expect not tab.screen().lower_ascii().contains("cloud")
}

test "a tab follows another from a cloudy night to the same one, clear" {
  first = open_game(cloudy_game(0))
  for hour in 0..2 { expose(first, hour) }
  expect first.texts(css(".tally"))[..2] == ["1 of 117", "3 of 71"]
    and first.is_visible("21% clear")
  second = open_tab("/")
  second.set_reduced_motion(true)
  begin_night(second, "Quiet", "3", weather: "Clear")
  for hour in 0..2 { expose(second, hour) }
  settle()
  expect first.is_visible("Night 3 · December · Quiet")
  expect first.texts(css(".tally"))[..2] == ["10 of 117", "7 of 71"]
    and not first.screen().contains("%")
}

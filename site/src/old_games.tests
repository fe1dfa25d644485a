// Games as an earlier version saved them. These run the page's JavaScript, which has to make the
// same nights as rules/numbering.tests pins.
import test_tabs { css }
import ./helpers { develop_anyway, group_sizes, offered_weather, open_page, readout, verdict }

with test_tabs

const quiet_game: Str = embed "old_games/quiet.json"
const busy_game: Str = embed "old_games/busy.json"
const storm_game: Str = embed "old_games/storm.json"

// The Busy and Storm games each have their first shower rightly sorted and marked.
fn expect_first_shower_found(saved: Str, fit: Str, members: Int, totals: Str) {
  tab = open_page(saved: saved)
  expect verdict(tab) == "A firm fit" and tab.texts(css(".place")) == [fit]
  develop_anyway(tab)
  expect tab.texts(css(".fell")) == [totals]
  expect tab.texts(css(".what"))[2] == "You grouped {members} of its {members}"
  expect tab.texts(css(".points"))[..3] == ["50/50", "25/25", "25/25"]
}

test "a Busy game that was saved long ago still means the same streaks" {
  expect_first_shower_found(
    busy_game,
    "12h 19m, +29.3°, give or take 1.2°",
    21,
    "1,034 meteors fell, and you caught 85.",
  )
}

test "a Storm game that was saved long ago still means the same streaks" {
  expect_first_shower_found(
    storm_game,
    "10h 35m, +63.1°, give or take 1.4°",
    17,
    "1,278 meteors fell, and you caught 105.",
  )
}

test "a game that was saved before there was weather opens as clear, with its groups" {
  tab = open_page(saved: quiet_game)
  expect tab.is_visible("Night 3 · December · Quiet") and offered_weather(tab) == ["Clear"]
  expect tab.is_visible("52 of 57 loose") and group_sizes(tab) == ["3", "2", "0"]
  expect tab.count(css(".share")) == 0 and not tab.screen().contains("%")
  develop_anyway(tab)
  expect tab.texts(css(".fell")) == ["750 meteors fell, and you caught 57."]
  expect not tab.screen().lower_ascii().contains("cloud")
}

test "a saved game that can't be read gives way to the first night" {
  tab = open_page()
  tab.store(:local, "game", `{"number":5,"difficulty":"busy","aims":[{"azimuth":0,"altitude":-5}]}`)
  tab.reload()
  expect tab.is_visible("Night 3 · December · Quiet") and readout(tab)[0] == "22:00"
}

// Games as an earlier version saved them, each with its first shower rightly sorted and marked.
// These run the page's JavaScript, which has to make the same nights as rules/numbering.tests pins.
import test_tabs { css }
import ./helpers { develop_anyway, open_page, verdict }

with test_tabs

const busy_game: Str = embed "old_games/busy.json"
const storm_game: Str = embed "old_games/storm.json"

fn expect_first_shower_found(saved: Str, fit: Str, members: Int, totals: Str) {
  tab = open_page(saved: saved)
  expect verdict(tab) == "A firm fit" and tab.texts(css(".place")) == [fit]
  develop_anyway(tab)
  expect tab.texts(css(".fell")) == [totals]
  expect tab.texts(css(".what"))[2] == "You grouped {members} of its {members}"
  expect tab.texts(css(".points"))[..3] == ["50/50", "25/25", "25/25"]
}

test "a Busy game that was saved long ago still means the same streaks" {
  expect_first_shower_found(
    busy_game,
    "12h 19m, +29.3°, give or take 1.2°",
    21,
    "1,034 meteors fell, and you caught 85.",
  )
}

test "a Storm game that was saved long ago still means the same streaks" {
  expect_first_shower_found(
    storm_game,
    "10h 35m, +63.1°, give or take 1.4°",
    17,
    "1,278 meteors fell, and you caught 105.",
  )
}

test "a score counts only toward the best for its own sky" {
  tab = open_page(saved: busy_game)
  develop_anyway(tab)
  tab.click("Watch another night")
  expect tab.texts(css(".badge")) == ["Best 25"]
  expect tab.texts(css("label:nth-of-type(2) .badge")) == ["Best 25"]
}

// The game may have moved on in another tab. One that was frozen, or that's come back to with the
// Back button, may not have heard of that.
import json
import test_tabs { BrowserTab, css }
import ./helpers {
  answered_game, game_after, group_sizes, open_game, roving_aims, saved_game, settle,
}
import ./rules/game { Game }

with test_tabs

fn save_unheard(tab: BrowserTab, game: Game) {
  tab.store(:local, "game", json.encode(game), is_heard: false)
}

test "a tab that has fallen behind doesn't wipe out the groups and marks of another" {
  tab = open_game(game_after(roving_aims(8)))
  save_unheard(tab, answered_game(0.0))
  tab.click("Busiest at 22:00")
  expect saved_game(tab) == answered_game(0.0) and group_sizes(tab) == ["16", "18", "15"]
}

test "Develop anyway doesn't develop a night that was begun after the question was asked" {
  tab = open_game(game_after(roving_aims(8)))
  tab.click("Develop the night")
  var other = Game(9, :busy)
  tab.store(:local, "game", json.encode(other))
  for aim in roving_aims(8) { other.expose(aim) }
  tab.store(:local, "game", json.encode(other))
  settle()
  tab.click("Develop anyway")
  expect saved_game(tab).phase() == :dawn and tab.count(css(".score")) == 0
}

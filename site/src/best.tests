// The best scores, and which nights count toward them.
import json
import test_tabs { BrowserTab, css, open_tab }
import ./helpers {
  answered_game, begin_night, cloudy_game, develop_anyway, developed, expose, game_after, open_game,
  open_page, save_elsewhere, score_of, settle,
}
import ./rules/logbook { Logbook }
import ./rules/sample_aims { still_aims }

with test_tabs

// Takes the first night from dusk to its picture, with every answer right.
fn play_perfectly(tab: BrowserTab) {
  save_elsewhere(tab, answered_game(0.0))
  settle()
  tab.click("Develop the night")
  expect score_of(tab) == ["100"]
}

fn is_called_replay(tab: BrowserTab) -> Bool {
  tab.has_text(css(".results"), "doesn't count toward Best")
}

fn is_warned_of(tab: BrowserTab, sky: Str, number: Str, weather: Str? = none) -> Bool {
  tab.click("New night")
  if weather is some(choice) { tab.click(choice) }
  tab.click(sky)
  tab.type("Night number", number)
  is_warned = tab.has_text(css("dialog"), "won't count toward Best")
  tab.click("Cancel")
  is_warned
}

fn bests(tab: BrowserTab, weather: Str? = none) -> List<Text> {
  tab.click("New night")
  if weather is some(choice) { tab.click(choice) }
  badges = tab.texts(css(".badge"))
  tab.click("Cancel")
  badges
}

test "a night that's played again is scored, but doesn't count toward Best" {
  tab = open_game(game_after(still_aims(8)))
  expect not is_warned_of(tab, "Quiet", "3")
  develop_anyway(tab)
  expect bests(tab) == ["Best 0"] and not is_called_replay(tab)
  tab.reload()
  begin_night(tab, "Quiet", "3")
  play_perfectly(tab)
  expect bests(tab) == ["Best 0"] and is_called_replay(tab)
  tab.reload()
  expect bests(tab) == ["Best 0"] and is_called_replay(tab)
}

test "the form says which nights won't count" {
  tab = open_game(answered_game(3.5))
  tab.click("Develop the night")
  tab.reload()
  expect is_warned_of(tab, "Quiet", "3")
  expect not is_warned_of(tab, "Busy", "3") and not is_warned_of(tab, "Quiet", "4")
  begin_night(tab, "Storm", "9")
  expect is_warned_of(tab, "Quiet", "3")
}

test "giving a night up doesn't use up its first time" {
  tab = open_page()
  for hour in 0..2 { expose(tab, hour) }
  begin_night(tab, "Quiet", "3")
  play_perfectly(tab)
  expect bests(tab) == ["Best 100"] and not is_called_replay(tab)
  tab.reload()
  expect bests(tab) == ["Best 100"] and not is_called_replay(tab)
}

test "a night that an earlier version developed is remembered, and its best score stays" {
  tab = open_game(developed(answered_game(3.5)))
  tab.store(:local, "best", `[["quiet",90]]`)
  tab.reload()
  expect is_warned_of(tab, "Quiet", "3") and not is_called_replay(tab)
  begin_night(tab, "Storm", "9")
  tab.reload()
  begin_night(tab, "Quiet", "3")
  play_perfectly(tab)
  expect bests(tab) == ["Best 90"] and is_called_replay(tab)
}

test "a night that one tab has developed is a replay in another" {
  first = open_game(answered_game(3.5))
  second = open_tab("/")
  first.click("Develop the night")
  settle()
  expect is_warned_of(second, "Quiet", "3")
  expect not is_called_replay(first) and not is_called_replay(second)
  begin_night(second, "Quiet", "3")
  play_perfectly(second)
  settle()
  expect [first, second].all(tab => bests(tab) == ["Best 90"] and is_called_replay(tab))
}

fn enter_unheard(tab: BrowserTab) {
  var book = Logbook()
  book.enter((3, :quiet))
  tab.store(:local, "logbook", json.encode(book), is_heard: false)
}

test "a tab that never heard of a night's first time doesn't count its second" {
  tab = open_game(answered_game(0.0))
  enter_unheard(tab)
  tab.click("Develop the night")
  expect bests(tab) == [] and is_called_replay(tab)
}

test "a tab that catches up with the game learns which nights were developed meanwhile" {
  tab = open_game(game_after(still_aims(2)))
  enter_unheard(tab)
  save_elsewhere(tab, game_after([], number: 9), is_heard: false)
  begin_night(tab, "Quiet", "3")
  expect tab.has_text(css("dialog"), "won't count toward Best")
}

test "a replay doesn't count while the browser won't save" {
  tab = open_game(answered_game(3.5))
  tab.set_storage_full(true)
  tab.click("Develop the night")
  begin_night(tab, "Quiet", "3")
  for hour in 0..8 { expose(tab, hour) }
  develop_anyway(tab)
  expect bests(tab) == ["Best 90"] and is_called_replay(tab)
}

test "a cloudy night has a best of its own, and uses up its first time in both weathers" {
  tab = open_game(cloudy_game(8))
  develop_anyway(tab)
  expect bests(tab, weather: "Cloudy") == ["Best 0"] and bests(tab, weather: "Clear") == []
  for weather in ["Clear", "Cloudy"] {
    expect is_warned_of(tab, "Quiet", "3", weather: weather)
    expect not is_warned_of(tab, "Busy", "3", weather: weather)
  }

  begin_night(tab, "Quiet", "3", weather: "Clear")
  play_perfectly(tab)
  tab.reload()
  expect is_called_replay(tab)
  expect bests(tab, weather: "Cloudy") == ["Best 0"] and bests(tab, weather: "Clear") == []
}

test "a night that was developed clear is a replay under cloud" {
  tab = open_game(answered_game(3.5))
  tab.click("Develop the night")
  save_elsewhere(tab, answered_game(0.0, weather: :cloudy))
  settle()
  tab.click("Develop the night")
  expect score_of(tab) == ["100"] and is_called_replay(tab)
  expect bests(tab, weather: "Clear") == ["Best 90"] and bests(tab, weather: "Cloudy") == []
}

test "a best score from before there was weather is Clear's, and a cloudy night leaves it alone" {
  tab = open_game(answered_game(0.0, weather: :cloudy))
  tab.store(:local, "best", `[["quiet",90]]`)
  tab.reload()
  expect bests(tab, weather: "Clear") == ["Best 90"] and bests(tab, weather: "Cloudy") == []
  tab.click("Develop the night")
  expect bests(tab, weather: "Clear") == ["Best 90"]
    and bests(tab, weather: "Cloudy") == ["Best 100"]
}

test "the best score for each sky is kept" {
  tab = open_game(answered_game(3.5))
  tab.click("Develop the night")
  begin_night(tab, "Quiet", "9")
  for hour in 0..8 { expose(tab, hour) }
  develop_anyway(tab)
  tab.click("Watch another night")
  expect tab.texts(css(".badge")) == ["Best 90"]
}

const busy_game: Str = embed "old_games/busy.json"

test "a score counts only toward the best for its own sky" {
  tab = open_page(saved: busy_game)
  develop_anyway(tab)
  tab.click("Watch another night")
  expect tab.texts(css(".badge")) == ["Best 25"]
  expect tab.texts(css("label:nth-of-type(2) .badge")) == ["Best 25"]
}

// What the form shows by Quiet, Busy and Storm.
fn bests_by_sky(tab: BrowserTab, weather: Str) -> List<Text> {
  tab.click("New night")
  tab.click(weather)
  badges = ["Quiet", "Busy", "Storm"].map(sky => {
    tab.texts(css("label:has([aria-label={sky}]) .badge")).join("")
  })

  tab.click("Cancel")
  badges
}

test "each weather's bests are stored under a key of their own" {
  tab = open_game(answered_game(3.5, weather: :cloudy))
  tab.store(:local, "best", `[["quiet",95],["storm",40]]`)
  tab.store(:local, "cloudy_best", `[["quiet",70],["busy",55]]`)
  tab.reload()
  expect bests_by_sky(tab, "Clear") == ["Best 95", "", "Best 40"]
  expect bests_by_sky(tab, "Cloudy") == ["Best 70", "Best 55", ""]
  tab.click("Develop the night")
  expect score_of(tab) == ["90"]
  tab.reload()
  expect tab.stored(:local, "cloudy_best") == `[["quiet",90],["busy",55]]`
  expect tab.stored(:local, "best") == `[["quiet",95],["storm",40]]`
}

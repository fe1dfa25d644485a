// The game may have moved on in another tab. One that was frozen, or that's come back to with the
// Back button, may not have heard of that.
import test_tabs { BrowserTab, css, open_tab, wait }
import ./helpers {
  answered_game, begin_night, chart, choose_group, click_at, cloudy_game, expose, first_night,
  game_after, group_sizes, open_game, rightly_sorted, save_elsewhere, saved_game, settle,
}
import ./rules/camera
import ./rules/game { Game }
import ./rules/sample_aims { roving_aims }

with test_tabs

test "a tab that has fallen behind doesn't wipe out the groups and marks of another" {
  tab = open_game(game_after(roving_aims(8)))
  save_elsewhere(tab, answered_game(0.0), is_heard: false)
  tab.click("Busiest at 22:00")
  expect saved_game(tab) == answered_game(0.0) and group_sizes(tab) == ["16", "18", "15"]
}

test "Develop anyway doesn't develop a night that was begun after the question was asked" {
  tab = open_game(game_after(roving_aims(8)))
  tab.click("Develop the night")
  var other = Game(9, :busy)
  save_elsewhere(tab, other)
  for aim in roving_aims(8) { other.expose(aim) }
  save_elsewhere(tab, other)
  settle()
  tab.click("Develop anyway")
  expect saved_game(tab).phase() == :dawn and tab.count(css(".score")) == 0
}

// Every way in which a player can change the game.
type Deed =
  | expose
  | gather
  | pick
  | mark
  | mark_fit
  | mark_hour
  | clear
  | undo
  | redo
  | develop
  | begin

// Puts the tab one step short of the deed.
fn prepare(tab: BrowserTab, deed: Deed) {
  game = match deed {
    :expose => rightly_sorted(game_after(roving_aims(7)))
    :gather => game_after(roving_aims(8))
    else => answered_game(3.0)
  }

  save_elsewhere(tab, game)
  settle()
  match deed {
    :gather => tab.click("Gather")
    :pick => tab.click("Pick")
    :mark => tab.click("Mark")
    :undo => tab.click("Clear A")
    :redo => {
      tab.click("Clear A")
      tab.click("Undo")
    }
    :begin => tab.click("New night")
    else => {}
  }
}

fn perform(tab: BrowserTab, deed: Deed) {
  streak = camera.catches(first_night(), roving_aims(8))[0].path.middle()
  match deed {
    :expose => expose(tab, 7)
    :gather | :mark => click_at(tab, chart(tab).point(first_night().showers[0].source))
    :pick => click_at(tab, chart(tab).point(streak))
    :mark_fit => tab.click("Mark at the fit")
    :mark_hour => tab.click("Busiest at 05:00")
    :clear => tab.click("Clear A")
    :undo => tab.click("Undo")
    :redo => tab.click("Redo")
    :develop => tab.click("Develop the night")
    :begin => tab.click("Begin")
  }

  settle()
}

// What another tab may have made of a game: more work on it, or another night at the same hour.
fn moved_on(game: Game, is_same_night: Bool) -> Game {
  var other = if is_same_night { copy game } else { Game(9, :busy) }
  for aim in game.aims[other.aims.size..] { other.expose(aim) }
  var book = copy other.notebook
  book.put([1, 2, 3], :a)
  other.write(book)
  other
}

test "whatever a player does, it's done to the game that they can see, or not at all" {
  set_time_limit(3m)
  is_same_night = each(true, false)
  tab = open_game(game_after([]))
  for deed in Deed.all {
    prepare(tab, deed)
    seen = saved_game(tab)
    perform(tab, deed)
    expect (deed, saved_game(tab) != seen) == (deed, true)

    prepare(tab, deed)
    other = moved_on(saved_game(tab), is_same_night)
    best = tab.stored(:local, "best")
    save_elsewhere(tab, other, is_heard: false)
    perform(tab, deed)
    expect (deed, saved_game(tab) == other, tab.stored(:local, "best")) == (deed, true, best)

    // The tab catches up, and has no step left that would take the other's work back.
    expect group_sizes(tab)[0] == "{other.notebook.members(:a, 65).size}"
    expect tab.is_disabled("Undo") and tab.is_disabled("Redo")
    expect tab.has_text(css(".toasts"), "moved on in another tab")
    wait(6s)  // The notice would cover some of the buttons.
  }
}

test "a tab doesn't expose an hour of a night whose weather another tab has changed" {
  tab = open_game(game_after(roving_aims(2)))
  cloudy = game_after(roving_aims(2), weather: :cloudy)
  save_elsewhere(tab, cloudy, is_heard: false)
  expose(tab, 2)
  expect saved_game(tab) == cloudy and tab.is_visible("Night 3 · December · Quiet · Cloudy")
}

test "a game that the browser won't save isn't taken for another tab's" {
  tab = open_game(answered_game(0.0))
  tab.set_storage_full(true)
  tab.click("Clear A")
  tab.click("Undo")
  tab.click("Redo")
  expect group_sizes(tab) == ["0", "18", "15"]
  tab.click("New night")
  tab.click("Begin")
  expect tab.is_visible("Expose 22:00–23:00")
}

test "a tab follows another from a cloudy night to the same one, clear" {
  first = open_game(cloudy_game(0))
  for hour in 0..2 { expose(first, hour) }
  expect first.texts(css(".tally"))[..2] == ["1 of 117", "3 of 71"]
    and first.is_visible("21% clear")
  second = open_tab("/")
  second.set_reduced_motion(true)
  begin_night(second, "Quiet", "3", weather: "Clear")
  for hour in 0..2 { expose(second, hour) }
  settle()
  expect first.is_visible("Night 3 · December · Quiet")
  expect first.texts(css(".tally"))[..2] == ["10 of 117", "7 of 71"]
    and not first.screen().contains("%")
}

test "two tabs share one notebook, and neither's Undo erases the other's work" {
  first = open_game(game_after(roving_aims(8)))
  second = open_tab("/")
  second.resize(1280, 800)
  settle()
  click_at(first, chart(first).point(first_night().showers[0].source))
  choose_group(second, "B")
  click_at(second, chart(second).point(first_night().showers[1].source))
  settle()
  expect group_sizes(first) == group_sizes(second) and not group_sizes(first)[..2].has("0")
  expect first.is_disabled("Undo") and second.is_enabled("Undo")
}

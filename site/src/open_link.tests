// Opening the page by a link to a night.
import test_tabs { BrowserTab, css, open_tab }
import ./helpers {
  answered_game, begin_night, cloudy_game, develop_anyway, developed, expose, game_after, open_game,
  open_page, readout, saved_game, score_of, settle,
}
import ./rules/game { Game }
import ./rules/sample_aims { roving_aims, still_aims }

with test_tabs

const storm_link = "/?night=40&sky=storm&weather=cloudy"
const storm_title = "Night 40 · February · Storm · Cloudy"
const first_title = "Night 3 · December · Quiet"

fn storm_game(hour_count: Size) -> Game {
  game_after(still_aims(hour_count), number: 40, difficulty: :storm, weather: :cloudy)
}

fn title(tab: BrowserTab) -> Text { tab.texts(css(".masthead p")).join("") }
fn is_asking(tab: BrowserTab) -> Bool { tab.count(css("dialog")) > 0 }
fn has_notice(tab: BrowserTab) -> Bool { tab.count(css(".toast")) > 0 }

test "a link begins its night at dusk, with nothing to fill in" {
  tab = open_page(address: storm_link)
  expect title(tab) == storm_title and not is_asking(tab) and not has_notice(tab)
  expect readout(tab) == ["22:00", "Camera: south-east, 55° up", "20% clear"]
  expose(tab, 0)
  expect tab.texts(css(".tally"))[0] == "2 of 183" and saved_game(tab) == storm_game(1)
}

test "a link's parts may be shuffled, repeated, in capitals or among others" {
  tab = open_page(address: "/?weather=CLEAR&from=chat&sky=Busy&night=99999&night=5")
  expose(tab, 0)
  expect title(tab) == "Night 99999 · January · Busy" and tab.texts(css(".tally"))[0] == "14 of 171"
  tab.click("Copy link")
  expect tab.copied() == "https://page.test/?night=99999&sky=busy&weather=clear"
}

test "a link with just a number is quiet and clear" {
  tab = open_page(address: "/?night=012")
  expose(tab, 0)
  expect title(tab) == "Night 12 · February · Quiet" and tab.texts(css(".tally"))[0] == "5 of 65"
}

test "a bad link opens the first night with a notice, and no link gets none" {
  set_time_limit(2m)
  tab = open_page(address: "/?from=chat")
  expect title(tab) == first_title and not has_notice(tab) and tab.address() == "/?from=chat"
  for query in [
    "night=0", "night=100000", "night=4.5", "night=-3", "night=", "sky=storm", "night=40&sky=hail",
    "night=40&weather=fog",
  ] {
    tab.visit("/?{query}")
    expect title(tab) == first_title and tab.is_visible("That link doesn't name a night.")
  }
}

test "a bad link leaves a saved game alone, and is complained of once" {
  tab = open_game(cloudy_game(2), address: "/?night=40&sky=hail")
  expect has_notice(tab) and not is_asking(tab) and saved_game(tab) == cloudy_game(2)
  tab.reload()
  expect not has_notice(tab) and readout(tab)[0] == "00:00"
}

test "a linked night is scored like any other" {
  set_time_limit(2m)
  tab = open_page(address: "/?night=7&sky=busy&weather=cloudy")
  for hour in 0..8 { expose(tab, hour) }
  expect title(tab) == "Night 7 · September · Busy · Cloudy"
  expect tab.texts(css(".tally"))[0] == "3 of 170"
  develop_anyway(tab)
  tab.reload()
  expect score_of(tab) == ["0"]
  tab.click("New night")
  expect tab.is_checked("Cloudy") and tab.texts(css(".badge")) == ["Best 0"]
  expect tab.has_text(css("label:has([aria-label=Busy])"), "Best 0")
}

test "a reload takes back no hour of a linked night, and doesn't bring it back once it's left" {
  (path, left) = each(("/index.html", "/index.html"), ("/.//", "//"))
  tab = open_page(address: "{path}?night=40&sky=storm&weather=cloudy#top")
  expect tab.address() == left
  expose(tab, 0)
  tab.reload()
  expect saved_game(tab) == storm_game(1) and readout(tab)[0] == "23:00"
  begin_night(tab, "Quiet", "3", weather: "Clear")
  tab.reload()
  expect title(tab) == first_title and not is_asking(tab)
}

test "a link to the night that's saved carries on with it" {
  game = each(game_after(roving_aims(3)), answered_game(1.0), developed(answered_game(1.0)))
  tab = open_game(game, address: "/?night=3&sky=quiet&weather=clear")
  expect saved_game(tab) == game and not is_asking(tab) and not has_notice(tab)
}

test "a link takes the place of a night that's unstarted or developed, and puts the camera back" {
  tab = open_game(each(cloudy_game(0), developed(answered_game(1.0))), address: storm_link)
  expect saved_game(tab) == storm_game(0) and not is_asking(tab) and not has_notice(tab)
  expect readout(tab) == ["22:00", "Camera: south-east, 55° up", "20% clear"]
}

test "a link asks before it gives up a night that's under way" {
  set_time_limit(2m)
  game = each(game_after(roving_aims(1)), answered_game(1.0))
  cloudy_link = "/?night=3&weather=cloudy"
  tab = open_game(game, address: cloudy_link)
  expect tab.is_visible("Begin Night 3, Quiet, Cloudy?") and saved_game(tab) == game
  tab.click("Keep my night")
  tab.reload()
  expect saved_game(tab) == game and not is_asking(tab)
  tab.visit(cloudy_link)
  tab.click("Begin")
  expect saved_game(tab) == cloudy_game(0) and tab.address() == "/"
  expect readout(tab) == ["22:00", "Camera: south-east, 55° up", "29% clear"]
}

test "a link in a second tab doesn't spoil what the first does while it's asking" {
  first = open_game(game_after(still_aims(1)))
  second = open_tab(storm_link)
  expose(first, 1)
  settle()
  second.click("Begin")
  expect saved_game(first) == game_after(still_aims(2))
  expect second.has_text(css(".toasts"), "moved on in another tab")
  second.visit(storm_link)
  second.click("Begin")
  settle()
  expect title(first) == storm_title and title(second) == storm_title
}

// This game is developed but not in the logbook, as an earlier version would have left it.
test "a link to a night that has been developed says that it won't count" {
  tab = open_game(developed(answered_game(1.0)), address: "/?night=3&weather=cloudy")
  expect saved_game(tab) == cloudy_game(0)
  expect tab.is_visible("You've developed this night before, so it won't count toward Best.")
}

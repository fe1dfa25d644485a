// Copying the link to a night.
import test_tabs { BrowserTab, css, wait }
import ./helpers {
  RefusingCopier, begin_night, develop_anyway, expose, game_after, open_game, open_page, settle,
}
import ./state/copying { Copier }

with test_tabs

fn copy_link(tab: BrowserTab) -> Text {
  tab.set_clipboard("")
  tab.click("Copy link")
  expect tab.is_visible("Link copied") and tab.count(css("dialog")) == 0
  wait(6s)  // The notice would cover some of the buttons.
  tab.copied() else panic("the clipboard was set")
}

test "the link names the night, sky and weather, and is the same at every stage" {
  set_time_limit(2m)
  tab = open_page()
  expect copy_link(tab) == "https://page.test/?night=3&sky=quiet&weather=clear"
  begin_night(tab, "Storm", "40", weather: "Cloudy")
  expected = "https://page.test/?night=40&sky=storm&weather=cloudy"
  expect copy_link(tab) == expected
  for hour in 0..2 { expose(tab, hour) }
  expect copy_link(tab) == expected
  for hour in 2..8 { expose(tab, hour) }
  expect copy_link(tab) == expected
  develop_anyway(tab)
  expect copy_link(tab) == expected
}

test "the link keeps the page's path, and replaces any ending that it had" {
  tab = open_page()
  tab.visit("/index.html?from=chat#top")
  expect copy_link(tab) == "https://page.test/index.html?night=3&sky=quiet&weather=clear"
}

test "How to play mentions the link" {
  tab = open_page()
  tab.click("How to play")
  expect tab.has_text(css("dialog"), "Copy link, beside New night, gives you an address to send.")
}

test "a link that the browser won't copy is shown whole, on a phone too"
    with Copier = RefusingCopier {} {
  tab = open_game(game_after([], number: 99_999, difficulty: :storm, weather: :cloudy))
  tab.resize(390, 800)
  settle()
  expect tab.is_visible("Night 99999 · January · Storm · Cloudy")
  expect not tab.overflows_horizontally(css("html"))
  (button, neighbor) = (tab.bounding_box("Copy link"), tab.bounding_box("New night"))
  expect button.y == neighbor.y and not button.overlaps(neighbor)
  tab.click("Copy link")
  field = css("dialog textarea")
  expect tab.value(field) == "https://page.test/?night=99999&sky=storm&weather=cloudy"
  expect tab.is_focused(field) and not tab.is_visible("Link copied")
  box = tab.bounding_box(field)
  expect box.x >= 0.0 and box.x + box.width <= 390.0 and not tab.overflows_horizontally(field)
  tab.click("Close")
  expect tab.count(css("dialog")) == 0 and tab.is_focused("Copy link")
}

// What's put back when a night is begun, and what's left as it was.
import test_tabs { BrowserTab, css, wait }
import ./helpers {
  begin_night, choose_group, click_at, cloudy_game, develop_anyway, dome, expose, game_after,
  group_sizes, open_game, open_page, readout, rightly_sorted, save_elsewhere, saved_game, settle,
}
import ./rules/sample_aims { gap_aims, roving_aims, still_aims }

with test_tabs

test "a new night starts at dusk, with nothing left of the old one" {
  tab = open_game(rightly_sorted(game_after(roving_aims(5))))
  choose_group(tab, "C")
  tab.click("Clear C")
  tab.click("Pick")
  tab.type("Fastest", "30")
  begin_night(tab, "Storm", "4821")
  expect tab.is_visible("Night 4821 · February · Storm") and readout(tab)[0] == "22:00"
  expect tab.attribute("Aim", "aria-pressed") == "true" and tab.is_disabled("Undo")
  expose(tab, 0)
  expect group_sizes(tab) == ["0", "0", "0", "0", "0"] and tab.is_visible("Nothing in A yet")
  expect tab.value("Fastest") == "75" and tab.count(css(".muted-dot")) == 0
}

test "the same number under another sky starts with the camera in hand" {
  tab = open_game(game_after(roving_aims(3)))
  tab.click("Whole night")
  begin_night(tab, "Busy", "3")
  expect readout(tab)[0] == "22:00" and tab.attribute("Aim", "aria-pressed") == "true"
}

// What the page shows, and whether it's zoomed in.
fn looks_of(tab: BrowserTab) -> (Text, Bool) {
  settle()
  (tab.screen(), tab.is_enabled("Zoom out"))
}

test "however the old night was left, a new one opens as it would in a fresh page" {
  set_time_limit(3m)
  hours = each(0, 3, 8)
  tab = open_page()
  for (sky, number) in [("Busy", "3"), ("Quiet", "4"), ("Quiet", "3")] {
    // At its own dusk, beginning the same night again only puts the camera back.
    if (hours, sky, number) == (0, "Quiet", "3") { continue }
    save_elsewhere(tab, game_after(still_aims(hours)))
    tab.reload()
    tab.click("Pick")
    tab.type("Turn the sky", "30")
    tab.click("Zoom in")
    begin_night(tab, sky, number)
    begun = looks_of(tab)
    tab.reload()
    expect begun == looks_of(tab)
  }
}

// Turns the camera to 35°/60°.
fn aim_away(tab: BrowserTab, hour: Int) {
  click_at(tab, dome(tab, F64(hour)).point(gap_aims[0].center(:december, F64(hour))))
  expect readout(tab)[1] == "Camera: north-east, 60° up"
}

test "the last night's aim doesn't carry over, even into the same night at its own dusk" {
  set_time_limit(2m)
  tab = open_game(game_after([], weather: each(:clear, :cloudy)))
  aim_away(tab, 0)
  if each(true, false) { expose(tab, 0) }
  begin_night(tab, "Quiet", "3", weather: "Cloudy")
  expect readout(tab) == ["22:00", "Camera: south-east, 55° up", "29% clear"]
  expose(tab, 0)
  expect saved_game(tab) == cloudy_game(1)
}

test "nor does it carry over into a night that another tab has begun" {
  (exposed, begun) =
    each((0, cloudy_game(0)), (1, game_after([])), (1, game_after(still_aims(1), number: 4)))
  tab = open_game(game_after(still_aims(exposed)))
  aim_away(tab, exposed)
  save_elsewhere(tab, begun)
  settle()
  expect readout(tab)[1] == "Camera: south-east, 55° up"
}

test "the camera stays where it's put while the night goes on, or the form is canceled" {
  tab = open_page()
  aim_away(tab, 0)
  tab.click("New night")
  tab.click("Cancel")
  expose(tab, 0)
  expect readout(tab) == ["23:00", "Camera: north-east, 60° up"]
  tab.reload()
  expect readout(tab) == ["23:00", "Camera: north-east, 60° up"]
}

test "a night that's begun during an exposure stops it" {
  tab = open_page(is_still: false)
  expose(tab, 0)
  wait(1s)
  begin_night(tab, "Quiet", "3")
  expect tab.is_visible("Expose 22:00–23:00") and readout(tab)[0] == "22:00"
}

// What the readout says of the camera, the tool that's in hand, and whether the sky is zoomed in.
fn camera_tool_and_zoom(tab: BrowserTab) -> (Text, Text, Bool) {
  settle()
  tool = tab.texts(css(".tools [aria-pressed=true]")).join("")
  (readout(tab)[1], tool, tab.is_enabled("Zoom out"))
}

// The first night, with the camera overhead, Pick in hand and the sky zoomed in.
fn with_everything_moved(hour_count: Size) -> BrowserTab {
  tab = open_game(game_after(still_aims(hour_count)))
  click_at(tab, dome(tab, F64(hour_count)).center)
  tab.click("Pick")
  tab.click("Zoom in")
  expect camera_tool_and_zoom(tab) == ("Camera: overhead", "Pick", true)
  tab
}

test "at dusk, the same night only puts the camera back, and another resets the tool and zoom too" {
  set_time_limit(2m)
  (number, weather, tool, is_zoomed) =
    each(("3", "Clear", "Pick", true), ("3", "Cloudy", "Aim", false), ("4", "Clear", "Aim", false))
  tab = with_everything_moved(0)
  begin_night(tab, "Quiet", number, weather: weather)
  expect camera_tool_and_zoom(tab) == ("Camera: south-east, 55° up", tool, is_zoomed)
}

test "what another tab's game resets depends on whether it's another night, and is at dusk" {
  set_time_limit(2m)
  (game, expected) = each(
    (game_after(roving_aims(2)), ("Camera: overhead", "Pick", true)),
    (game_after(roving_aims(1), number: 4), ("Camera: north, 55° up", "Pick", false)),
    (game_after(roving_aims(3), weather: :cloudy), ("Camera: west, 55° up", "Pick", false)),
    (game_after([]), ("Camera: south-east, 55° up", "Aim", false)),
  )
  tab = with_everything_moved(1)
  save_elsewhere(tab, game)
  expect camera_tool_and_zoom(tab) == expected
}

test "a developed night that's begun again keeps no zoom, and no shower picked out" {
  set_time_limit(2m)
  tab = open_game(game_after(still_aims(8)))
  develop_anyway(tab)
  tab.click("Cepheids")
  tab.click("Zoom in")
  picked_out = css(".results [aria-pressed=true]")
  expect tab.texts(picked_out) == ["Cepheids"] and tab.is_enabled("Zoom out")
  begin_night(tab, "Quiet", "3")
  expect readout(tab)[0] == "22:00"
  expect camera_tool_and_zoom(tab) == ("Camera: south-east, 55° up", "Aim", false)
  for hour in 0..8 { expose(tab, hour) }
  develop_anyway(tab)
  expect tab.texts(picked_out) == [] and tab.is_disabled("Zoom out")
  expect tab.is_visible("This was a replay, so it doesn't count toward Best.")
}

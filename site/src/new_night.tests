// The form that begins another night.
import test_tabs
import ./helpers { begin_night, game_after, offered_weather, open_game, open_page, readout }
import ./rules/sample_aims { roving_aims }

with test_tabs

test "a new player's night is clear, and the form starts at the current game's weather" {
  tab = open_page()
  expect tab.is_visible("Night 3 · December · Quiet") and offered_weather(tab) == ["Clear"]
  begin_night(tab, "Quiet", "3", weather: "Cloudy")
  expect tab.is_visible("Night 3 · December · Quiet · Cloudy")
    and offered_weather(tab) == ["Cloudy"]
  tab.reload()
  begin_night(tab, "Storm", "40")
  expect tab.is_visible("Night 40 · February · Storm · Cloudy")
  begin_night(tab, "Storm", "40", weather: "Clear")
  expect tab.is_visible("Night 40 · February · Storm")
}

test "a bad number can't be begun, and canceling keeps the night" {
  tab = open_game(game_after(roving_aims(2)))
  tab.click("New night")
  expect tab.is_visible("This gives up the night that you're in the middle of.")
  for number in ["", "0", "100000", "4.5", "soon"] {
    tab.type("Night number", number)
    expect tab.is_disabled("Begin")
  }

  tab.click("Cancel")
  expect tab.is_visible("Night 3 · December · Quiet") and readout(tab)[0] == "00:00"
}

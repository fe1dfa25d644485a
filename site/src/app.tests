// The page as a whole. Each of its parts has its tests in a file beside this one.
import test_tabs { css }
import ./helpers { answered_game, cloudy_game, dome, game_after, open_game, open_page }
import ./rules/sample_aims { roving_aims }

with test_tabs

test "the page opens on a December sky, with ground in the corners" {
  tab = open_page()
  expect tab.is_visible("Night 3 · December · Quiet")
  expect tab.has_text(css(".lead"), "Tonight 3 showers overlap")
  middle = dome(tab, 0.0).center
  expect tab.color_at(css("#backdrop"), 5.0, 5.0).b < 20
  expect tab.color_at(css("#backdrop"), middle.x, middle.y).b > 25
}

test "random clicks and keys never break the page" {
  set_time_limit(3m)
  open_game(each(game_after(roving_aims(5)), answered_game(1.0), cloudy_game(5)))
    .run_random_steps(60)
}

// What the coach and the hints say at each step of a night.
import test_tabs { css, wait }
import ./helpers {
  answered_game, expose, game_after, open_game, open_page, rightly_sorted, save_elsewhere, settle,
}
import ./rules/sample_aims { gap_aims, roving_aims, still_aims }
import ./rules/weather { Weather }

with test_tabs

test "the coach follows the night" {
  set_time_limit(2m)
  (game, words) = each(
    (game_after(roving_aims(1)), "Aim somewhere else"),
    (game_after(roving_aims(3)), "choose Gather and click"),
    (rightly_sorted(game_after(roving_aims(7))), "You have 3 of 3 sources firm"),
    (game_after(roving_aims(8)), "Dawn. Gather each of the 3 showers"),
    (answered_game(0.0), "Every group is marked"),
  )
  expect open_game(game).has_text(css(".coach"), words)
}

test "the hints teach the gaps and the low bars, on a cloudy night alone" {
  set_time_limit(2m)
  tab = open_page()
  for (aims, words) in [
    (gap_aims[..0], "The best gaps are about 70% clear."),
    (gap_aims[..1], "Aim for a gap somewhere else, so that your tracks will cross. The best gaps"),
    (still_aims(2)[..], "Then aim again. The best gaps are about 70% clear."),
    (gap_aims[..7], "watch for each busiest hour. A low bar may just mean cloud."),
    (gap_aims[..8], "its busiest hour. A low bar may just mean cloud."),
  ] {
    save_elsewhere(tab, rightly_sorted(game_after(aims, weather: :cloudy)))
    settle()
    expect tab.has_text(css(".desk"), words)
    save_elsewhere(tab, rightly_sorted(game_after(aims)))
    settle()
    expect not tab.has_text(css(".desk"), "gap") and not tab.has_text(css(".desk"), "cloud")
  }

  tab.click("How to play")
  expect tab.has_text(css("dialog"), "The best gaps are about 70% clear.")
  expect tab.has_text(css("dialog"), "A low bar may just mean cloud")
}

test "while the shutter is open, the coach says which meteors are kept" {
  (weather, words) = each(
    (
      Weather.clear,
      "The shutter is open. Meteors flash all over the sky, but only those in the ring are kept.",
    ),
    (
      Weather.cloudy,
      "The shutter is open. Only meteors in the ring are kept, and cloud hides any that fall behind it.",
    ),
  )
  tab = open_game(game_after([], weather: weather))
  tab.set_reduced_motion(false)
  expose(tab, 0)
  wait(1s)
  expect tab.texts(css(".coach")) == [words]
}

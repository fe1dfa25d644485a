// What the page says when a wrong streak is picked into a good group.
import test_tabs { BrowserTab, css }
import vectors { vec2 }
import ./helpers {
  FirstShower, caught_streak, chart, choose_group, click_at, dome, first_night, game_after,
  gather_at, gather_shower, group_sizes, offers, open_game, paint_near, pick, point_at, saved_game,
  settle, verdict,
}
import ./rules/camera
import ./rules/fit
import ./rules/night { Night }
import ./rules/notebook { Group }
import ./rules/sample_aims { still_aims }
import ./rules/sphere { Direction }

with test_tabs

// How many streaks each of the first night's showers has once it's gathered, and its fit.
table gathered(shower: FirstShower) -> (Int, Str) {
  :green => (15, "12h 11m, +48.8°, give or take 2.7°")
  :blue  => (18, "5h 35m, +53.0°, give or take 2.0°")
  :red   => (12, "22h 26m, +58.7°, give or take 3.6°")
}

fn members(tab: BrowserTab, group: Group) -> List<Int> {
  saved_game(tab).notebook.members(group, 57)
}

// Gathers all three showers, and picks one more streak into one of them. The tool should then give
// this verdict, and offer to drop just that streak.
fn expect_sole_misfit(shower: FirstShower, speed: Int, clock: Str, expected: Str) {
  tab = open_game(game_after(still_aims(8)))
  expect tab.is_visible("57 of 57 loose")
  for each_shower in FirstShower.all { gather_shower(tab, chart(tab), each_shower) }
  group = Group.all[Int(shower)]
  choose_group(tab, group.letter)
  (size, place) = gathered(shower)
  good = members(tab, group)
  expect good.size == size and tab.texts(css(".place")) == [place]

  pick(tab, chart(tab), speed, clock)
  expect members(tab, group).size == size + 1
  expect verdict(tab) == expected
  expect offers(tab) == ["Drop 1 misfit"]
  tab.click("Drop 1 misfit")
  expect members(tab, group) == good
  expect verdict(tab) == "A firm fit" and tab.texts(css(".place")) == [place]
}

test "a stray that passes far from the source isn't taken for nearly parallel tracks" {
  expect_sole_misfit(:green, 45, "22:04", "These tracks don't all meet")
}

test "a stray is dropped without any of the shower's own meteors" {
  expect_sole_misfit(:blue, 57, "02:15", "These tracks don't all meet")
}

test "a stray is singled out of a group that's only just firm" {
  expect_sole_misfit(:red, 25, "01:24", "These tracks don't all meet")
}

test "a streak that's wrong in both speed and direction is one misfit" {
  expect_sole_misfit(:green, 56, "23:44", "These tracks don't all meet")
}

test "a streak that's wrong only in speed is a misfit, and leaves the fit firm" {
  expect_sole_misfit(:green, 57, "03:55", "A firm fit")
}

test "a wrong streak's speed doesn't cost the group one of its own" {
  tab = open_game(game_after(still_aims(8), number: 145, difficulty: :busy))
  (lens, night) = (chart(tab, month: :february), Night(145, :busy))
  gather_at(tab, lens.point(sphere.place(18.3, 52.1)), 39, 49)
  good = saved_game(tab)
  expect group_sizes(tab)[0] == "11" and verdict(tab) == "A firm fit"
  expect tab.has_text(css(".details figcaption"), "at about 45 km/s")

  tab.click("Pick")
  click_at(tab, lens.point(caught_streak(night, 53, "22:41").1.track.origin))
  expect group_sizes(tab)[0] == "12" and verdict(tab) == "These tracks don't all meet"
  expect offers(tab) == ["Drop 1 misfit"]
  expect tab.has_text(css(".details figcaption"), "at about 45 km/s")
  tab.click("Drop 1 misfit")
  expect saved_game(tab) == good
    and good.notebook.group_of(caught_streak(night, 40, "01:21").0) == :a
}

test "a stray across nearly parallel tracks leaves the warning, and is no misfit" {
  tab = open_game(game_after(still_aims(1)))
  gather_shower(tab, dome(tab, 1.0), :green)
  expect members(tab, :a).size == 7
  expect verdict(tab) == "Nearly parallel tracks: the source is uncertain"
  pick(tab, dome(tab, 1.0), 45, "22:04")
  expect members(tab, :a).size == 8 and offers(tab).is_empty()
  expect verdict(tab) == "Nearly parallel tracks: the source is uncertain"
}

// A firm fit is drawn in white, and any other in orange.
fn is_drawn_firm(tab: BrowserTab, source: Direction) -> Bool {
  point_at(tab, vec2(5.0, 5.0))
  settle()
  paint_near(tab, chart(tab).point(source)).b > 230
}

fn icon_of_fit(tab: BrowserTab) -> Text? { tab.attribute(css(".fit svg path"), "d") }

test "while a group has an odd track, the others' fit isn't shown as one to trust" {
  tab = open_game(game_after(still_aims(8)))
  gather_shower(tab, chart(tab), :green)
  streaks = camera.catches(first_night(), still_aims(8)).map(camera.measure)
  source = fit.fit(members(tab, :a).map(at => streaks[at].track)).estimate?.source
    else panic("there's no fit")
  firm_icon = icon_of_fit(tab)
  expect is_drawn_firm(tab, source) and firm_icon is not none
  pick(tab, chart(tab), 45, "22:04")
  expect not is_drawn_firm(tab, source) and icon_of_fit(tab) != firm_icon
  expect tab.texts(css(".place")) == [gathered(:green).1]
}

test "two wrong streaks whose speeds are plainly off are dropped without the rest of their group" {
  tab = open_game(game_after(still_aims(8), number: 82))
  night = Night(82, :quiet)
  lens = chart(tab, month: night.month)
  gather_at(tab, lens.point(sphere.place(23.9, 55.6)), 61, 71)
  good = saved_game(tab)
  expect group_sizes(tab)[0] == "11"

  tab.click("Pick")
  for (speed, clock) in [(56, "02:28"), (55, "05:27")] {
    click_at(tab, lens.point(caught_streak(night, speed, clock).1.track.origin))
  }

  expect group_sizes(tab)[0] == "13" and verdict(tab) == "These tracks don't all meet"
  expect offers(tab) == ["Drop 2 misfits"]
  tab.click("Drop 2 misfits")
  expect saved_game(tab) == good and verdict(tab) == "A firm fit"
  expect tab.has_text(css(".place"), "23h 54m, +55.6°")
}

test "with two wrong streaks, Drop goes by speed alone if it would take half of the group" {
  set_time_limit(2m)
  (pair, is_offered) = each(
    ([(45, "22:04"), (69, "05:05")], true),  // Just half of the group would go.
    ([(57, "02:15"), (57, "03:55")], false),
    ([(24, "22:23"), (57, "03:55")], true),  // Only these two would go.
  )
  tab = open_game(game_after(still_aims(8)))
  gather_shower(tab, chart(tab), :blue)
  good = members(tab, :a)
  for (speed, clock) in pair { pick(tab, chart(tab), speed, clock) }
  expect members(tab, :a).size == 20 and verdict(tab) == "These tracks don't all meet"
  if is_offered {
    expect offers(tab) == ["Drop 2 misfits"]
    tab.click("Drop 2 misfits")
    expect members(tab, :a) == good
  } else {
    expect offers(tab).is_empty()
  }
}

test "Drop can take most of a mixed group by speed alone" {
  var game = game_after(still_aims(8), number: 40, difficulty: :storm), book = copy game.notebook
  book.put(List.filled_by(108, at => at), :a)
  game.write(book)
  tab = open_game(game)
  expect tab.is_visible("0 of 108 loose")
  expect tab.has_text(css(".details figcaption"), "at about 39 km/s")
  expect verdict(tab) == "These tracks don't all meet" and offers(tab) == ["Drop 90 misfits"]
  tab.click("Drop 90 misfits")
  streaks = camera.catches(Night(40, :storm), still_aims(8)).map(camera.measure)
  left = saved_game(tab).notebook.members(:a, 108)
  expect left.size == 18 and left.all(at => 34 <= streaks[at].speed <= 44)
}

// Which group gets the tracks that Gather takes.
import test_tabs { BrowserTab, css }
import vectors { vec2 }
import ./helpers {
  FirstShower, chart, choose_group, click_at, dome, expose, first_night, game_after, gather_at,
  gather_shower, group_sizes, open_game, paint_near, pick, point_at, rightly_sorted, saved_game,
  settle, verdict,
}
import ./rules/camera
import ./rules/night { Month, Night }
import ./rules/notebook
import ./rules/sample_aims { roving_aims, still_aims }
import ./rules/sphere { Direction, GreatCircle, separation }
import ./sky/lens { Point }

with test_tabs

// A place far from the first night's showers, where two loose tracks cross.
const crossing = sphere.place(9.0, 30.0)

fn with_five_blue_tracks() -> BrowserTab {
  tab = open_game(game_after(still_aims(4)))
  expect tab.is_visible("35 of 35 loose")
  gather_shower(tab, dome(tab, 4.0), :blue)
  expect group_sizes(tab) == ["5", "0", "0"] and verdict(tab) == "Too few tracks to be sure"
  tab
}

test "a second shower doesn't go into a group that isn't firm yet" {
  tab = with_five_blue_tracks()
  (lens, red) = (dome(tab, 4.0), FirstShower.red)
  if each(true, false) {
    gather_shower(tab, lens, red)
  } else {
    click_at(tab, lens.point(red.place()))
  }

  expect group_sizes(tab) == ["5", "10", "0"]
}

test "a group that isn't firm yet still gets more of its own shower" {
  tab = with_five_blue_tracks()
  expose(tab, 4)
  gather_shower(tab, dome(tab, 5.0), :blue)
  expect group_sizes(tab) == ["13", "0", "0"] and verdict(tab) == "A firm fit"
}

test "nearly parallel tracks don't take in a shower of another speed that's on their line" {
  tab = open_game(game_after(still_aims(8), number: 83, difficulty: :busy))
  lens = chart(tab, month: :march)
  gather_at(tab, lens.point(sphere.place(2.25, 55.1)), 60, 70)
  expect group_sizes(tab) == ["6", "0", "0", "0"]
  expect verdict(tab) == "Nearly parallel tracks: the source is uncertain"
  gather_at(tab, lens.point(sphere.place(10.667, 54.5)), 16, 26)
  expect group_sizes(tab) == ["6", "20", "0", "0"]
}

fn with_three_firm_groups() -> BrowserTab {
  tab = open_game(game_after(still_aims(8)))
  for shower in FirstShower.all {
    gather_shower(tab, chart(tab), shower)
    expect verdict(tab) == "A firm fit"
  }

  expect group_sizes(tab) == ["15", "18", "12"]
  tab
}

test "with no group empty, a stray click is refused, and leaves nothing to undo" {
  tab = with_three_firm_groups()
  before = saved_game(tab)
  click_at(tab, chart(tab).point(crossing))
  settle()
  expect group_sizes(tab) == ["15", "18", "12"] and saved_game(tab) == before
  expect tab.has_text(css(".toasts"), "Choose another group, clear one, or use Pick.")
  expect tab.is_visible("Clear C")
  tab.click("Undo")
  expect group_sizes(tab) == ["15", "18", "0"]
}

test "after a refusal, Pick still puts any streak in the group, and a cleared group gets the tracks" {
  tab = with_three_firm_groups()
  click_at(tab, chart(tab).point(crossing))
  tab.click("Pick")
  click_at(tab, chart(tab).point(tracks_through_crossing(tab)[0].origin))
  expect group_sizes(tab) == ["15", "18", "13"]
  tab.click("Undo")
  choose_group(tab, "A")
  tab.click("Clear A")
  choose_group(tab, "C")
  tab.click("Gather")
  click_at(tab, chart(tab).point(crossing))
  expect group_sizes(tab)[0] != "0" and group_sizes(tab)[1..] == ["18", "12"]
}

fn tracks_through_crossing(tab: BrowserTab) -> List<GreatCircle> {
  streaks = camera.catches(first_night(), still_aims(8)).map(camera.measure)
  found = saved_game(tab).notebook.gatherable(streaks, crossing, notebook.all_speeds)
  found.map(at => streaks[at].track)
}

// Whether the cursor's words reach this many pixels to its left.
fn words_reach(tab: BrowserTab, place: Direction, pixels: F64) -> Bool {
  height = 14.0 + notebook.ring_radius * chart(tab).pixels_a_degree(place)
  middle = chart(tab).point(place) - vec2(0.0, height)
  List.filled_by(12, step => middle - vec2(pixels + F64(step), 0.0)).any(probe => {
    color = tab.color_at(css("#sky"), probe.x, probe.y)
    color.a > 200 and min(color.r, color.b) > 200
  })
}

test "before a click that would be refused, the cursor says so, and no track lights up" {
  tab = with_three_firm_groups()

  // A track that's lit up stops just past the ring, and a loose one goes on faintly.
  points = tracks_through_crossing(tab).map(track => chart(tab).point(track.at(95.0)))
  point_at(tab, chart(tab).point(crossing))
  settle()
  expect points.size == 2 and points.all(point => 30 < paint_near(tab, point).a < 130)
  expect words_reach(tab, crossing, 60.0)

  // "Add 2 to C" is much shorter.
  tab.click("Clear C")
  point_at(tab, chart(tab).point(crossing))
  settle()
  expect points.all(point => paint_near(tab, point).a == 0)
  expect words_reach(tab, crossing, 10.0) and not words_reach(tab, crossing, 60.0)
}

// Two showers of Night 1040, Storm, which are 16 degrees apart, gathered into these groups.
fn with_two_close_fits(southern: Str, northern: Str) -> BrowserTab {
  tab = open_game(game_after(still_aims(8), number: 1040, difficulty: :storm))
  choose_group(tab, southern)
  gather_at(tab, on_their_line(tab, 30.6), 29, 39)
  expect verdict(tab) == "A firm fit"
  choose_group(tab, northern)
  gather_at(tab, chart(tab, month: close_month()).point(sphere.place(12.383, 47.0)), 60, 70)
  expect verdict(tab) == "A firm fit"
  tab
}

fn close_month() -> Month { Night(1040, :storm).month }

fn on_their_line(tab: BrowserTab, declination: F64) -> Point {
  chart(tab, month: close_month()).point(sphere.place(12.35, declination))
}

test "of two firm fits that are near a click, the nearer gets the tracks, whichever is in hand" {
  set_time_limit(2m)
  (declination, sizes) = each((39.8, "17 27"), (38.0, "24 20"))
  tab = with_two_close_fits("A", "B")
  expect group_sizes(tab)[..2] == ["17", "20"]
  choose_group(tab, each("A", "B"))
  click_at(tab, on_their_line(tab, declination))
  expect group_sizes(tab)[..2].join(" ") == sizes
}

// Which pixels are white, in three rows through the letter that ends the cursor's words.
fn cursor_letter(southern: Str, northern: Str) -> List<Bool> {
  tab = with_two_close_fits(southern, northern)
  choose_group(tab, southern)
  point = on_their_line(tab, 39.8)
  point_at(tab, point)
  settle()
  lens = chart(tab, month: close_month())
  height = 14.0 + notebook.ring_radius * lens.pixels_a_degree(lens.place(point))
  pixels = List.filled_by(60, at => {
    color = tab.color_at(
      css("#sky"),
      point.x + F64(24 + at % 20),
      point.y - height + F64(at / 20 * 3 - 4),
    )
    color.a > 250 and min(color.r, color.b) > 250
  })

  tab.close()
  pixels
}

test "the cursor names the nearer of two firm fits" {
  set_time_limit(2m)

  // Where the nearer fit has the earlier letter too, there's no doubt what it says.
  (says_a, says_b) = (cursor_letter("B", "A"), cursor_letter("C", "B"))
  expect says_a != says_b and cursor_letter("A", "B") == says_b
}

test "gathering at a second source starts a new group, and doesn't spoil the first" {
  tab = open_game(game_after(roving_aims(8)))
  click_at(tab, chart(tab).point(first_night().showers[0].source))
  first = group_sizes(tab)[0]
  click_at(tab, chart(tab).point(first_night().showers[1].source))
  expect group_sizes(tab)[0] == first and group_sizes(tab)[1] != "0" and tab.is_visible("Clear B")
}

// Each group can mark one source, so a spare group would be a spare guess.
test "neither a key nor Gather reaches a group that the night has no shower for" {
  tab = open_game(rightly_sorted(game_after(roving_aims(8))))
  tab.focus(css("#sky"))
  tab.press("3")
  tab.press("4")
  expect tab.is_visible("Clear C")
  caught = camera.catches(first_night(), roving_aims(8))
  before = saved_game(tab)
  loose = before.notebook.members(none, caught.size)
  far = loose.map(at => camera.measure(caught[at]).track.at(10.0)).first_where(place => {
    first_night().showers.all(shower => separation(shower.source, place) > 20.0)
  })

  click_at(tab, chart(tab).point(far else panic("every stray is near a source")))
  expect tab.has_text(css(".toasts"), "no group is empty") and saved_game(tab) == before
}

test "a stray in a group doesn't let Gather mix a second shower into it" {
  tab = open_game(game_after(still_aims(8)))
  gather_shower(tab, chart(tab), :green)
  pick(tab, chart(tab), 45, "22:04")
  gather_shower(tab, chart(tab), :red)
  expect group_sizes(tab) == ["16", "12", "0"]
}

// Sorting streaks into groups.
import test_tabs { css }
import vectors { vec2 }
import ./helpers {
  chart, choose_group, click_at, dome, first_night, game_after, group_sizes, open_game, paint_near,
  point_at, saved_game, settle,
}
import ./rules/camera
import ./rules/sample_aims { roving_aims }

with test_tabs

test "gathering at a source takes all of its shower, and only once" {
  tab = open_game(game_after(roving_aims(8)))
  caught = camera.catches(first_night(), roving_aims(8))
  source = chart(tab).point(first_night().showers[0].source)
  choose_group(tab, "B")
  click_at(tab, source)
  gathered = saved_game(tab).notebook.members(:b, caught.size)
  own = caught.count(meteor => meteor.origin == :shower(0))
  expect gathered.count(at => caught[at].origin == :shower(0)) == own and gathered.size < own + 5
  expect group_sizes(tab) == ["0", "{gathered.size}", "0"]
  expect tab.is_visible("{caught.size - gathered.size} of {caught.size} loose")

  choose_group(tab, "A")
  click_at(tab, source)
  expect tab.is_visible("No loose tracks lead back through that ring.")
  expect group_sizes(tab) == ["0", "{gathered.size}", "0"]
}

test "picking a streak adds it, moves it from another group, or sets it loose" {
  tab = open_game(game_after(roving_aims(2)))
  streaks = camera.catches(first_night(), roving_aims(2)).map(camera.measure)
  last = dome(tab, 2.0).point(streaks[streaks.size - 1].track.origin)
  tab.click("Pick")
  click_at(tab, vec2(400.0, 5.0))
  expect group_sizes(tab) == ["0", "0", "0"]
  click_at(tab, last)
  expect saved_game(tab).notebook.members(:a, streaks.size) == [streaks.size - 1]
  choose_group(tab, "C")
  click_at(tab, last)
  expect group_sizes(tab) == ["0", "0", "1"]
  click_at(tab, last)
  expect group_sizes(tab) == ["0", "0", "0"]
}

test "a group's tracks are put away while another group is worked on" {
  tab = open_game(game_after(roving_aims(8)))
  source = chart(tab).point(first_night().showers[0].source)
  click_at(tab, source)
  caught = camera.catches(first_night(), roving_aims(8))
  tracks =
    saved_game(tab).notebook.members(:a, caught.size).map(at => camera.measure(caught[at]).track)
  points = tracks.map(track => chart(tab).point(track.at(10.0)))
  settle()
  expect points.all(point => paint_near(tab, point).a > 120)
  choose_group(tab, "B")
  settle()
  expect points.count(point => paint_near(tab, point).a > 120) < points.size / 3
}

test "a drag or a canceled touch gathers nothing" {
  tab = open_game(game_after(roving_aims(8)))
  source = chart(tab).point(first_night().showers[0].source)
  point_at(tab, source + vec2(60.0, 0.0))
  tab.pointer_down()
  point_at(tab, source)
  tab.pointer_up()
  tab.finger_down(css("#sky"), source.x, source.y)
  tab.cancel_touch()
  expect group_sizes(tab) == ["0", "0", "0"]
  tab.finger_down(css("#sky"), source.x, source.y)
  tab.finger_up()
  expect group_sizes(tab)[0] != "0"
}

test "Undo and Redo take back a gathering and a clearing" {
  tab = open_game(game_after(roving_aims(8)))
  expect tab.is_disabled("Undo") and tab.is_disabled("Redo")
  click_at(tab, chart(tab).point(first_night().showers[1].source))
  gathered = group_sizes(tab)
  tab.click("Clear A")
  expect group_sizes(tab) == ["0", "0", "0"]
  tab.click("Undo")
  expect group_sizes(tab) == gathered
  tab.click("Undo")
  expect group_sizes(tab) == ["0", "0", "0"] and tab.is_disabled("Undo")
  tab.click("Redo")
  tab.reload()
  expect group_sizes(tab) == gathered
}

test "hovering lights up the tracks that a click would gather" {
  tab = open_game(game_after(roving_aims(8)))
  caught = camera.catches(first_night(), roving_aims(8))
  own = caught.filter(meteor => meteor.origin == :shower(1)).map(camera.measure)
  points = own.map(streak => chart(tab).point(streak.track.at(14.0)))
  expect points.count(point => paint_near(tab, point).a > 230) < points.size / 2
  point_at(tab, chart(tab).point(first_night().showers[1].source))
  settle()
  expect points.all(point => paint_near(tab, point).a > 230) and group_sizes(tab) == ["0", "0", "0"]
}

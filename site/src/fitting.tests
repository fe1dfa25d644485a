// What the page says of a group.
import test_tabs { BrowserTab, css }
import ./rules/fit
import ./helpers {
  chart, choose_group, click_at, develop_anyway, dome, first_night, game_after, gather_at,
  group_sizes, open_game, paint_near, rightly_sorted, save_elsewhere, score_of, settle, verdict,
}
import ./rules/camera
import ./rules/hours
import ./rules/night { Night }
import ./rules/sample_aims { roving_aims, still_aims }
import ./rules/sphere { Direction }

with test_tabs

// Reads back a line such as "5h 55m, +7.4°, give or take 1.2°".
fn fitted_source(tab: BrowserTab) -> Direction {
  line = tab.texts(css(".place")).join("")
  parts = line.replace("h", "").replace("m,", "").replace("°,", "").words().list()
  [hours, minutes, declination] =
    parts[..3].filter_map(part => part.to_float()) else panic("can't read {line}")
  sphere.place(hours + minutes / 60.0, declination)
}

test "a well sorted group has a firm fit at its source, its speed and its hourly counts" {
  tab = open_game(rightly_sorted(game_after(roving_aims(8))))
  caught = camera.catches(first_night(), roving_aims(8))
  for index, letter in ["A", "B", "C"] {
    shower = first_night().showers[index]
    choose_group(tab, letter)
    settle()
    expect verdict(tab) == "A firm fit"
    expect sphere.separation(fitted_source(tab), shower.source) < 2.0
    expect paint_near(tab, chart(tab).point(fitted_source(tab))).r == 255
    own = caught.filter(meteor => meteor.origin == :shower(index))
    expect tab.texts(css(".count"))
      == hours.all.map(hour => "{own.count(meteor => meteor.hour == hour)}")
    speed = tab.texts(css(".groups figcaption")).join("").words().list()[5].to_float()
    expect (speed else 0.0).is_near(shower.speed, 2.0)
  }
}

test "turning the sky doesn't move a fitted source among the stars" {
  tab = open_game(rightly_sorted(game_after(roving_aims(8))))
  source = fitted_source(tab)
  for (step, time) in [("0", 0.0), ("42", 3.5), ("90", 7.5)] {
    tab.type("Turn the sky", step)
    settle()
    expect fitted_source(tab) == source and paint_near(tab, dome(tab, time).point(source)).r == 255
  }
}

test "one hour's tracks from far off get the warning, and hours from other sides lift it" {
  aims = still_aims(1) + roving_aims(8)[1..]
  index =
    first_night().showers.find_where(shower => shower.busiest == 0) else panic("none is early")
  tab = open_game(rightly_sorted(game_after(aims[..1])))
  choose_group(tab, ["A", "B", "C"][index])
  expect verdict(tab) == "Nearly parallel tracks: the source is uncertain"
  save_elsewhere(tab, rightly_sorted(game_after(aims)))
  settle()
  expect verdict(tab) == "A firm fit"
}

test "a stray spoils a fit until it's dropped" {
  tab = open_game(rightly_sorted(game_after(roving_aims(8))))
  sizes = group_sizes(tab)
  source = first_night().showers[0].source
  strays = camera.catches(first_night(), roving_aims(8)).filter(meteor => meteor.origin == :stray)
  wide = strays.map(camera.measure).first_where(streak => 8.0 < streak.track.miss(source) < 20.0)
  tab.click("Pick")
  click_at(tab, chart(tab).point((wide else panic("no stray is wide")).track.origin))
  expect verdict(tab) == "These tracks don't all meet"
  tab.click("Drop 1 misfit")
  expect verdict(tab) == "A firm fit" and group_sizes(tab) == sizes
}

test "an uncertain source is told and drawn with the whole length of its doubt" {
  aims = still_aims(1)
  tab = open_game(rightly_sorted(game_after(aims)))
  choose_group(tab, "C")
  settle()
  own = camera.catches(first_night(), aims).filter(meteor => meteor.origin == :shower(2))
  doubt = fit.fit(own.map(meteor => camera.measure(meteor).track)).estimate?.doubt
    else panic("there's no fit")
  expect doubt.long_radius > 6.0
  expect tab.texts(css(".place"))[0].ends_with("give or take {doubt.long_radius.to_fixed(1)}°")

  // The tracks are green, so only the ellipse's dashes are this red.
  edge = List.filled_by(24, i => paint_near(tab, dome(tab, 1.0).point(doubt.edge(F64(i) * 15.0))))
  expect edge.count(color => color.r > 200 and color.a > 150) >= 10
}

test "each hour's bar is as tall as its count" {
  tab = open_game(rightly_sorted(game_after(roving_aims(8))))
  counts = tab.texts(css(".count")).filter_map(count => count.to_float())
  heights = tab.bounding_boxes(css(".bar")).map(bar => bar.height - 1.0)
  for hour in 0..8 {
    expect (heights[hour] / heights[4]).is_near(counts[hour] / counts[4], 0.02)
  }
}

test "a firm fit can be where there's no shower" {
  tab = open_game(game_after(still_aims(8), number: 15))
  gather_at(tab, chart(tab, month: Night(15, :quiet).month).point(sphere.place(3.1, 33.0)), 28, 38)
  expect group_sizes(tab) == ["5", "0", "0"] and verdict(tab) == "A firm fit"
  expect tab.texts(css(".place")) == ["3h 17m, +34.0°, give or take 3.7°"]
  tab.click("Mark at the fit")
  develop_anyway(tab)
  expect tab.texts(css(".what")).map(line => line.starts_with("Not found")) == [true, true, true]
  expect score_of(tab) == ["0"]
}

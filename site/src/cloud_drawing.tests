// Where the clouds are drawn. Each test compares a cloudy sky with the same one, clear.
import test_tabs { BrowserTab, TestColor, css, wait }
import ./helpers {
  chart, cloudy_game, dome, expose, first_night, game_after, has_ring, open_game, paint_near,
  readout, save_elsewhere, settle,
}
import ./rules/camera
import ./rules/game { Game }
import ./rules/horizon { Bearing }
import ./rules/sample_aims { starting_aim, still_aims }
import ./rules/sphere { Direction, GreatCircle, separation }
import ./rules/weather { Clouds }
import ./sky/atlas
import ./sky/lens { Lens, Point }

with test_tabs

// In one column, the sky is the same size in either weather.
fn open_narrow(game: Game) -> BrowserTab {
  tab = open_game(game)
  tab.resize(700, 1000)
  settle()
  tab
}

fn colors_at(tab: BrowserTab, points: [Point]) -> List<TestColor> {
  settle()
  points.map(point => tab.color_at(css("#backdrop"), point.x, point.y))
}

// How the backdrop looks at some points in the cloudy game that's open, and then in a clear one.
// `look` sets up the view in each.
fn in_both_weathers(
  tab: BrowserTab,
  clear: Game,
  points: [Point],
  look: fn(),
) -> List<(TestColor, TestColor)> {
  look()
  cloudy = colors_at(tab, points)
  save_elsewhere(tab, clear)
  tab.reload()
  look()
  plain = colors_at(tab, points)
  List.filled_by(points.size, at => (cloudy[at], plain[at]))
}

// Places all over the sky.
fn probes(lens: Lens) -> List<Direction> {
  List.filled_by(120, i => {
    lens.horizon.direction(Bearing {
      azimuth: 137.5 * F64(i),
      altitude: 10.0 + 80.0 * (F64(i) / 120.0).powi(2),
    })
  })
}

// How far a place is outside the nearest of the first night's clouds. It's negative inside one.
fn from_edge(place: Direction, lens: Lens, time: F64) -> F64 {
  distances = Clouds(3).over(lens.horizon, time).map(cloud => separation(cloud.origin, place))
  (distances.min() else panic("there are six clouds")) - 40.0
}

test "the clouds are drawn for the time that the sky is turned to, near their true edges" {
  set_time_limit(2m)
  step = each(0, 30, 90)
  (tab, time) = (open_narrow(cloudy_game(1)), F64(step) / 12.0)
  lens = dome(tab, time)
  places = probes(lens)
  looks = in_both_weathers(
    tab,
    game_after(still_aims(1)),
    places.map(place => lens.point(place)),
    () => tab.type("Turn the sky", "{step}"),
  )
  for at, (cloudy, clear) in looks {
    distance = from_edge(places[at], lens, time)
    if distance < -1.0 { expect (distance, cloudy != clear) == (distance, true) }
    if distance > 3.5 { expect (distance, cloudy) == (distance, clear) }
  }

  expect 15 < looks.count(((cloudy, clear)) => cloudy == clear) < 60
}

test "a cloud dims the stars, but not the ring or a streak" {
  tab = open_narrow(cloudy_game(2))
  lens = dome(tab, 2.0)
  streaks = camera.catches(first_night(), still_aims(2), clouds: Clouds(3)).map(camera.measure)
  behind =
    streaks.map(it => it.track.at(-it.length / 4.0)).filter(it => from_edge(it, lens, 2.0) < 0.0)
  expect not behind.is_empty() and behind.all(place => paint_near(tab, lens.point(place)).a > 200)
  expect has_ring(tab, lens, starting_aim.center(:december, 2.0))

  stars = atlas.constellations.flat_map(figure => figure.stars).filter(star => {
    lens.horizon.altitude(star.place) > 10.0 and from_edge(star.place, lens, 2.0) < -3.0
  })

  brightest = stars.min_by(star => star.magnitude) else panic("some stars are behind cloud")
  [(cloudy, clear)] = in_both_weathers(
    tab,
    game_after(still_aims(2)),
    [lens.point(brightest.place)],
    () => {},
  ) else panic("there's one point")
  expect clear.r > 220 and cloudy.r < 130
}

// The percent of the circle 40 degrees round a bearing that's dashed, above the trees.
fn dashes_round(tab: BrowserTab, time: F64, azimuth: F64, altitude: F64) -> Size {
  lens = dome(tab, time)
  middle = lens.horizon.direction(Bearing { azimuth, altitude })
  edge = List.filled_by(60, i => GreatCircle.leaving(middle, 137.5 * F64(i)).at(40.0))
  points = edge.filter(place => lens.horizon.altitude(place) > 8.0).map(place => lens.point(place))
  100 * colors_at(tab, points).count(color => color.r > 100) / points.size
}

test "while aiming, an outline shows where the clouds will be when the hour ends" {
  set_time_limit(2m)
  tab = open_narrow(cloudy_game(0))
  for (azimuth, altitude) in [(99.1, 41.6), (261.6, 54.5), (351.4, 8.6)] {
    expect dashes_round(tab, 0.0, azimuth, altitude) > 30
  }

  expect dashes_round(tab, 0.0, 231.0, 60.0) < 10
  tab.type("Turn the sky", "1")
  expect dashes_round(tab, 1.0 / 12.0, 261.6, 54.5) < 10
}

test "the clouds drift while an hour is exposed, with no outline" {
  set_time_limit(2m)
  tab = open_narrow(cloudy_game(0))
  tab.set_reduced_motion(false)
  lens = dome(tab, 0.0)

  // A cloud comes over this bearing between 22:00 and 22:45.
  ahead = lens.horizon.direction(Bearing { azimuth: 288.0, altitude: 30.0 })
  expect from_edge(ahead, lens, 0.0) > 3.0 and from_edge(ahead, lens, 0.75) < -3.0
  before = colors_at(tab, [lens.point(ahead)])[0]
  expose(tab, 0)
  wait(3200ms)
  during = colors_at(tab, [lens.point(ahead)])[0]
  expect "22:45" < readout(tab)[0] < "23:00" and during.r > before.r + 15
  expect dashes_round(tab, 0.0, 261.6, 54.5) < 10 and dashes_round(tab, 0.0, 278.0, 42.0) < 10
}

test "there's no cloud on the chart, or once the night is developed, but there is at dawn" {
  set_time_limit(2m)
  (exposed, is_developed, presses, has_cloud) = each(
    (3, false, 1, false),
    (8, false, 0, false),
    (8, false, 1, true),
    (8, true, 0, false),
    (8, true, 1, false),
  )
  var cloudy = cloudy_game(exposed), clear = game_after(still_aims(exposed))
  if is_developed {
    cloudy.develop()
    clear.develop()
  }

  tab = open_narrow(cloudy)
  lens = chart(tab)
  points = probes(lens).chunks(4).map(places => lens.point(places[0]))
  looks = in_both_weathers(tab, clear, points, () => {
    for _ in 0..presses { tab.click("Whole night") }
  })

  expect looks.any(((a, b)) => a != b) == has_cloud
}

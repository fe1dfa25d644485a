// Turning the sky, the chart of the whole night, and zooming.
import test_tabs { BrowserTab, css, wait }
import vectors { vec2 }
import ./helpers {
  chart, click_at, dome, expose, first_night, game_after, has_ring, open_game, open_page,
  paint_near, readout, settle,
}
import ./rules/camera { Aim }
import ./rules/sample_aims { roving_aims }
import ./rules/sphere
import ./sky/lens { Lens }

with test_tabs

const overhead = Aim { azimuth: 0.0, altitude: 90.0 }

fn after_an_hour_overhead(is_still: Bool = true) -> BrowserTab {
  tab = open_page(is_still: is_still)
  click_at(tab, dome(tab, 0.0).center)
  expose(tab, 0)
  if not is_still { tab.click("Skip ahead") }
  tab
}

// Whether Capella and the first hour's streaks are all drawn where this lens puts them.
fn is_seen_through(tab: BrowserTab, lens: Lens) -> Bool {
  settle()
  capella = lens.point(sphere.place(5.28, 46.0))
  streaks = camera.catches(first_night(), [overhead]).map(camera.measure)
  tab.color_at(css("#backdrop"), capella.x, capella.y).r > 220
    and streaks.all(
      streak => paint_near(tab, lens.point(streak.track.at(-streak.length / 4.0))).a > 200
    )
}

test "the streaks turn with the stars" {
  tab = after_an_hour_overhead()
  expect is_seen_through(tab, dome(tab, 1.0))
  tab.type("Turn the sky", "66")
  expect readout(tab) == ["03:30", "Looking ahead"]
  expect is_seen_through(tab, dome(tab, 5.5)) and not is_seen_through(tab, dome(tab, 1.0))
  tab.type("Turn the sky", "3")
  expect readout(tab) == ["22:15", "Looking back"]
  expose(tab, 1)
  expect readout(tab) == ["00:00", "Camera: overhead"]
}

test "the view glides to the chart of the whole night, and back" {
  tab = after_an_hour_overhead(is_still: false)
  tab.click("Whole night")
  wait(2s)
  expect readout(tab)[0] == "All night" and is_seen_through(tab, chart(tab))
  tab.click("Whole night")
  wait(2s)
  expect readout(tab)[0] == "23:00" and is_seen_through(tab, dome(tab, 1.0))
}

test "zooming in enlarges the stars and the streaks together, and the camera still aims true" {
  tab = after_an_hour_overhead()
  whole = dome(tab, 1.0)
  tab.click("Zoom in")
  expect is_seen_through(tab, Lens { ..whole, radius: 2.0 * whole.radius })
  click_at(tab, whole.center - vec2(2.0 * 0.4142 * whole.radius, 0.0))
  expect readout(tab)[1] == "Camera: east, 45° up"
}

test "the ring shows the camera's field, and where it pointed in an hour that's over" {
  aims = roving_aims(3)
  tab = open_game(game_after(aims))
  expect has_ring(tab, dome(tab, 3.0), aims[2].center(:december, 3.0))
  tab.type("Turn the sky", "18")
  expect has_ring(tab, dome(tab, 1.5), aims[1].center(:december, 1.5))
  expect not has_ring(tab, dome(tab, 1.5), aims[2].center(:december, 1.5))
}

test "the sky can be turned to five past two" {
  tab = open_page()
  tab.type("Turn the sky", "49")
  expect readout(tab)[0] == "02:05"
}

test "two fingers zoom the sky, and leave the camera where it is" {
  tab = open_page()
  tab.finger_down(css("#sky"), 400.0, 300.0)
  tab.finger_down(css("#sky"), 460.0, 300.0, finger: 2)
  tab.finger_move(css("#sky"), 560.0, 300.0, finger: 2)
  tab.finger_up(finger: 2)
  tab.finger_move(css("#sky"), 380.0, 320.0)
  tab.finger_up()
  expect tab.is_enabled("Zoom out") and readout(tab)[1] == "Camera: south-east, 55° up"
}

// Aiming the camera and exposing the hours.
import test_tabs { css, wait }
import vectors { vec2 }
import ./helpers {
  click_at, dome, drag, expose, first_night, open_page, paint_near, point_at, readout, settle,
}
import ./rules/camera
import ./rules/sample_aims { starting_aim, still_aims }

with test_tabs

test "a click or a drag aims the camera, though never into the trees" {
  tab = open_page()
  lens = dome(tab, 0.0)
  expect readout(tab) == ["22:00", "Camera: south-east, 55° up"]
  click_at(tab, lens.center + vec2(0.4142 * lens.radius, 0.0))
  expect readout(tab) == ["22:00", "Camera: west, 45° up"]

  tab.pointer_down()
  point_at(tab, lens.center + vec2(0.0, -lens.radius))
  expect readout(tab) == ["22:00", "Camera: north, 30° up"]
  tab.pointer_up()
  point_at(tab, lens.center)
  expect readout(tab) == ["22:00", "Camera: north, 30° up"]
}

test "an hour's tally counts what fell in the frame, out of all that fell" {
  tab = open_page()
  click_at(tab, dome(tab, 0.0).center)
  expose(tab, 0)
  expose(tab, 1)
  night = first_night()
  expected = [0, 1].map(hour => {
    fallen = night.meteors.filter(meteor => meteor.hour == hour)
    high = fallen.count(
      meteor => night.month.horizon(meteor.time).altitude(meteor.path.middle()) >= 70.0
    )
    "{high} of {fallen.size}"
  })

  expect tab.texts(css(".tally")) == expected + List.filled(6, "·")
  expect readout(tab) == ["00:00", "Camera: overhead"]
}

test "an hour plays out with the camera locked, and can be skipped" {
  tab = open_page(is_still: false)
  expose(tab, 0)
  wait(2s)
  click_at(tab, dome(tab, 0.0).center)
  expect "22:20" < readout(tab)[0] < "22:35" and readout(tab)[1] == "Camera: south-east, 55° up"
  wait(4s)
  expect readout(tab)[0] == "23:00"
  expose(tab, 1)
  tab.click("Skip ahead")
  wait(5s)
  expect readout(tab)[0] == "00:00" and tab.is_visible("Expose 00:00–01:00")
}

test "a reload in the middle of an hour doesn't give it back" {
  tab = open_page(is_still: false)
  click_at(tab, dome(tab, 0.0).center)
  expose(tab, 0)
  wait(1s)
  tab.reload()
  expect readout(tab) == ["23:00", "Camera: overhead"]
}

test "each streak is drawn among the stars, with a track that goes backward along a great circle" {
  tab = open_page()
  expose(tab, 0)
  expose(tab, 1)
  settle()
  lens = dome(tab, 2.0)
  streaks = camera.catches(first_night(), still_aims(2)).map(camera.measure)
  expect streaks.size >= 3
  for streak in streaks {
    expect paint_near(tab, lens.point(streak.track.at(-streak.length / 4.0))).a > 200
    expect paint_near(tab, lens.point(streak.track.at(45.0))).a > 25
  }

  expect streaks.count(streak => paint_near(tab, lens.point(streak.track.at(-45.0))).a > 25) <= 1
}

test "the ring can be dragged while another tool is in hand, but a drag elsewhere leaves it" {
  tab = open_page()
  lens = dome(tab, 0.0)
  tab.click("Gather")
  drag(tab, lens.center + vec2(100.0, -100.0), lens.center)
  expect readout(tab)[1] == "Camera: south-east, 55° up"
  drag(tab, lens.point(starting_aim.center(:december, 0.0)), lens.center)
  expect readout(tab)[1] == "Camera: overhead"
}

test "a double click or a held key spends only one hour" {
  tab = open_page()
  tab.double_click("Expose 22:00–23:00")
  expect readout(tab)[0] == "23:00"
  tab.key_down("e")
  tab.key_repeat("e")
  tab.key_up("e")
  expect readout(tab)[0] == "00:00"
}

test "a press that just misses Skip ahead doesn't spend another hour" {
  tab = open_page(is_still: false)
  expose(tab, 0)
  while tab.is_visible("Skip ahead") { wait(100ms) }
  expose(tab, 1)
  expect tab.is_visible("Expose 23:00–00:00")
  wait(500ms)
  expose(tab, 1)
  expect tab.is_visible("Skip ahead")
}

test "the night goes on when the browser won't save it" {
  tab = open_page()
  tab.set_storage_full(true)
  expose(tab, 0)
  expose(tab, 1)
  expect readout(tab)[0] == "00:00"
}

test "a streak shows only once its meteor has fallen" {
  tab = open_page(is_still: false)
  times = camera.catches(first_night(), still_aims(1)).map(meteor => meteor.time)
  expose(tab, 0)
  wait(2s)
  expect times.count(time => time < 0.4)
    <= tab.count(css(".speeds circle"))
    <= times.count(time => time < 0.55)
    < times.size
}

test "slow tracks are red, and fast ones blue" {
  tab = open_page()
  expose(tab, 0)
  settle()
  streaks = camera.catches(first_night(), still_aims(1))
    .map(camera.measure)
    .sorted_by(streak => streak.speed)
  [slow, .., fast] = streaks.map(
    streak => paint_near(tab, dome(tab, 1.0).point(streak.track.at(50.0)))
  ) else panic("there are several streaks")
  expect slow.r > max(slow.g, slow.b) and fast.b > max(fast.r, fast.g)
}

// The clear shares, while aiming and once an hour is exposed.
import test_tabs { BrowserTab, css, wait }
import ./helpers {
  click_at, cloudy_game, dome, expose, game_after, open_game, point_at, readout, settle,
}
import ./rules/camera { Aim }
import ./rules/sample_aims { gap_aims }
import ./sky/lens { Point }

with test_tabs

fn forecast(tab: BrowserTab) -> List<Text> { tab.texts(css(".forecast")) }

fn shares_in(tab: BrowserTab, part: Str) -> List<Text> {
  tab.texts(css("{part} .share")).filter(text => not text.is_empty())
}

fn point_for(tab: BrowserTab, aim: Aim, hour: Int) -> Point {
  dome(tab, F64(hour)).point(aim.center(:december, F64(hour)))
}

const in_cloud = Aim { azimuth: 231.0, altitude: 60.0 }

test "the readout's forecast follows the mouse, under any sky" {
  tab = open_game(game_after([], difficulty: each(:quiet, :storm), weather: :cloudy))
  expect readout(tab) == ["22:00", "Camera: south-east, 55° up", "29% clear"]
  point_at(tab, point_for(tab, in_cloud, 0))
  tab.pointer_down()
  point_at(tab, point_for(tab, gap_aims[0], 0))
  expect forecast(tab) == ["70% clear"]
  point_at(tab, point_for(tab, in_cloud, 0))
  tab.pointer_up()
  expect forecast(tab) == ["0% clear"]
  expose(tab, 0)
  expect shares_in(tab, ".timeline") == ["0% clear"]
}

test "the forecast follows a finger and the keys" {
  tab = open_game(cloudy_game(0))
  (from, to) = (point_for(tab, gap_aims[0], 0), point_for(tab, in_cloud, 0))
  tab.finger_down(css("#sky"), from.x, from.y)
  tab.finger_move(css("#sky"), to.x, to.y)
  expect forecast(tab) == ["0% clear"]
  tab.finger_move(css("#sky"), from.x, from.y)
  tab.finger_up()
  expect forecast(tab) == ["70% clear"]

  // The cloud's middle is about 124 pixels to the right of the gap, and 129 below it.
  tab.focus(css("#sky"))
  for _ in 0..10 {
    tab.press("right")
    tab.press("down")
  }

  expect forecast(tab) == ["0% clear"]
}

test "each exposed hour keeps the share that was forecast for it, also after a reload" {
  set_time_limit(2m)
  tab = open_game(cloudy_game(0))
  var told = List<Text>()
  for hour, aim in gap_aims {
    click_at(tab, point_for(tab, aim, hour))
    expect shares_in(tab, ".timeline") == told
    told.extend(forecast(tab))
    expose(tab, hour)
    settle()
  }

  expect told == [70, 70, 70, 69, 66, 70, 70, 70].map(share => "{share}% clear")
  expect shares_in(tab, ".timeline") == told
  tab.reload()
  expect shares_in(tab, ".timeline") == told
  expect tab.texts(css(".tally b")) == ["8", "6", "5", "7", "9", "5", "3", "2"]
}

test "there's a forecast only while the camera is being aimed" {
  tab = open_game(cloudy_game(6))
  tab.set_reduced_motion(false)
  expose(tab, 6)
  wait(1s)
  expect forecast(tab) == [] and shares_in(tab, ".timeline").size == 7
  tab.click("Skip ahead")
  tab.set_reduced_motion(true)
  tab.click("Gather")
  expect forecast(tab) == ["36% clear"]
  tab.type("Turn the sky", "30")
  expect forecast(tab) == []
  expose(tab, 7)
  tab.click("Whole night")
  expect readout(tab) == ["06:00", "Dawn"]
}

test "a group's bars have each exposed hour's share, on a phone too" {
  (width, exposed) = each((1280, 3), (320, 3), (1280, 8), (320, 8))
  var game = cloudy_game(exposed), book = copy game.notebook
  book.put([0], :a)
  game.write(book)
  tab = open_game(game)
  tab.resize(width, 740)
  settle()
  expected = [29, 36, 21, 14, 11, 16, 29, 36][..exposed].list()
  expect shares_in(tab, ".bars") == expected.map(share => "{share}%")
  expect shares_in(tab, ".timeline") == expected.map(share => "{share}% clear")
  expect not tab.overflows_horizontally(css("html"))
  expect not tab.overflows_horizontally(css(".bars"))
    and not tab.overflows_horizontally(css(".hours ol"))
  if exposed == 8 {
    expect tab.attribute("Busiest at 01:00", "aria-description") == "0 caught, 14% clear"
  }
}

test "the sky stays put when the first share appears" {
  tab = open_game(cloudy_game(0))
  tab.resize(each(1280, 950), 800)
  settle()
  before = dome(tab, 0.0)
  expose(tab, 0)
  settle()
  expect dome(tab, 0.0) == before
}

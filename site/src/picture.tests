// The developed picture: how it opens and builds up, what it shows, and saving it.
import test_tabs { BrowserTab, css, wait }
import vectors { vec2 }
import ./helpers {
  answered_game, chart, cloudy_game, develop_anyway, first_night, game_after, head_of, open_game,
  paint_near, save_elsewhere, score_of, settle,
}
import ./rules/hours
import ./rules/night { Meteor, Difficulty, Night }
import ./rules/sample_aims { still_aims }
import ./rules/weather { Clouds, is_hidden }

with test_tabs

// Whether the meteors that are farthest to each side are painted, with their middles on the canvas.
fn shows_every_meteor(tab: BrowserTab, night: Night) -> Bool {
  settle()
  (box, lens) = (tab.bounding_box(css("#sky")), chart(tab, month: night.month))
  middles = night.meteors.map(meteor => lens.point(meteor.path.middle()))
  [middles.sorted_by(point => point.x), middles.sorted_by(point => point.y)].all(sorted => {
    [sorted[0], sorted[sorted.size - 1]].all(point => {
      0.0 < point.x < box.width and 0.0 < point.y < box.height and paint_near(tab, point).a > 20
    })
  })
}

test "a phone opens the picture with every meteor in view, also after a reload" {
  (number, difficulty) = each((3, Difficulty.quiet), (40, Difficulty.storm))
  tab = open_game(game_after(still_aims(8), number: number, difficulty: difficulty))
  tab.resize(390, 800)
  settle()
  develop_anyway(tab)
  expect shows_every_meteor(tab, Night(number, difficulty))
  tab.reload()
  expect shows_every_meteor(tab, Night(number, difficulty))
}

test "on any screen, the picture opens whole, however the sky was being looked at" {
  set_time_limit(2m)
  (width, height) = each((320, 568), (559, 900), (560, 900), (800, 390), (1920, 1080))
  var game = game_after(still_aims(8))
  tab = open_game(game)
  tab.resize(width, height)
  tab.type("Turn the sky", "30")
  tab.click("Zoom in")
  develop_anyway(tab)
  expect shows_every_meteor(tab, first_night())
  tab.reload()
  expect shows_every_meteor(tab, first_night())

  // The screen is turned on its side.
  tab.resize(height, width)
  expect shows_every_meteor(tab, first_night())

  // Another tab goes back to dawn, and then develops the night.
  save_elsewhere(tab, game)
  settle()
  tab.click("Zoom in")
  game.develop()
  save_elsewhere(tab, game)
  expect shows_every_meteor(tab, first_night())
}

test "the picture of a cloudy night has its hidden meteors too" {
  tab = open_game(cloudy_game(8))
  develop_anyway(tab)
  settle()
  lens = chart(tab)
  hidden = first_night().meteors.filter(meteor => is_hidden(meteor, Clouds(3), :december))
  expect hidden.size > 400 and shows_every_meteor(tab, first_night())
  for meteor in hidden.chunks(20).map(chunk => chunk[0]) {
    expect paint_near(tab, head_of(meteor, lens)).a > 20
  }
}

// How many of five bright meteors that pass a test show plainly in the picture. Each is probed near
// its head, so it's left out if a label or another meteor could be there.
fn showing(tab: BrowserTab, is_wanted: fn(Meteor) -> Bool) -> Size {
  (lens, night) = (chart(tab), first_night())
  bright = night.meteors.filter(meteor => meteor.brightness > 0.25 and is_wanted(meteor))
  probes = bright.map(meteor => head_of(meteor, lens))
  clear = probes.filter(probe => {
    night.showers.all(shower => (lens.point(shower.source) - probe).length() > 80.0)
      and night.meteors.count(meteor => lens.pixels_from(meteor.path, probe) < 4.0) == 1
  })

  clear[..5].count(probe => paint_near(tab, probe).a > 90)
}

test "the picture builds up to hold the whole night, and one shower can be picked out" {
  set_time_limit(2m)
  tab = open_game(answered_game(0.0))
  tab.set_reduced_motion(false)
  tab.click("Develop the night")
  wait(2s)
  expect showing(tab, meteor => meteor.time < 2.0) == 5
  expect showing(tab, meteor => meteor.time > 5.0) == 0
  wait(4s)
  expect showing(tab, meteor => meteor.time > 5.0) == 5 and score_of(tab) == ["100"]
  tab.click("Camelopardalids")
  settle()
  expect showing(tab, meteor => meteor.origin == :shower(0)) == 5
  expect showing(tab, meteor => meteor.origin == :shower(1)) == 0
}

test "the picture is saved as a large PNG" {
  set_time_limit(2m)
  tab = open_game(answered_game(0.0))
  tab.click("Develop the night")
  tab.click("Save the picture")

  // The browser encodes it in real time, which a wait skips and a screenshot doesn't.
  for _ in 0..200 {
    if not tab.downloads().is_empty() { break }
    tab.screenshot("saving")
    settle()
  }

  [file] = tab.downloads() else panic("there should be one download")
  expect file.name == "meteors-night-3.png" and file.body[1..].starts_with("PNG")
  expect (file.body.be32(16), file.body.be32(20)) == (2400, 1720) and file.body.size > 500_000
}

test "each true source is ringed in the picture, and its card counts its meteors hour by hour" {
  tab = open_game(answered_game(10.0))
  tab.click("Develop the night")
  tab.click("Strays")
  settle()
  for index, shower in first_night().showers {
    center = chart(tab).point(shower.source)
    expect [vec2(7.0, 0.0), vec2(-7.0, 0.0), vec2(0.0, 7.0)].all(
      step => paint_near(tab, center + step).a > 230
    )
    own = first_night().meteors.filter(meteor => meteor.origin == :shower(index))
    counts = hours.all.map(hour => "{own.count(meteor => meteor.time.floor() == F64(hour))}")
    spark = css("article:nth-of-type({index + 1}) .spark")
    expect tab.attribute(spark, "aria-label") == "Meteors each hour: {counts.join(", ")}"
  }
}

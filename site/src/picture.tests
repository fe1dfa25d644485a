// The developed picture opens with every meteor in view.
import test_tabs { BrowserTab, css }
import ./helpers {
  chart, cloudy_game, develop_anyway, first_night, game_after, head_of, open_game, paint_near,
  save_elsewhere, settle,
}
import ./rules/night { Difficulty, Night }
import ./rules/sample_aims { still_aims }
import ./rules/weather { Clouds, is_hidden }

with test_tabs

// Whether the meteors that are farthest to each side are painted, with their middles on the canvas.
fn shows_every_meteor(tab: BrowserTab, sky: Night) -> Bool {
  settle()
  (box, lens) = (tab.bounding_box(css("#sky")), chart(tab, month: sky.month))
  middles = sky.meteors.map(meteor => lens.point(meteor.path.middle()))
  [middles.sorted_by(point => point.x), middles.sorted_by(point => point.y)].all(sorted => {
    [sorted[0], sorted[sorted.size - 1]].all(point => {
      0.0 < point.x < box.width and 0.0 < point.y < box.height and paint_near(tab, point).a > 20
    })
  })
}

test "a phone opens the picture with every meteor in view, also after a reload" {
  (number, difficulty) = each((3, Difficulty.quiet), (40, Difficulty.storm))
  tab = open_game(game_after(still_aims(8), number: number, difficulty: difficulty))
  tab.resize(390, 800)
  settle()
  develop_anyway(tab)
  expect shows_every_meteor(tab, Night(number, difficulty))
  tab.reload()
  expect shows_every_meteor(tab, Night(number, difficulty))
}

test "on any screen, the picture opens whole, however the sky was being looked at" {
  set_time_limit(2m)
  (width, height) = each((320, 568), (559, 900), (560, 900), (800, 390), (1920, 1080))
  var game = game_after(still_aims(8))
  tab = open_game(game)
  tab.resize(width, height)
  tab.type("Turn the sky", "30")
  tab.click("Zoom in")
  develop_anyway(tab)
  expect shows_every_meteor(tab, first_night())
  tab.reload()
  expect shows_every_meteor(tab, first_night())

  // The screen is turned on its side.
  tab.resize(height, width)
  expect shows_every_meteor(tab, first_night())

  // Another tab goes back to dawn, and then develops the night.
  save_elsewhere(tab, game)
  settle()
  tab.click("Zoom in")
  game.develop()
  save_elsewhere(tab, game)
  expect shows_every_meteor(tab, first_night())
}

test "the picture of a cloudy night has its hidden meteors too" {
  tab = open_game(cloudy_game(8))
  develop_anyway(tab)
  settle()
  lens = chart(tab)
  hidden = first_night().meteors.filter(meteor => is_hidden(meteor, Clouds(3), :december))
  expect hidden.size > 400 and shows_every_meteor(tab, first_night())
  for meteor in hidden.chunks(20).map(chunk => chunk[0]) {
    expect paint_near(tab, head_of(meteor, lens)).a > 20
  }
}

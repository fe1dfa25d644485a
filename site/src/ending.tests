// Developing the night: the score, the report and the picture.
import test_tabs { BrowserTab, css, wait }
import vectors { vec2 }
import ./helpers {
  answered_game, chart, click_at, develop_anyway, dome, expose, first_night, game_after, head_of,
  offers, open_game, open_page, paint_near, score_of, settle, verdict,
}
import ./rules/camera
import ./rules/hours
import ./rules/night { Meteor, Origin }
import ./rules/sample_aims { roving_aims }

with test_tabs

fn caught_of(origin: Origin) -> Size {
  camera.catches(first_night(), roving_aims(8)).count(meteor => meteor.origin == origin)
}

test "a whole night can be played by hand, and scores well" {
  set_time_limit(2m)
  tab = open_page()
  for hour, aim in roving_aims(8) {
    lens = dome(tab, F64(hour))
    click_at(tab, lens.point(aim.center(:december, F64(hour))))
    expose(tab, hour)
    settle()
  }

  var dropped = List<Text>()
  for shower in first_night().showers {
    click_at(tab, chart(tab).point(shower.source))
    for offer in offers(tab) {
      tab.click(offer)
      dropped.push(offer)
    }

    expect verdict(tab) == "A firm fit" and offers(tab).is_empty()
    tab.click("Mark at the fit")
    counts = tab.texts(css(".count")).filter_map(count => count.to_int())
    tab.click("Busiest at {hours.clock(F64(counts.find(counts.max() else 0) else 0))}")
  }

  expect dropped == ["Drop 3 misfits"]
  tab.click("Develop the night")
  expect score_of(tab) == ["99"]
}

test "the report gives each shower's truth, and the points for each part of the answer" {
  var game = answered_game(3.5), book = copy game.notebook
  caught = camera.catches(first_night(), game.aims)
  stray = caught.find_where(meteor => meteor.origin == :stray) else panic("no stray was caught")
  book.put([stray], :a)
  book.mark_busiest(:a, 5)
  book.clear(:c)
  game.write(book)
  tab = open_game(game)
  develop_anyway(tab)
  expect first_night().showers.map(shower => shower.busiest) == [4, 3, 0]
  expect tab.texts(css("h3")) == ["Camelopardalids", "Cepheids", "Ursae Majorids", "Strays"]
  expect tab.texts(css(".what")) == [
    "Your mark A was 3.5° away",
    "You said 03:00–04:00",
    "You grouped 16 of its 16, and 1 other",
    "Your mark B was 3.5° away",
    "You said 01:00–02:00",
    "You grouped {caught_of(:shower(1))} of its {caught_of(:shower(1))}",
    "Not found. You caught {caught_of(:shower(2))} of its meteors",
  ]
  expect tab.texts(css(".points"))
    == ["40/50", "10/25", "23/25", "40/50", "25/25", "25/25", "0/100"]
  expect score_of(tab) == ["54"]
  expect tab.texts(css(".facts"))[0] == "55 km/s · busiest 02:00–03:00"
  expect tab.is_visible("You caught {caught_of(:stray)}, and left {caught_of(:stray) - 1} loose")
  expect tab.is_visible("{first_night().meteors.size} meteors fell, and you caught {caught.size}.")
}

test "developing with answers missing asks first, and afterward nothing can be changed" {
  tab = open_game(game_after(roving_aims(8)))
  tab.click("Develop the night")
  expect tab.has_text(css("dialog"), "missing from A, B, C.")
  tab.click("Keep working")
  expect score_of(tab) == [] and tab.is_visible("Gather")
  develop_anyway(tab)
  saved = tab.stored(:local, "game")
  click_at(tab, chart(tab).point(first_night().showers[0].source))
  tab.reload()
  expect score_of(tab) == ["0"] and not tab.is_visible("Gather")
  expect tab.stored(:local, "game") == saved
}

// How many of five bright meteors that pass a test show plainly in the picture. Each is probed near
// its head, so it's left out if a label or another meteor could be there.
fn showing(tab: BrowserTab, is_wanted: fn(Meteor) -> Bool) -> Size {
  (lens, sky) = (chart(tab), first_night())
  bright = sky.meteors.filter(meteor => meteor.brightness > 0.25 and is_wanted(meteor))
  probes = bright.map(meteor => head_of(meteor, lens))
  clear = probes.filter(probe => {
    sky.showers.all(shower => (lens.point(shower.source) - probe).length() > 80.0)
      and sky.meteors.count(meteor => lens.pixels_from(meteor.path, probe) < 4.0) == 1
  })

  clear[..5].count(probe => paint_near(tab, probe).a > 90)
}

test "the picture builds up to hold the whole night, and one shower can be picked out" {
  set_time_limit(2m)
  tab = open_game(answered_game(0.0))
  tab.set_reduced_motion(false)
  tab.click("Develop the night")
  wait(2s)
  expect showing(tab, meteor => meteor.time < 2.0) == 5
  expect showing(tab, meteor => meteor.time > 5.0) == 0
  wait(4s)
  expect showing(tab, meteor => meteor.time > 5.0) == 5 and score_of(tab) == ["100"]
  tab.click("Camelopardalids")
  settle()
  expect showing(tab, meteor => meteor.origin == :shower(0)) == 5
  expect showing(tab, meteor => meteor.origin == :shower(1)) == 0
}

test "the picture is saved as a large PNG" {
  set_time_limit(2m)
  tab = open_game(answered_game(0.0))
  tab.click("Develop the night")
  tab.click("Save the picture")

  // The browser encodes it in real time, which a wait skips and a screenshot doesn't.
  for _ in 0..200 {
    if not tab.downloads().is_empty() { break }
    tab.screenshot("saving")
    settle()
  }

  [file] = tab.downloads() else panic("there should be one download")
  expect file.name == "meteors-night-3.png" and file.body[1..].starts_with("PNG")
  expect (file.body.be32(16), file.body.be32(20)) == (2400, 1720) and file.body.size > 500_000
}

test "each true source is ringed in the picture, and its card counts its meteors hour by hour" {
  tab = open_game(answered_game(10.0))
  tab.click("Develop the night")
  tab.click("Strays")
  settle()
  for index, shower in first_night().showers {
    center = chart(tab).point(shower.source)
    expect [vec2(7.0, 0.0), vec2(-7.0, 0.0), vec2(0.0, 7.0)].all(
      step => paint_near(tab, center + step).a > 230
    )
    own = first_night().meteors.filter(meteor => meteor.origin == :shower(index))
    counts = hours.all.map(hour => "{own.count(meteor => meteor.time.floor() == F64(hour))}")
    spark = css("article:nth-of-type({index + 1}) .spark")
    expect tab.attribute(spark, "aria-label") == "Meteors each hour: {counts.join(", ")}"
  }
}

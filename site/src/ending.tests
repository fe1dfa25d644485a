// Developing the night: the question, the score and the report.
import test_tabs { BrowserTab, css }
import ./helpers {
  FirstShower, answered_game, chart, click_at, develop_anyway, dome, expose, first_night,
  game_after, gather_shower, group_sizes, offers, open_game, open_page, score_of, settle, verdict,
}
import ./rules/camera
import ./rules/hours
import ./rules/night { Origin }
import ./rules/sample_aims { roving_aims }

with test_tabs

fn caught_of(origin: Origin) -> Size {
  camera.catches(first_night(), roving_aims(8)).count(meteor => meteor.origin == origin)
}

// The hour in which the chosen group has the most streaks.
fn tallest_bar(tab: BrowserTab) -> Text {
  counts = tab.texts(css(".count")).filter_map(count => count.to_int())
  hours.clock(F64(counts.find(counts.max() else 0) else 0))
}

test "a whole night can be played by hand, and scores well" {
  set_time_limit(2m)
  tab = open_page()
  for hour, aim in roving_aims(8) {
    lens = dome(tab, F64(hour))
    click_at(tab, lens.point(aim.center(:december, F64(hour))))
    expose(tab, hour)
    settle()
  }

  var dropped = List<Text>()
  for shower in first_night().showers {
    click_at(tab, chart(tab).point(shower.source))
    for offer in offers(tab) {
      tab.click(offer)
      dropped.push(offer)
    }

    expect verdict(tab) == "A firm fit" and offers(tab).is_empty()
    tab.click("Mark at the fit")
    tab.click("Busiest at {tallest_bar(tab)}")
  }

  expect dropped == ["Drop 3 misfits"]
  tab.click("Develop the night")
  expect score_of(tab) == ["99"]
}

test "the report gives each shower's truth, and the points for each part of the answer" {
  var game = answered_game(3.5), book = copy game.notebook
  caught = camera.catches(first_night(), game.aims)
  stray = caught.find_where(meteor => meteor.origin == :stray) else panic("no stray was caught")
  book.put([stray], :a)
  book.mark_busiest(:a, 5)
  book.clear(:c)
  game.write(book)
  tab = open_game(game)
  develop_anyway(tab)
  expect first_night().showers.map(shower => shower.busiest) == [4, 3, 0]
  expect tab.texts(css("h3")) == ["Camelopardalids", "Cepheids", "Ursae Majorids", "Strays"]
  expect tab.texts(css(".what")) == [
    "Your mark A was 3.5° away",
    "You said 03:00–04:00",
    "You grouped 16 of its 16, and 1 other",
    "Your mark B was 3.5° away",
    "You said 01:00–02:00",
    "You grouped {caught_of(:shower(1))} of its {caught_of(:shower(1))}",
    "Not found. You caught {caught_of(:shower(2))} of its meteors",
  ]
  expect tab.texts(css(".points"))
    == ["40/50", "10/25", "23/25", "40/50", "25/25", "25/25", "0/100"]
  expect score_of(tab) == ["54"]
  expect tab.texts(css(".facts"))[0] == "55 km/s · busiest 02:00–03:00"
  expect tab.is_visible("You caught {caught_of(:stray)}, and left {caught_of(:stray) - 1} loose")
  expect tab.is_visible("{first_night().meteors.size} meteors fell, and you caught {caught.size}.")
}

test "developing with answers missing asks first, and afterward nothing can be changed" {
  tab = open_game(game_after(roving_aims(8)))
  tab.click("Develop the night")
  expect tab.has_text(css("dialog"), "missing from A, B, C.")
  tab.click("Keep working")
  expect score_of(tab) == [] and tab.is_visible("Gather")
  develop_anyway(tab)
  saved = tab.stored(:local, "game")
  click_at(tab, chart(tab).point(first_night().showers[0].source))
  tab.reload()
  expect score_of(tab) == ["0"] and not tab.is_visible("Gather")
  expect tab.stored(:local, "game") == saved
}

// README.md gives these steps as its example.
test "a first night that's played with the camera left alone scores 97" {
  set_time_limit(2m)
  tab = open_page()
  for hour in 0..8 { expose(tab, hour) }
  for (shower, sizes, tallest) in [
    (FirstShower.blue, "18 0 0", "02:00"),
    (FirstShower.green, "18 15 0", "22:00"),
    (FirstShower.red, "18 15 12", "01:00"),
  ] {
    gather_shower(tab, chart(tab), shower)
    expect group_sizes(tab).join(" ") == sizes and verdict(tab) == "A firm fit"
    expect tallest_bar(tab) == tallest
    tab.click("Mark at the fit")
    tab.click("Busiest at {tallest}")
  }

  tab.click("Develop the night")
  expect tab.count(css("dialog")) == 0
  expect score_of(tab) == ["97"] and tab.is_visible("A night for the atlas")
  expect tab.texts(css(".points:not(.full)")) == ["42/50"]
  expect tab.texts(css("li:has(.points:not(.full)) .what")) == ["Your mark C was 3.0° away"]
}

// The page gives nothing away until the night is developed. Each probe is also tried where it
// should find something, so that none can pass by looking in the wrong place.
import test_tabs { BrowserTab, css, open_tab, wait }
import vectors { vec2 }
import ./helpers {
  answered_game, chart, expose, first_night, game_after, head_of, open_game, open_page, paint_near,
  readout, save_elsewhere, settle,
}
import ./rules/camera
import ./rules/sample_aims { roving_aims }
import ./sky/lens { Point }

with test_tabs

fn is_painted(tab: BrowserTab, point: Point) -> Bool { paint_near(tab, point).a > 0 }

// How many of the answers are told in words, or drawn on the chart. The drawing is probed on each
// source's ring, and at the head of 12 meteors that no caught streak is near.
fn answers_showing(tab: BrowserTab, exposed: Size) -> (Size, Size, Size) {
  settle()
  (lens, night) = (chart(tab), first_night())
  words = ["Camelopardalids", "Cepheids", "Ursae Majorids", "busiest 02:00–03:00", "750 meteors"]
  rings = night.showers.map(shower => lens.point(shower.source) + vec2(7.0, 0.0))
  caught = camera.catches(night, roving_aims(exposed))
  heads = night.meteors.map(meteor => head_of(meteor, lens)).filter(head => {
    caught.all(meteor => lens.pixels_from(meteor.path, head) > 12.0)
  })

  (
    words.count(word => tab.screen().contains(word)),
    rings.count(point => paint_near(tab, point).a > 100),
    List.filled_by(12, i => heads[i * heads.size / 12]).count(head => is_painted(tab, head)),
  )
}

test "no name, source, busiest hour or uncaught meteor shows until the night is developed" {
  set_time_limit(2m)
  tab = open_game(game_after(roving_aims(7)))
  tab.click("Whole night")

  // No streak is this slow, so this puts all of the tracks away.
  tab.type("Fastest", "10")
  expect answers_showing(tab, 7) == (0, 0, 0)
  save_elsewhere(tab, game_after(roving_aims(8)))
  expect answers_showing(tab, 8) == (0, 0, 0)
  tab.click("Develop the night")
  expect tab.is_visible("Keep working") and answers_showing(tab, 8) == (0, 0, 0)
  tab.click("Develop anyway")
  expect answers_showing(tab, 8) == (5, 3, 12)
}

test "the answers are put away when another tab starts the night again" {
  set_time_limit(2m)
  tab = open_game(answered_game(0.0))
  tab.click("Develop the night")
  expect answers_showing(tab, 0) == (5, 3, 12)
  other = open_tab("/")
  other.click("Watch another night")
  other.type("Night number", "3")
  other.click("Begin")
  settle()
  tab.click("Whole night")
  expect answers_showing(tab, 0) == (0, 0, 0)
}

test "turning the sky ahead shows nothing of the hours to come" {
  tab = open_game(game_after(roving_aims(2)))
  (tallies, dots) = (tab.texts(css(".tally")), tab.count(css(".speeds circle")))
  expect tallies == ["11 of 117", "8 of 71"] + List<Text>.filled(6, "·") and dots == 19
  tab.type("Turn the sky", "96")
  settle()
  expect tab.texts(css(".tally")) == tallies and tab.count(css(".speeds circle")) == dots
  expect tab.count(css(".hours li[data-tip]")) == 2
}

test "a meteor is counted in its hour's tally only once it has fallen" {
  set_time_limit(2m)
  tab = open_page(is_still: false)
  expose(tab, 0)
  wait(2s)
  [hour, minute] = readout(tab)[0].split(':').list().filter_map(part => part.to_float())
    else panic("that's no time")
  now = hour - 22.0 + (minute + 0.5) / 60.0
  meteors = first_night().meteors
  fallen = tab.texts(css(".tally small"))[0].trim().strip_prefix("of ")?.to_int() else 0
  expect meteors.count(meteor => meteor.time < now - 0.01)
    <= fallen
    <= meteors.count(meteor => meteor.time < now + 0.01)
}

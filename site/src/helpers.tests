// Steps that the page tests share.
import json
import test_tabs { BrowserTab, TestColor, css, open_blank_tab, wait }
import vectors { vec2 }
import ./rules/camera { Aim, Streak }
import ./rules/game { Game }
import ./rules/hours
import ./rules/night { Difficulty, Meteor, Month, Night, NightNumber }
import ./rules/notebook { Group }
import ./rules/sample_aims { gap_aims, roving_aims, still_aims }
import ./rules/sphere { Direction, GreatCircle }
import ./rules/weather { Weather }
import ./sky/lens { Lens, Point }
import ./state/copying { Copier }

// The night that a new player gets.
pub fn first_night() -> Night { Night(3, :quiet) }

// With `is_still`, nothing is animated, so an hour passes at once. A phone has the narrowest screen
// that's allowed for, and a touch screen's larger controls.
pub fn open_page(
  is_still: Bool = true,
  is_phone: Bool = false,
  saved: Text? = none,
  address: Str = "/",
) -> BrowserTab {
  tab = open_blank_tab()
  if is_phone {
    tab.add_touch_screen()
    tab.resize(320, 640)
  } else {
    tab.resize(1280, 800)
  }

  tab.set_reduced_motion(is_still)
  tab.set_frame_rate(10)
  tab.store(:local, "game", saved)
  tab.visit(address)
  settle()
  tab
}

pub fn settle() { wait(200ms) }

// The lens that shows the first night's sky at this time.
pub fn dome(tab: BrowserTab, time: F64) -> Lens {
  Lens.fitted(Month.december.horizon(time), sky_size(tab), 0.0)
}

// The lens that shows the whole of a night. The first night is in December.
pub fn chart(tab: BrowserTab, month: Month = :december) -> Lens {
  Lens.fitted(month.horizon(4.0), sky_size(tab), 1.0)
}

fn sky_size(tab: BrowserTab) -> Point {
  box = tab.bounding_box(css("#sky"))
  vec2(box.width.round(), box.height.round())
}

pub fn point_at(tab: BrowserTab, point: Point) { tab.point_at(css("#sky"), point.x, point.y) }

pub fn click_at(tab: BrowserTab, point: Point) {
  point_at(tab, point)
  tab.pointer_down()
  tab.pointer_up()
}

pub fn drag(tab: BrowserTab, from: Point, to: Point) {
  point_at(tab, from)
  tab.pointer_down()
  point_at(tab, to)
  tab.pointer_up()
}

pub fn expose(tab: BrowserTab, hour: Int) { tab.click("Expose {hours.span(hour)}") }

pub fn begin_night(tab: BrowserTab, sky: Str, number: Str, weather: Str? = none) {
  tab.click("New night")
  tab.click(sky)
  if weather is some(choice) { tab.click(choice) }
  tab.type("Night number", number)
  tab.click("Begin")
}

// The weather that the New night form starts at.
pub fn offered_weather(tab: BrowserTab) -> List<Text> {
  tab.click("New night")
  offered = ["Clear", "Cloudy"].filter(choice => tab.is_checked(choice)).map(choice => "{choice}")
  tab.click("Cancel")
  offered
}

// Develops a night that has answers missing.
pub fn develop_anyway(tab: BrowserTab) {
  tab.click("Develop the night")
  tab.click("Develop anyway")
}

pub fn score_of(tab: BrowserTab) -> List<Text> { tab.texts(css(".score b")) }

pub fn readout(tab: BrowserTab) -> List<Text> { tab.texts(css(".readout > *")) }

// The brightest pixel of the overlay that's next to a point, since a thin line may not cover the
// point's own.
pub fn paint_near(tab: BrowserTab, point: Point) -> TestColor {
  around = [vec2(0.0, 0.0), vec2(-0.7, 0.0), vec2(0.7, 0.0), vec2(0.0, -0.7), vec2(0.0, 0.7)]
  colors = around.map(step => tab.color_at(css("#sky"), point.x + step.x, point.y + step.y))
  colors.max_by(color => color.a) else panic("there are five colors")
}

pub fn game_after(
  aims: [Aim],
  number: NightNumber = 3,
  difficulty: Difficulty = :quiet,
  weather: Weather = :clear,
) -> Game {
  var game = Game(number, difficulty, weather: weather)
  for aim in aims { game.expose(aim) }
  game
}

// The first night under cloud, with the camera left where it starts.
pub fn cloudy_game(hour_count: Size) -> Game {
  game_after(still_aims(hour_count), weather: :cloudy)
}

pub fn developed(take game: Game) -> Game {
  game.develop()
  game
}

// Opens the page with a game already saved.
pub fn open_game(game: Game, is_phone: Bool = false, address: Str = "/") -> BrowserTab {
  open_page(is_phone: is_phone, saved: json.encode(game), address: address)
}

// Saves a game as another tab would. A tab that's frozen doesn't hear of that.
pub fn save_elsewhere(tab: BrowserTab, game: Game, is_heard: Bool = true) {
  tab.store(:local, "game", json.encode(game), is_heard: is_heard)
}

pub fn saved_game(tab: BrowserTab) -> Game {
  json.try_decode<Game>(tab.stored(:local, "game") else "") else panic("no game is saved")
}

pub fn choose_group(tab: BrowserTab, letter: Str) { tab.click(css(".letter", text: letter)) }

// Gathers at a point with just some speeds shown, and then shows them all again.
pub fn gather_at(tab: BrowserTab, point: Point, slowest: Int, fastest: Int) {
  tab.click("Gather")
  tab.type("Slowest", "{slowest}")
  tab.type("Fastest", "{fastest}")
  settle()
  click_at(tab, point)
  tab.click("All speeds")
  settle()
}

// The first night's showers, by the color of their tracks: the speeds that a player would show, and
// where they'd gather if they never moved the camera.
pub table FirstShower | slowest: Int | fastest: Int | hours: F64 | declination: F64 {
  green               | 39           | 47           | 12.2       | 48.5
  blue                | 51           | 59           | 5.667      | 52.6
  red                 | 18           | 26           | 22.65      | 61.3
}

pub fn FirstShower.place(self) -> Direction { sphere.place(@hours, @declination) }

pub fn gather_shower(tab: BrowserTab, lens: Lens, shower: FirstShower) {
  gather_at(tab, lens.point(shower.place()), shower.slowest, shower.fastest)
}

// A streak's number, and the streak.
pub fn caught_streak(night: Night, speed: Int, clock: Str) -> (Int, Streak) {
  streaks = camera.catches(night, still_aims(8)).map(camera.measure)
  at = streaks.find_where(streak => streak.speed == speed and hours.clock(streak.time) == clock)
    else panic("no such streak was caught")
  (at, streaks[at])
}

// Picks the streak of the first night that has this speed and time.
pub fn pick(tab: BrowserTab, lens: Lens, speed: Int, clock: Str) {
  tab.click("Pick")
  click_at(tab, lens.point(caught_streak(first_night(), speed, clock).1.track.origin))
}

// How many streaks each group has, as its tab says.
pub fn group_sizes(tab: BrowserTab) -> List<Text> { tab.texts(css("[role=tab] .size")) }

// The fitting tool's headline for the chosen group.
pub fn verdict(tab: BrowserTab) -> Text { tab.texts(css(".fit strong")).join("") }

// The label of the button that drops the chosen group's misfits, if there is one.
pub fn offers(tab: BrowserTab) -> List<Text> {
  tab.texts(css(".actions button")).filter(text => text.starts_with("Drop"))
}

// The game with each shower's streaks rightly sorted, the first's into A and so on.
pub fn rightly_sorted(take game: Game) -> Game {
  var book = copy game.notebook
  for streak, meteor in camera.catches(first_night(), game.aims, clouds: game.clouds()) {
    if meteor.origin is :shower(index) { book.put([streak], Group.all[index]) }
  }

  game.write(book)
  game
}

// A whole night, rightly sorted, with each source marked `error` degrees north of the truth.
pub fn answered_game(error: F64, weather: Weather = :clear) -> Game {
  aims = if weather == :cloudy { gap_aims } else { roving_aims(8) }
  var game = rightly_sorted(game_after(aims, weather: weather))
  var book = copy game.notebook
  for index, shower in first_night().showers {
    book.mark_source(Group.all[index], GreatCircle.leaving(shower.source, 0.0).at(error))
    book.mark_busiest(Group.all[index], shower.busiest)
  }

  game.write(book)
  game
}

// A point near the head of a meteor, where it's drawn brightest.
pub fn head_of(meteor: Meteor, lens: Lens) -> Point {
  lens.point(meteor.path.start).mix(lens.point(meteor.path.end), 0.8)
}

// Whether the camera's ring is drawn 20 degrees round a place, all the way.
pub fn has_ring(tab: BrowserTab, lens: Lens, center: Direction) -> Bool {
  settle()
  [45.0, 135.0, 225.0, 315.0].all(angle => {
    color = paint_near(tab, lens.point(GreatCircle.leaving(center, angle).at(20.0)))
    color.a > 150 and color.r > color.b + 60
  })
}

// A browser that won't copy a link.
pub data RefusingCopier {}

pub RefusingCopier is Copier {
  fn write(self, _text: Str) -> Copier.write { :refused }
}

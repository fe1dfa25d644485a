// The link that brings a friend to a night, such as …?night=40&sky=storm&weather=cloudy.
import url { Param }
import ./game { Game }
import ./night { Difficulty, NightNumber }
import ./weather { Weather }

// This is all that a link is made from, so it can tell nothing else about a game.
pub data Link { number: NightNumber, difficulty: Difficulty, weather: Weather }

pub fn Link.to(game: Game) -> Link {
  Link { number: game.number, difficulty: game.difficulty, weather: game.weather }
}

// `page` is the page's own address, up to the end of its path.
pub fn Link.address(self, page: Str) -> Text {
  query = url.build_query([
    Param { name: "night", value: "{@number}" },
    Param { name: "sky", value: @difficulty.name },
    Param { name: "weather", value: @weather.name },
  ])
  "{page}?{query}"
}

pub type Reading = no_link | bad | good(Link)

pub fn read(address: Str) -> Reading {
  query = address.cut('#').0.cut('?').1 else ""
  number = url.find_param(query, "night")
  sky = url.find_param(query, "sky")
  weather = url.find_param(query, "weather")
  if number is none and sky is none and weather is none { return :no_link }
  link = from_parts(number else return :bad, sky else "quiet", weather else "clear")
  :good(link else return :bad)
}

fn from_parts(number: Str, sky: Str, weather: Str) -> Link? {
  Link {
    number: try NightNumber.of(try number.parse_digits(10)),
    difficulty: try Difficulty.from_name(sky.lower_ascii()),
    weather: try Weather.from_name(weather.lower_ascii()),
  }
}

pub type Opening = carry_on | ask | begin

// What opening a link does about the game that's saved.
pub fn Link.opening(self, saved: Game) -> Opening {
  spec is_same =
    saved.number == @number and saved.difficulty == @difficulty and saved.weather == @weather
  claim (result == :carry_on) == is_same

  // No exposed hour of an unfinished night is lost unasked, and nobody else is asked anything.
  claim if result == :begin { saved.aims.size == 0 or saved.is_developed }
  claim if result == :ask { saved.aims.size > 0 and not saved.is_developed }

  if Link.to(saved) == self { :carry_on } else if saved.is_under_way() { :ask } else { :begin }
}

// A copied link reads back as the night, sky and weather that it was copied from.
pub proof fn reads_back(game: Game, page: Str) {
  require not page.has('?') and not page.has('#')
  claim read(Link.to(game).address(page))
    == :good(Link { number: game.number, difficulty: game.difficulty, weather: game.weather })
}

// Two games of one night, sky and weather give the same link, whatever has been done in them.
pub proof fn tells_nothing_else(a: Game, b: Game, page: Str) {
  require a.number == b.number and a.difficulty == b.difficulty and a.weather == b.weather
  claim Link.to(a).address(page) == Link.to(b).address(page)
}

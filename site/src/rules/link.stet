// The link that brings a friend to a night, such as …?night=40&sky=storm&weather=cloudy.
import url { Param }
import ./game { Game, NightChoice }
import ./night { Difficulty, NightNumber }
import ./weather { Weather }

// A link is made from the choice alone, so it can tell nothing else about a game. `page` is the
// page's own address, up to the end of its path.
pub fn write(choice: NightChoice, page: Str) -> Text {
  query = url.build_query([
    Param { name: "night", value: "{choice.number}" },
    Param { name: "sky", value: choice.difficulty.name },
    Param { name: "weather", value: choice.weather.name },
  ])
  "{page}?{query}"
}

pub type Reading = no_link | bad | good(NightChoice)

pub fn read(address: Str) -> Reading {
  query = address.cut('#').0.cut('?').1 else ""
  number = url.find_param(query, "night")
  sky = url.find_param(query, "sky")
  weather = url.find_param(query, "weather")
  if number is none and sky is none and weather is none { return :no_link }
  choice = from_parts(number else return :bad, sky else "quiet", weather else "clear")
  :good(choice else return :bad)
}

fn from_parts(number: Str, sky: Str, weather: Str) -> NightChoice? {
  NightChoice {
    number: try NightNumber.of(try number.parse_digits(10)),
    difficulty: try Difficulty.from_name(sky.lower_ascii()),
    weather: try Weather.from_name(weather.lower_ascii()),
  }
}

pub type Opening = carry_on | ask | begin

// What opening a link does about the game that's saved.
pub fn opening(wanted: NightChoice, saved: Game) -> Opening {
  spec is_same = saved.number == wanted.number
    and saved.difficulty == wanted.difficulty
    and saved.weather == wanted.weather
  claim (result == :carry_on) == is_same

  // No exposed hour of an unfinished night is lost unasked, and nobody else is asked anything.
  claim if result == :begin { saved.aims.size == 0 or saved.is_developed }
  claim if result == :ask { saved.aims.size > 0 and not saved.is_developed }

  if saved.choice() == wanted { :carry_on } else if saved.is_under_way() { :ask } else { :begin }
}

// A copied link reads back as the night, sky and weather that it was copied from.
pub proof fn reads_back(game: Game, page: Str) {
  require not page.has('?') and not page.has('#')
  claim read(write(game.choice(), page)) == :good(NightChoice {
    number: game.number,
    difficulty: game.difficulty,
    weather: game.weather,
  })
}

// Two games of one night, sky and weather give the same link, whatever has been done in them.
pub proof fn tells_nothing_else(a: Game, b: Game, page: Str) {
  require a.number == b.number and a.difficulty == b.difficulty and a.weather == b.weather
  claim write(a.choice(), page) == write(b.choice(), page)
}

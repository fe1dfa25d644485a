fn good(number: NightNumber, difficulty: Difficulty, weather: Weather) -> Reading {
  :good(NightChoice { number, difficulty, weather })
}

test "a link is spelled as it's promised, and reads back" (
  number: NightNumber,
  difficulty: Difficulty,
  weather: Weather,
) {
  address = write(Game(number, difficulty, weather: weather).choice(), "https://a.test/sky/")
  (sky_word, weather_word) = (difficulty.title.lower_ascii(), weather.title.lower_ascii())
  expect address == "https://a.test/sky/?night={number}&sky={sky_word}&weather={weather_word}"
  expect read(address) == good(number, difficulty, weather)
}

test read {
  "/?night=40&sky=storm&weather=cloudy"      => good(40, :storm, :cloudy)
  "/?weather=CLEAR&from=chat&sky=Busy&night=99999&night=5" => good(99_999, :busy, :clear)
  "/?night=012"                              => good(12, :quiet, :clear)
  "/?night=0000000000000000000000000001"     => good(1, :quiet, :clear)
  "/?night=7&weather=Cloudy&weather=fog"     => good(7, :quiet, :cloudy)
  "/?night=7&sky=STORM#sky=busy"             => good(7, :storm, :clear)
  "/?ref=100%&&next=/a?night=9&night=%34%30" => good(40, :quiet, :clear)
  "/"                                        => :no_link
  "/?"                                       => :no_link
  "/?from=chat"                              => :no_link
  "/?NIGHT=4&midnight=4&from=night"          => :no_link
  "/#?night=4"                               => :no_link
}

test "a link is bad without a night in digits, or with a sky or weather that's unknown" {
  query = each(
    "night=0",
    "night=100000",
    "night=4.5",
    "night=-3",
    "night=",
    "night",
    "night=+4",
    "night=%2B4",
    "night=4%20",
    "night=1e3",
    "night=1_0",
    "night=٤",
    "night=18446744073709551620",
    "night=x&night=4",
    "sky=storm",
    "weather=clear",
    "night=40&sky=hail",
    "night=40&sky=",
    "night=40&sky=hail&sky=storm",
    "night=40&weather=fog",
    "night=40&weather=",
  )
  expect read("/?{query}") == :bad
}

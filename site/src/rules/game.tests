import ./sphere

const overhead = Aim { azimuth: 0.0, altitude: 90.0 }

fn game_at_dawn() -> Game {
  var game = Game(12, :busy)
  for _ in 0..8 { game.expose(overhead) }
  game
}

test "dawn comes after eight hours, and only then can the night be developed" {
  var game = Game(12, :quiet)
  for _ in 0..7 { game.expose(overhead) }
  game.develop()
  expect game.phase() == :watching
  game.expose(overhead)
  game.expose(overhead)
  expect game.phase() == :dawn and game.aims.size == 8
  game.develop()
  expect game.phase() == :developed
}

test "a group is unfinished until it has both a source and an hour" {
  var game = game_at_dawn(), book = Notebook()
  book.mark_source(:a, sphere.north_pole)
  book.mark_busiest(:a, 0)
  book.mark_source(:b, sphere.north_pole)
  book.mark_busiest(:c, 2)
  game.write(book)
  expect game.unfinished() == [:b, :c, :d]
}

test "a game reads back as it was saved, unless it has been developed too soon" {
  var game = game_at_dawn(), book = Notebook()
  book.put([3, 5], :b)
  book.mark_source(:b, sphere.place(3.1, 58.2))
  game.write(book)
  expect json.try_decode<Game>(json.encode(game)) == game
  expect json.try_decode<Game>(`{"number":3,"difficulty":"quiet"}`) == Game(3, :quiet)
  expect json.try_decode<Game>(`{"number":3,"difficulty":"quiet","is_developed":true}`) is none
}

test "a game keeps its weather, and one that was saved without any is clear" {
  cloudy = Game(3, :quiet, weather: :cloudy)
  expect json.try_decode<Game>(json.encode(cloudy)) == cloudy and cloudy.clouds() == Clouds(3)
  earlier = json.try_decode<Game>(`{"number":3,"difficulty":"quiet"}`) else panic("it's a game")
  expect earlier.weather == :clear and earlier.clouds() is none
}

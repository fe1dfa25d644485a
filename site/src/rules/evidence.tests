import ./night { Difficulty, NightNumber }

test "the evidence has each caught streak, and the flashes of just the exposed hours" (
  number: NightNumber,
  difficulty: Difficulty,
  exposed: u8,
) {
  sky = Night(number, difficulty)
  aims = List.filled(exposed % 9, Aim { azimuth: 200.0, altitude: 60.0 })
  evidence = Evidence(sky, aims)
  fallen = sky.meteors.filter(meteor => meteor.time < F64(aims.size))
  expect evidence.streaks == camera.catches(sky, aims).map(camera.measure)
  expect evidence.flashes.map(it => (it.hour, it.time, it.path, it.speed, it.brightness))
    == fallen.map(it => (it.hour, it.time, it.path, it.speed, it.brightness))
}

test "there's no truth to be had until the night is developed" {
  sky = Night(12, :busy)
  var game = Game(12, :busy)
  for _ in 0..8 {
    game.develop()
    game.expose(Aim { azimuth: 0.0, altitude: 90.0 })
    expect Truth.of(sky, game) is none
  }

  game.develop()
  expect Truth.of(sky, game)?.outcomes.size == 4
}

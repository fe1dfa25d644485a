// A night's number is shared with friends, and a saved game names its streaks by their positions.
// So these answers must never change. If one of these tests fails, mend the code and not the test.
import codec
import sha256 { sha256 }
import ./camera { Aim }
import ./night { Difficulty, Night, NightNumber }
import ./sphere { Direction }

fn showers_of(number: NightNumber, difficulty: Difficulty) -> List<Text> {
  Night(number, difficulty).showers.map(shower => {
    "{sphere.coordinates(shower.source)}, {shower.speed.to_fixed(1)} km/s, hour {shower.busiest}"
  })
}

test "night 4821 keeps its showers, under each sky" {
  expect showers_of(4821, :quiet) == [
    "8h 53m, +35.2°, 33.7 km/s, hour 6",
    "21h 53m, +55.4°, 44.3 km/s, hour 1",
    "15h 00m, +34.8°, 22.1 km/s, hour 0",
  ]
  expect showers_of(4821, :busy) == [
    "12h 21m, +29.3°, 65.0 km/s, hour 2",
    "2h 06m, +56.9°, 44.5 km/s, hour 5",
    "18h 05m, +53.0°, 55.1 km/s, hour 0",
    "11h 25m, +68.4°, 65.3 km/s, hour 1",
  ]
  expect showers_of(4821, :storm) == [
    "17h 40m, +53.7°, 55.3 km/s, hour 6",
    "10h 49m, +34.8°, 21.2 km/s, hour 2",
    "4h 41m, +57.7°, 44.6 km/s, hour 1",
    "23h 30m, +55.9°, 55.6 km/s, hour 4",
    "13h 11m, +16.7°, 22.7 km/s, hour 7",
  ]
}

// Numbers are cut to six places, so that code may still be rewritten in a way that rounds
// differently.
fn digits(numbers: [F64]) -> Text { numbers.map(number => number.to_fixed(6)).join(" ") }
fn place_digits(places: [Direction]) -> Text { digits(places.flat_map(at => [at.x, at.y, at.z])) }

// All that a player can see of a night: each shower, each meteor, and the streaks that are caught.
fn transcript(night: Night) -> Text {
  var text = "{night.month.title}\n"
  for shower in night.showers {
    text.add("{place_digits([shower.source])} {digits([shower.speed])} {shower.busiest}\n")
  }

  for meteor in night.meteors {
    text.add(if meteor.origin is :shower(index) { "{index} " } else { "stray " })
    text.add("{meteor.hour} {digits([meteor.time, meteor.speed, meteor.brightness])} ")
    text.add("{place_digits([meteor.path.start, meteor.path.end])}\n")
  }

  aims = List.filled_by(8, hour => Aim { azimuth: F64(hour * 45), altitude: F64(30 + hour * 8) })
  for streak in camera.catches(night, aims).map(camera.measure) {
    text.add("{streak.speed} {digits([streak.time, streak.length, streak.brightness])} ")
    text.add("{place_digits([streak.track.origin, streak.track.heading])}\n")
  }

  text
}

// These numbers take in every month, and both ends of the range.
fn fingerprint(difficulty: Difficulty) -> Text {
  numbers: List<NightNumber> = [1, 2, 3, 4, 5, 6, 7, 4821, 99_999]
  text = numbers.map(number => transcript(Night(number, difficulty))).join("\n")
  codec.hex(sha256(text)[..8])
}

test fingerprint {
  :quiet => "898fdd59e9f6f097"
  :busy  => "b92e84b268a23fc4"
  :storm => "b7b7c664181fc2a2"
}

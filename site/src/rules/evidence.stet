// All that the page may know of a night. The rest of the page is never handed a Night until it has
// been developed, so it can't give away what it doesn't have.
import ./camera { Aim, Streak }
import ./game { Game }
import ./hours { Hour }
import ./night { Meteor, Month, Night, Path, Speed }
import ./score { Outcome }

part proofs/evidence

// A meteor as the eye sees it for a moment, anywhere in the sky. It doesn't say where it came from.
pub data Flash { hour: Hour, time: F64, path: Path, speed: Speed, brightness: F64 }

// `flashes` has every meteor of the hours that have been exposed.
pub data Evidence { month: Month, streaks: List<Streak>, flashes: List<Flash> }

pub fn Evidence.new(sky: Night, aims: [Aim]) -> Evidence {
  claim result.month == sky.month
  claim are_measured(result.streaks, camera.caught_among(sky.meteors, aims, sky.month))
  claim identical(result.flashes, flashes_among(sky.meteors, aims.size))

  var flashes = List<Flash>()
  for meteor in sky.meteors {
    if meteor.hour < aims.size { flashes.push(flash_of(meteor)) }
  }

  var streaks = List<Streak>()
  caught = camera.catches(sky, aims)
  for meteor in caught { streaks.push(camera.measure(meteor)) }

  Evidence { month: sky.month, streaks, flashes }
}

spec fn are_measured(streaks: [Streak], caught: [Meteor]) -> Bool {
  streaks.size == caught.size and every at in 0..caught.size {
    camera.measure(caught[at]) returns _ and identical(streaks[at], camera.measure(caught[at]))
  }
}

fn flash_of(meteor: Meteor) -> Flash {
  Flash {
    hour: meteor.hour,
    time: meteor.time,
    path: meteor.path,
    speed: meteor.speed,
    brightness: meteor.brightness,
  }
}

// Two nights give the same evidence if the meteors of the exposed hours look the same, of which
// there are `fallen`. Their showers, their meteors' origins and all of their later hours may
// differ.
pub proof fn nothing_is_given_away(a: Night, b: Night, aims: [Aim], fallen: Size) {
  require a.month == b.month and fallen <= a.meteors.size and fallen <= b.meteors.size
  require look_alike(a.meteors[..fallen], b.meteors[..fallen])
  require every meteor in a.meteors[fallen..] { meteor.hour >= aims.size }
  require every meteor in b.meteors[fallen..] { meteor.hour >= aims.size }
  claim if Evidence(a, aims) returns from_a and Evidence(b, aims) returns from_b {
    identical(from_a, from_b)
  }

  later_hours_add_nothing(a.meteors, fallen, aims, a.month)
  later_hours_add_nothing(b.meteors, fallen, aims, a.month)
  origins_make_no_difference(a.meteors[..fallen], b.meteors[..fallen], aims, a.month)
}

spec fn look_alike(a: [Meteor], b: [Meteor]) -> Bool {
  a.size == b.size and every at in 0..a.size { differ_only_in_origin(a[at], b[at]) }
}

spec fn differ_only_in_origin(a: Meteor, b: Meteor) -> Bool {
  identical(Meteor { ..a, origin: b.origin }, b)
}

// What really happened, and how the player's notebook compares. `caught` has the meteor behind each
// streak.
pub data Truth { sky: Night, caught: List<Meteor>, outcomes: List<Outcome>, score: Int }

pub fn Truth.of(sky: Night, game: Game) -> Truth? {
  // The truth comes out only after the eighth hour, and once the notebook can't be changed.
  claim (result is not none) == (game.is_developed and game.aims.size == hours.hour_count)

  // The notebook is judged against the very meteors that its streaks were measured from.
  claim if result is some(truth) {
    identical(truth.caught, camera.caught_among(sky.meteors, game.aims, sky.month))
      and identical(truth.outcomes, score.judge(sky.showers, truth.caught, game.notebook))
      and truth.score == score.total(truth.outcomes)
  }

  if not game.is_developed { return none }
  caught = camera.catches(sky, game.aims)
  outcomes = score.judge(sky.showers, caught, game.notebook)
  Truth { sky, caught, outcomes, score: score.total(outcomes) }
}

// All that the page may know of a night. The rest of the page is never handed a Night until it has
// been developed, so it can't give away what it doesn't have.
import ./camera { Aim, Streak }
import ./game { Game }
import ./hours { Hour }
import ./night { Meteor, Month, Night, Path, Speed }
import ./score { Outcome }
import ./weather { Clouds, is_hidden }

part proofs/evidence

// A meteor as the eye sees it for a moment, anywhere in the sky. It doesn't say where it came from.
pub data Flash { time: F64, path: Path, speed: Speed, brightness: F64 }

// A meteor as the hour's tally counts it, which is all that's told of one that's hidden by cloud.
pub data Fall { hour: Hour, time: F64 }

// `falls` has every meteor of the hours that have been exposed, and `flashes` those that weren't
// hidden.
pub data Evidence { month: Month, streaks: List<Streak>, flashes: List<Flash>, falls: List<Fall> }

pub fn Evidence.new(night: Night, aims: [Aim], clouds: Clouds?) -> Evidence {
  claim result.month == night.month
  claim are_measured(result.streaks, camera.caught_among(night.meteors, aims, clouds, night.month))
  claim identical(result.flashes, flashes_among(night.meteors, aims.size, clouds, night.month))
  claim identical(result.falls, falls_among(night.meteors, aims.size))

  var flashes = List<Flash>(), falls = List<Fall>()
  for meteor in night.meteors {
    if meteor.hour >= aims.size { continue }
    falls.push(Fall { hour: meteor.hour, time: meteor.time })
    if not is_hidden(meteor, clouds, night.month) { flashes.push(flash_of(meteor)) }
  }

  var streaks = List<Streak>()
  caught = camera.catches(night, aims, clouds: clouds)
  for meteor in caught { streaks.push(camera.measure(meteor)) }

  Evidence { month: night.month, streaks, flashes, falls }
}

spec fn are_measured(streaks: [Streak], caught: [Meteor]) -> Bool {
  streaks.size == caught.size and every at in 0..caught.size {
    camera.measure(caught[at]) returns _ and identical(streaks[at], camera.measure(caught[at]))
  }
}

fn flash_of(meteor: Meteor) -> Flash {
  Flash { time: meteor.time, path: meteor.path, speed: meteor.speed, brightness: meteor.brightness }
}

// Two nights give the same evidence if the meteors of the exposed hours look the same, of which
// there are `fallen`. Their showers, their meteors' origins and all of their later hours may
// differ. So may all but the time of a hidden meteor, and so whether it crossed the camera's ring.
pub proof fn nothing_is_given_away(a: Night, b: Night, aims: [Aim], clouds: Clouds?, fallen: Size) {
  require a.month == b.month and fallen <= a.meteors.size and fallen <= b.meteors.size
  require look_alike(a.meteors[..fallen], b.meteors[..fallen], clouds, a.month)
  require every meteor in a.meteors[fallen..] { meteor.hour >= aims.size }
  require every meteor in b.meteors[fallen..] { meteor.hour >= aims.size }
  claim if Evidence(a, aims, clouds) returns from_a and Evidence(b, aims, clouds) returns from_b {
    identical(from_a, from_b)
  }

  later_hours_add_nothing(a.meteors, fallen, aims, clouds, a.month)
  later_hours_add_nothing(b.meteors, fallen, aims, clouds, a.month)
  only_looks_matter(a.meteors[..fallen], b.meteors[..fallen], aims, clouds, a.month)
}

spec fn look_alike(a: [Meteor], b: [Meteor], clouds: Clouds?, month: Month) -> Bool {
  a.size == b.size and every at in 0..a.size {
    differ_only_in_origin(a[at], b[at]) or are_hidden_together(a[at], b[at], clouds, month)
  }
}

spec fn are_hidden_together(a: Meteor, b: Meteor, clouds: Clouds?, month: Month) -> Bool {
  identical((a.hour, a.time), (b.hour, b.time))
    and is_hidden(a, clouds, month)
    and is_hidden(b, clouds, month)
}

spec fn differ_only_in_origin(a: Meteor, b: Meteor) -> Bool {
  identical(Meteor { ..a, origin: b.origin }, b)
}

// What really happened, and how the player's notebook compares. `caught` has the meteor behind each
// streak, and `hidden` counts those that crossed the camera's ring behind cloud.
pub data Truth {
  night: Night,
  caught: List<Meteor>,
  hidden: Size,
  outcomes: List<Outcome>,
  score: Int,
}

pub fn Truth.of(night: Night, game: Game) -> Truth? {
  // The truth comes out only after the eighth hour, and once the notebook can't be changed.
  claim (result is not none) == (game.is_developed and game.aims.size == hours.hour_count)

  // The notebook is judged against the very meteors that its streaks were measured from.
  claim if result is some(truth) {
    identical(
      truth.caught,
      camera.caught_among(night.meteors, game.aims, game.clouds(), night.month),
    )
      and identical(truth.outcomes, score.judge(night.showers, truth.caught, game.notebook))
      and truth.score == score.total(truth.outcomes)
  }

  // Every meteor that a clear night would have caught is either caught or counted as hidden.
  claim if result is some(truth) {
    truth.caught.size + truth.hidden
      == camera.caught_among(night.meteors, game.aims, none, night.month).size
  }

  if not game.is_developed { return none }
  clouds = game.clouds()
  caught = camera.catches(night, game.aims, clouds: clouds)
  hidden = camera.count_hidden(night, game.aims, clouds)
  outcomes = score.judge(night.showers, caught, game.notebook)
  Truth { night, caught, hidden, outcomes, score: score.total(outcomes) }
}

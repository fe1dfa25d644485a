// What really happens in a night: the showers, and every meteor that falls. The player sees it only
// through the camera, until the night is developed.
import json { Json }
import random { Rng }
import ./horizon { Bearing, Horizon }
import ./hours { Hour, hour_count }
import ./sphere { Arc, Direction, GreatCircle, are_in_line, separation, sine }

pub type NightNumber = Int where 1 <= it <= 99_999, "Give a number from 1 to 99999."

pub table Difficulty | title: Str | shower_count: Size | strays_an_hour: Size {
  quiet              | "Quiet"    | 3                  | 20
  busy               | "Busy"     | 4                  | 30
  storm              | "Storm"    | 5                  | 42
}

pub Difficulty is Json

// `overhead` is the right ascension that's overhead in the middle of the night, in mid-month.
pub table Month | title: Str  | overhead: F64 {
  september     | "September" | 1.6
  october       | "October"   | 3.6
  november      | "November"  | 5.6
  december      | "December"  | 7.6
  january       | "January"   | 9.6
  february      | "February"  | 11.7
  march         | "March"     | 13.5
}

pub fn Month.horizon(self, time: F64) -> Horizon { Horizon(@overhead, time - hours.middle) }

// Meteors lower than this are lost in the haze and the trees.
pub const lowest_altitude = 10.0

// A shower's meteors appear within these distances of its source.
const nearest_to_source = 7.0
pub const farthest_from_source = 100.0

// In km/s.
pub type Speed = F64 where 15.0 <= it <= 71.0

// A source has no time, because it stays in one place among the stars.
pub data Shower { source: Direction, speed: Speed, busiest: Hour }

// A shower is named by its position in the night's list.
pub type Origin = stray | shower(Size)

// A path is from 2 to 20 degrees long, and these are those angles' cosines. The prover can't follow
// the sines that place its ends, so this is checked as each meteor is made.
pub type Path = Arc where 0.9397 <= it.start.dot(it.end) <= 0.9994

// Brightness goes from 0 to 1.
pub data Meteor { origin: Origin, hour: Hour, time: F64, path: Path, speed: Speed, brightness: F64 }
  where F64(hour) < time < F64(hour + 1)

pub type Night {
  pub readonly number: NightNumber,
  pub readonly month: Month,
  pub readonly showers: List<Shower>,
  pub readonly meteors: List<Meteor>,
}
  claim every meteor in @meteors { is_true_to_origin(meteor, @showers) }
  claim every later in 0..@meteors.size {
    every earlier in 0..later { @meteors[earlier].time <= @meteors[later].time }
  }

// A meteor is a stray, or else it's from one of the night's showers. Then it has that shower's
// speed, and flies away from its source along a great circle, whatever the time.
fn is_true_to_origin(meteor: Meteor, showers: [Shower]) -> Bool {
  match meteor.origin {
    :stray => true
    :shower(index) => index < showers.size
      and meteor.speed == showers[index].speed
      and are_in_line(meteor.path.start, meteor.path.end, showers[index].source)
      and meteor.path.leads_away_from(showers[index].source)
  }
}

// The same number and difficulty always give the same night.
pub fn Night.new(number: NightNumber, difficulty: Difficulty) -> Night {
  claim result.showers.size == difficulty.shower_count

  var rng = random.stream(number, Int(difficulty))
  month = Month.all[number % Month.all.size]
  showers = choose_showers(edit rng, month, difficulty.shower_count)
  var meteors = List<Meteor>()
  for hour in hours.all {
    invariant every meteor in meteors { is_true_to_origin(meteor, showers) }

    meteors.extend(strays_in(edit rng, month, hour, difficulty.strays_an_hour))
    for index in 0..showers.size {
      meteors.extend(members_in(edit rng, month, hour, showers, index))
    }
  }

  meteors.sort_by(meteor => meteor.time)
  Night { number, month, showers, meteors }
}

fn strays_in(edit rng: Rng, month: Month, hour: Hour, count: Size) -> List<Meteor> {
  claim every meteor in result { meteor.origin == :stray }

  var strays = List<Meteor>()
  for spot in scatter(edit rng, month, hour, count) { strays.push(stray_at(edit rng, spot)) }
  strays
}

fn members_in(
  edit rng: Rng,
  month: Month,
  hour: Hour,
  showers: [Shower],
  index: Size,
) -> List<Meteor> {
  claim every meteor in result { is_true_to_origin(meteor, showers) }

  var members = List<Meteor>()
  for spot in scatter(edit rng, month, hour, activity(showers[index].busiest, hour)) {
    if member_at(edit rng, spot, showers, index) is some(meteor) { members.push(meteor) }
  }

  members
}

pub const peak_activity = 110

// How many of a shower's meteors may fall in an hour. The peak is sharp, so that it shows even in
// the few that a narrow camera catches.
fn activity(busiest: Hour, hour: Hour) -> Size {
  match (hour - busiest).abs() {
    0 => peak_activity
    1 => 38
    2 => 16
    else => 9
  }
}

// There are three speeds, so a fourth or fifth shower can only be told from its twin by direction.
fn choose_showers(edit rng: Rng, month: Month, count: Size) -> List<Shower> {
  speeds = rng.sample([22.0, 33.0, 44.0, 55.0, 66.0], 3)
  var showers = List<Shower>()
  for index, busiest in rng.sample(hours.all, count) {
    source = choose_source(edit rng, month, showers)
    speed = speeds[index % speeds.size] + between(edit rng, -1.0, 1.0)
    showers.push(Shower { source, speed, busiest })
  }

  showers
}

// Of several places that are up all night, picks the one that's farthest from the other sources.
fn choose_source(edit rng: Rng, month: Month, others: [Shower]) -> Direction {
  var places = List<Direction>()
  while places.size < 8 {
    altitude = rng.float().asin().to_degrees()
    place = month.horizon(0.0).direction(Bearing { azimuth: 360.0 * rng.float(), altitude })
    if is_up_all_night(place, month) { places.push(place) }
  }

  places.max_by(place => others.map(other => separation(other.source, place)).min() else 0.0)
    else panic("there are eight places")
}

fn is_up_all_night(place: Direction, month: Month) -> Bool {
  for time in 0..=hour_count {
    if month.horizon(F64(time)).altitude(place) < 12.0 { return false }
  }

  true
}

// When and where the middle of a meteor's path is.
data Spot { hour: Hour, time: F64, place: Direction } where F64(hour) < time < F64(hour + 1)

// Spreads spots evenly over the sky, as a sunflower does its seeds. Wherever the camera points it
// then gets a fair share, which pure chance would often deny it.
fn scatter(edit rng: Rng, month: Month, hour: Hour, count: Size) -> List<Spot> {
  golden_angle = 137.50776
  first_azimuth = 360.0 * rng.float()
  var spots = List<Spot>()
  for i in 0..count {
    share = (F64(i) + rng.float()) / F64(count)
    height = sine(lowest_altitude) * (1.0 - share) + share
    azimuth = first_azimuth + F64(i) * golden_angle + between(edit rng, -6.0, 6.0)
    time = F64(hour) + between(edit rng, 0.01, 0.99)
    bearing = Bearing { azimuth, altitude: height.asin().to_degrees() }
    spots.push(Spot { hour, time, place: month.horizon(time).direction(bearing) })
  }

  spots
}

// Returns none if the spot is too near the shower's source, or too far from it.
fn member_at(edit rng: Rng, spot: Spot, showers: [Shower], index: Size) -> Meteor? {
  claim if result is some(meteor) { is_true_to_origin(meteor, showers) }

  shower = showers[index]
  distance = separation(shower.source, spot.place)
  if not (nearest_to_source <= distance <= farthest_from_source) { return none }
  circle = try GreatCircle.through(shower.source, spot.place)

  // A meteor near its source is coming almost straight at us, so it looks short.
  length = 1.5 + side_on_length(edit rng, shower.speed) * sine(distance)
  path = circle.arc(distance - length / 2.0, distance + length / 2.0)

  // The prover can't follow sines this large, so it's told by a check.
  if not path.leads_away_from(shower.source) { panic("a meteor flies away from its source") }
  spot.meteor(edit rng, :shower(index), path, shower.speed)
}

fn stray_at(edit rng: Rng, spot: Spot) -> Meteor {
  speed = between(edit rng, 15.0, 71.0)
  length = 1.5 + side_on_length(edit rng, speed) * between(edit rng, 0.4, 1.0)
  path = GreatCircle.leaving(spot.place, 360.0 * rng.float()).arc(-length / 2.0, length / 2.0)
  spot.meteor(edit rng, :stray, path, speed)
}

fn Spot.meteor(self, edit rng: Rng, origin: Origin, path: Path, speed: Speed) -> Meteor {
  Meteor { origin, hour: @hour, time: @time, path, speed, brightness: rng.float().powi(3) }
}

fn side_on_length(edit rng: Rng, speed: F64) -> F64 {
  (5.5 + speed / 10.0) * between(edit rng, 0.7, 1.4)
}

fn between(edit rng: Rng, low: F64, high: F64) -> F64 { low + (high - low) * rng.float() }

// How many meteors of this origin fell in each hour, over the whole sky.
pub fn Night.hourly_counts(self, origin: Origin) -> List<Size> {
  hours.all.map(hour => @meteors.count(meteor => meteor.origin == origin and meteor.hour == hour))
}

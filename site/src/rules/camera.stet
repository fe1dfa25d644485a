// The camera: where it may point, which meteors it catches, and what it measures of them.
import json { Json }
import random { Rng }
import ./horizon { Bearing }
import ./hours { Hour }
import ./night { Meteor, Month, Night, Path }
import ./sphere { Arc, Direction, GreatCircle, are_in_line, separation }
import ./weather { Clouds, is_hidden }

pub const field_radius = 20.0

// Any lower, and the frame would take in the trees.
pub const lowest_aim = night.lowest_altitude + field_radius

// The usual errors in a streak's direction, in degrees, and in its speed, in km/s.
pub const direction_error = 1.3
pub const speed_error = 1.5

// No error is more than this many times the usual one.
pub const worst_error = 2.5

// The camera stands on a tripod, so the stars drift through its frame.
pub data Aim { azimuth: F64, altitude: F64 }
  where 0.0 <= azimuth <= 360.0 and lowest_aim <= altitude <= 90.0

pub Aim is Json

pub fn Aim.nearest_to(bearing: Bearing) -> Aim {
  Aim {
    azimuth: bearing.azimuth.floor_mod(360.0),
    altitude: bearing.altitude.clamp(lowest_aim, 90.0),
  }
}

// The place among the stars that's in the middle of the frame at this time.
pub fn Aim.center(self, month: Month, time: F64) -> Direction {
  month.horizon(time).direction(Bearing { azimuth: @azimuth, altitude: @altitude })
}

// Such as "south-east, 45° up".
pub fn Aim.words(self) -> Text {
  if @altitude >= 85.0 { return "overhead" }
  points = [
    "north", "north-east", "east", "south-east", "south", "south-west", "west", "north-west",
  ]
  "{points[(@azimuth / 45.0).round().to_int_clamped(0, 8) % 8]}, {@altitude.to_fixed(0)}° up"
}

fn is_in_frame(meteor: Meteor, aim: Aim, month: Month) -> Bool {
  separation(meteor.path.middle(), aim.center(month, meteor.time)) <= field_radius
}

// Whether a meteor was caught, given the aim for each hour so far.
fn is_caught(meteor: Meteor, aims: [Aim], clouds: Clouds?, month: Month) -> Bool {
  meteor.hour < aims.size
    and is_in_frame(meteor, aims[meteor.hour], month)
    and not is_hidden(meteor, clouds, month)
}

pub fn catches(night: Night, aims: [Aim], clouds: Clouds? = none) -> List<Meteor> {
  claim identical(result, caught_among(night.meteors, aims, clouds, night.month))

  night.meteors.filter(meteor => is_caught(meteor, aims, clouds, night.month))
}

pub spec fn caught_among(
  meteors: [Meteor],
  aims: [Aim],
  clouds: Clouds?,
  month: Month,
) -> [Meteor] {
  meteor = meteors.last() else return []
  earlier = caught_among(meteors[..meteors.size - 1], aims, clouds, month)
  is_framed = meteor.hour < aims.size and is_in_frame(meteor, aims[meteor.hour], month)
  if is_framed and not is_hidden(meteor, clouds, month) { earlier + [meteor] } else { earlier }
}

// A cloudy night catches just what the clear one would with the same aims, less the hidden meteors.
pub proof fn cloud_only_takes_away(meteors: [Meteor], aims: [Aim], clouds: Clouds?, month: Month) {
  claim identical(
    caught_among(meteors, aims, clouds, month),
    caught_among(meteors, aims, none, month).filter(meteor => not is_hidden(meteor, clouds, month)),
  )

  if meteors.size > 0 {
    cloud_only_takes_away(meteors[..meteors.size - 1], aims, clouds, month)
  }
}

// How many meteors crossed the ring behind cloud.
pub fn count_hidden(night: Night, aims: [Aim], clouds: Clouds?) -> Size {
  claim result + caught_among(night.meteors, aims, clouds, night.month).size
    == caught_among(night.meteors, aims, none, night.month).size

  var hidden = 0
  for at, meteor in night.meteors {
    invariant hidden + caught_among(night.meteors[..at], aims, clouds, night.month).size
      == caught_among(night.meteors[..at], aims, none, night.month).size

    if is_caught(meteor, aims, none, night.month) and is_hidden(meteor, clouds, night.month) {
      hidden += 1
    }
  }

  hidden
}

// The notebook names a streak by its position, so exposing an hour must only add to the end.
pub proof fn streaks_keep_their_numbers(
  night: Night,
  aims: [Aim],
  more_aims: [Aim],
  clouds: Clouds?,
) {
  require aims.size <= more_aims.size and identical(more_aims[..aims.size], aims)
  claim if catches(night, aims, clouds) returns before
      and catches(night, more_aims, clouds) returns after {
    before.size <= after.size and identical(after[..before.size], before)
  }

  later_catches_go_last(night.meteors, aims, more_aims, clouds, night.month)
}

proof fn later_catches_go_last(
  meteors: [Meteor],
  aims: [Aim],
  more_aims: [Aim],
  clouds: Clouds?,
  month: Month,
) {
  require aims.size <= more_aims.size and identical(more_aims[..aims.size], aims)
  require every at in 1..meteors.size { meteors[at - 1].hour <= meteors[at].hour }

  spec before = caught_among(meteors, aims, clouds, month)
  spec after = caught_among(meteors, more_aims, clouds, month)
  claim before.size <= after.size and identical(after[..before.size], before)
  claim if meteors.last() is some(last) and last.hour < aims.size { before.size == after.size }

  if meteors.size > 0 {
    later_catches_go_last(meteors[..meteors.size - 1], aims, more_aims, clouds, month)
  }
}

// What the camera records of a meteor, which leaves out where it came from. The track starts in the
// middle of the streak, and heads back the way that the meteor came.
pub data Streak {
  hour: Hour,
  time: F64,
  track: GreatCircle,
  length: F64,
  speed: Int,
  brightness: F64,
}

// The errors are seeded by the meteor's time, so measuring it again gives the same streak.
pub fn measure(meteor: Meteor) -> Streak {
  claim result.hour == meteor.hour and result.time == meteor.time
  claim identical((result.length, result.brightness), (meteor.path.length(), meteor.brightness))
  claim (F64(result.speed) - meteor.speed).abs() <= 4.26
  claim follows(result.track, meteor.path)

  var rng = random.new(meteor.time.bits())
  twist = direction_error * draw_error(edit rng)
  speed = meteor.speed + speed_error * draw_error(edit rng)
  Streak {
    hour: meteor.hour,
    time: meteor.time,
    track: track_of(meteor.path, twist),
    length: meteor.path.length(),
    speed: speed.round().to_int_clamped(),
    brightness: meteor.brightness,
  }
}

// A multiple of the usual error.
type Error = F64 where it.abs() <= worst_error

fn draw_error(edit rng: Rng) -> Error { rng.normal().clamp(-worst_error, worst_error) }

fn track_of(path: Path, twist: F64) -> GreatCircle {
  claim if twist.abs() <= 3.25 { follows(result, path) }

  middle = path.middle()
  exact = GreatCircle.through(middle, path.start) else panic("every meteor has a length")
  track = exact.twisted(twist)
  prove are_in_line(path.start, path.end, path.start)
  prove every place: Direction {
    if twist.abs() <= 3.25 and are_in_line(path.start, path.end, place) {
      track.offset(place) <= 0.057
        and if identical(place, path.start) { track.heading.dot(place) > 0.0 }
    }
  } by {
    sphere.middle_is_in_line(path, place)
    sphere.through_is_in_line(middle, path.start, place)
    sphere.twist_is_slight(exact, twist, place)
  }

  track
}

// The track leaves the path's middle toward its start, and passes within 3.27 degrees of every
// place on the path's own great circle. A shower's source is such a place.
spec fn follows(track: GreatCircle, path: Path) -> Bool {
  identical(track.origin, path.middle())
    and track.heading.dot(path.start) > 0.0
    and every place: Direction {
      if are_in_line(path.start, path.end, place) { track.offset(place) <= 0.057 }
    }
}

// At any hour, the track of a shower's meteor passes within 3.27 degrees of that shower's source.
pub proof fn track_passes_its_source(night: Night, at: Size, shower: Size) {
  require at < night.meteors.size and night.meteors[at].origin == :shower(shower)
  claim if measure(night.meteors[at]) returns streak {
    streak.track.offset(night.showers[shower].source) <= 0.057
  }
}

pub fn Streak.path(self) -> Arc { @track.arc(@length / 2.0, -@length / 2.0) }

// A track is followed a little farther back than a source can be.
pub const track_length = night.farthest_from_source + 5.0

// The tangent of the angle by which a track goes on past its heading.
const overshoot = (track_length - 90.0).to_radians().tan()

// Whether the track, followed backward from the streak, passes this close to a place. It works on
// sines and not on angles, which the prover couldn't follow.
pub fn leads_back_to(track: GreatCircle, place: Direction, within: F64) -> Bool {
  (at_streak, behind) = (place.dot(track.origin), place.dot(track.heading))
  is_along = behind > 0.0 and at_streak >= -overshoot * behind
  is_along and place.dot(track.pole()).abs() <= sphere.sine(within)
}

// A track leads back to the places that are within 5 degrees of it, and up to 105 degrees behind
// its streak, and to no others. `closeness` is the squared cosine of the miss, which is 0.992404 at
// 5 degrees, and 0.26795 is the tangent of the 15 degrees that are beyond the heading.
pub proof fn leading_back_is_as_it_says(track: GreatCircle, place: Direction) {
  spec (at_streak, behind) = (place.dot(track.origin), place.dot(track.heading))
  spec closeness = at_streak * at_streak + behind * behind
  claim if leads_back_to(track, place, 5.0) returns true {
    closeness >= 0.99238 and behind > 0.0 and at_streak >= -0.268 * behind - 1e-9
  }

  claim if leads_back_to(track, place, 5.0) returns false {
    closeness <= 0.99243 or behind <= 0.0 or at_streak <= -0.2679 * behind + 1e-9
  }

  prove 0.087155 <= sphere.sine(5.0) <= 0.087156
  sphere.unit_dot_is_small(place, place)
  if track.pole() returns pole {
    sphere.frame_expands(track.origin, track.heading, pole, place, place)
  }
}

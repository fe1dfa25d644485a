// The clouds of a cloudy night. They drift over the ground, and take no part in the stars' turning.
import json { Json }
import ./horizon { Bearing, Horizon }
import ./night { Meteor, Month, NightNumber }
import ./sphere { Direction, GreatCircle, separation }

pub table Weather | title: Str {
  clear           | "Clear"
  cloudy          | "Cloudy"
}

pub Weather is Json

pub const cloud_radius = 40.0
pub const cloud_count = 6
const degrees_an_hour = 20.0

// How far a cloud's middle keeps from the circle that passes overhead.
const degrees_aside = 30.0

// `wind` is the bearing that the wind comes from. `at_dusk` is how far past rising the first cloud
// is then, which is one of those on the left.
pub type Clouds { wind: Int, at_dusk: Int }

pub fn Clouds.new(number: NightNumber) -> Clouds {
  Clouds { wind: 47 * number % 360, at_dusk: 10 * number % 360 }
}

// So there are just 360 nights' worth of cloud to test.
pub proof fn clouds_repeat(number: NightNumber, other: NightNumber) {
  claim if number % 360 == other % 360 { identical(Clouds(number), Clouds(other)) }
}

// A cloud's middle is the circle's origin, and its heading is the way that the cloud is drifting.
pub type Cloud = GreatCircle

// Where the clouds are at a time, as they'd stand over a horizon. To find them among the stars,
// give the horizon of that same time.
pub fn Clouds.over(self, horizon: Horizon, time: F64) -> List<Cloud> {
  level = Bearing { azimuth: F64(@wind), altitude: 0.0 }
  overhead = GreatCircle { origin: horizon.direction(level), heading: horizon.zenith }
  left = horizon.direction(Bearing { ..level, azimuth: level.azimuth - 90.0 })
  List.filled_by(cloud_count, index => {
    risen = F64(@at_dusk) + degrees_an_hour * time + 360.0 * F64(index) / F64(cloud_count)
    leftward = GreatCircle { origin: overhead.at(risen), heading: left }
    GreatCircle {
      origin: leftward.at(if index % 2 == 0 { degrees_aside } else { -degrees_aside }),
      heading: overhead.at(risen + 90.0),
    }
  })
}

// Whether a place among the stars is in a cloud at this time.
pub fn Clouds.cover(self, place: Direction, month: Month, time: F64) -> Bool {
  @over(month.horizon(time), time).any(cloud => separation(cloud.origin, place) <= cloud_radius)
}

// A clear night has no clouds.
pub fn is_hidden(meteor: Meteor, clouds: Clouds?, month: Month) -> Bool {
  claim if clouds is none { not result }

  clouds is some(drifting) and drifting.cover(meteor.path.middle(), month, meteor.time)
}

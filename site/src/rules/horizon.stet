// The sky's turning. Everything else is kept among the stars, so it's the horizon that moves.
import ./sphere { Direction, GreatCircle, cosine, sine }

pub const latitude = 50.0

// The sky turns a little more than once a day, since the Earth also goes round the Sun.
const sky_hours_per_hour = 1.0027379

// A way to look from the ground. The azimuth goes from north through east.
pub data Bearing { azimuth: F64, altitude: F64 }

// Where the observer's compass points and zenith are among the stars, at one moment.
pub data Horizon { north: Direction, east: Direction, zenith: Direction }

// The horizon `hours_later` than the moment when this right ascension was overhead.
pub fn Horizon.new(right_ascension: F64, hours_later: F64) -> Horizon {
  zenith = sphere.place(right_ascension + hours_later * sky_hours_per_hour, latitude)
  north = GreatCircle.leaving(zenith, 0.0).heading
  Horizon { north, east: north.cross(zenith), zenith }
}

pub fn Horizon.direction(self, bearing: Bearing) -> Direction {
  level = @north * cosine(bearing.azimuth) + @east * sine(bearing.azimuth)
  level * cosine(bearing.altitude) + @zenith * sine(bearing.altitude)
}

pub fn Horizon.altitude(self, at: Direction) -> F64 { 90.0 - sphere.separation(at, @zenith) }

pub fn Horizon.bearing(self, at: Direction) -> Bearing {
  azimuth = at.dot(@east).atan2(at.dot(@north)).to_degrees().floor_mod(360.0)
  Bearing { azimuth, altitude: @altitude(at) }
}

// The ways of aiming that the tests share, both those of the rules and those of the page.
import ./camera { Aim }

// Where the camera should start. The page has its own copy, which the tests check against this.
pub const starting_aim = Aim { azimuth: 150.0, altitude: 55.0 }

// The camera is left where it starts.
pub fn still_aims(hour_count: Size) -> List<Aim> { List.filled(hour_count, starting_aim) }

// Aims that catch each of the first night's showers from several sides.
pub fn roving_aims(hour_count: Size) -> List<Aim> {
  List.filled_by(hour_count, hour => Aim { azimuth: F64(hour * 135 % 360), altitude: 55.0 })
}

// Aims that follow the gaps in the first night's cloud.
pub const gap_aims: List<Aim> = [
  (35.0, 60.0), (185.0, 50.0), (210.0, 60.0), (110.0, 35.0),
  (90.0, 55.0), (70.0, 60.0), (175.0, 35.0), (5.0, 50.0),
].map(((azimuth, altitude)) => Aim { azimuth, altitude })

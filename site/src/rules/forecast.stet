// How much of the camera's ring will be clear of cloud. This is told nothing of the meteors.
import math { pi }
import ./camera { Aim, field_radius }
import ./horizon { Bearing, Horizon }
import ./hours { Hour }
import ./sphere { cosine, separation, sine }
import ./weather { Clouds, cloud_radius }

pub type Percent = Int where 0 <= it <= 100

// The best aim for any hour is about this clear.
pub const best_gap = 70

// The hour is averaged over this many moments.
const moments = 30

// The part of the ring's area that's free of cloud, averaged over an hour.
pub fn clear_share(clouds: Clouds, aim: Aim, hour: Hour) -> Percent {
  // The camera and the clouds both go by the ground, so any horizon gives the same answer.
  ground = Horizon(0.0, 0.0)
  center = ground.direction(Bearing { azimuth: aim.azimuth, altitude: aim.altitude })
  var covered = 0.0
  for moment in 0..moments {
    time = F64(hour) + (F64(moment) + 0.5) / F64(moments)

    // No two clouds overlap, so what they cover adds up.
    for cloud in clouds.over(ground, time) { covered += overlap(separation(center, cloud.origin)) }
  }

  (100.0 * (1.0 - covered / F64(moments))).round().to_int() else panic("a share is a number")
}

// The part of the ring that one cloud covers, when their middles are this far apart. Its area
// follows from the triangle of the two middles and a place where their edges cross.
fn overlap(distance: F64) -> F64 {
  if distance >= cloud_radius + field_radius { return 0.0 }
  if distance <= cloud_radius - field_radius { return 1.0 }
  at_crossing = corner(field_radius, cloud_radius, distance)
  at_ring = corner(field_radius, distance, cloud_radius)
  at_cloud = corner(cloud_radius, distance, field_radius)
  half_area = pi - at_crossing - at_ring * cosine(field_radius) - at_cloud * cosine(cloud_radius)
  half_area / (pi * (1.0 - cosine(field_radius)))
}

// The angle between two sides of a triangle on the sphere, in radians. Where the triangle is nearly
// flat, rounding can take its cosine just past 1.
fn corner(a: F64, b: F64, opposite: F64) -> F64 {
  ((cosine(opposite) - cosine(a) * cosine(b)) / (sine(a) * sine(b))).clamp(-1.0, 1.0).acos()
}

// Paints the clouds, and where they're going.
import browser
import random
import ../rules/sphere { Direction }
import ../rules/weather { Cloud, cloud_radius }
import ../sky/lens { Lens }
import ./pen { Pen, add_circle, dot }

// A cloud fades out from this many degrees inside its true edge to as many outside.
const softness = 3.0

// They're kept dark, so that faint tracks still show over them.
const body_color = "47 54 76"

// A soft patch that drifts with its cloud. It's `out` degrees from the middle, at an angle to the
// cloud's heading. `color` is the inside of an rgb().
data Puff { angle: F64, out: F64, radius: F64, color: Text, strength: F64 }

// Each cloud has puffs of its own.
const puffs: List<List<Puff>> = List.filled_by(weather.cloud_count, heap_up)

fn heap_up(seed: Int) -> List<Puff> {
  var rng = random.new(u64(seed)), heap = List<Puff>()

  // Billows round the edge, which reach no farther out than its softness.
  for step in 0..36 {
    radius = 3.5 + 6.0 * rng.float()
    heap.push(Puff {
      angle: 10.0 * (F64(step) + rng.float()),
      out: cloud_radius + softness * rng.float() - radius,
      radius,
      color: if rng.float() < 0.5 { "88 97 124" } else { "62 70 95" },
      strength: 0.3 + 0.3 * rng.float(),
    })
  }

  // Light and shade within.
  for step in 0..36 {
    radius = 6.0 + 7.0 * rng.float()
    heap.push(Puff {
      angle: 137.5 * F64(step),
      out: (cloud_radius - radius) * (F64(step + 1) / 36.0).sqrt(),
      radius,
      color: if rng.float() < 0.5 { "92 101 128" } else { "28 34 54" },
      strength: 0.2 + 0.25 * rng.float(),
    })
  }

  heap
}

// The ground hides a cloud that's wholly below the horizon.
fn is_up(lens: Lens, cloud: Cloud) -> Bool { lens.horizon.altitude(cloud.origin) > -cloud_radius }

pub fn paint(pen: Pen, lens: Lens, clouds: [Cloud]) {
  for index, cloud in clouds {
    if not is_up(lens, cloud) { continue }
    paint_patch(
      pen,
      lens,
      cloud.origin,
      cloud_radius - softness,
      cloud_radius + softness,
      body_color,
      0.8,
    )
    for puff in puffs[index] {
      place = cloud.twisted(puff.angle).at(puff.out)
      if lens.horizon.altitude(place) < -puff.radius { continue }
      paint_patch(pen, lens, place, 0.25 * puff.radius, puff.radius, puff.color, puff.strength)
    }
  }
}

// The patch is even out to `solid` degrees from a place, and has faded away at `reach`.
fn paint_patch(
  pen: Pen,
  lens: Lens,
  place: Direction,
  solid: F64,
  reach: F64,
  color: Str,
  strength: F64,
) {
  ((from, inner), (to, outer)) = (lens.circle(place, solid), lens.circle(place, reach))
  fade = pen.create_radial_gradient(from.x, from.y, inner, to.x, to.y, outer)
  fade.add_color_stop(0, "rgb({color} / {strength})")
  fade.add_color_stop(1, "rgb({color} / 0)")
  pen.fill_style = fade
  dot(pen, to, outer)
}

pub fn paint_outlines(pen: Pen, lens: Lens, clouds: [Cloud]) {
  pen.begin_path()
  for cloud in clouds {
    if not is_up(lens, cloud) { continue }
    (center, radius) = lens.circle(cloud.origin, cloud_radius)
    add_circle(pen, center, radius)
  }

  pen.stroke_style = "rgb(205 220 255 / 0.7)"
  pen.line_width = 1.25
  pen.set_line_dash([7, 6])
  pen.stroke()
  pen.set_line_dash(List<F64>())
}

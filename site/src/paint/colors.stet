// Color means speed everywhere on the page, from red for slow to violet for fast.

pub fn hue(speed: F64) -> F64 { (35.0 + (speed - 22.0) * 6.0).clamp(15.0, 320.0).round() }

pub fn of_speed(speed: F64, opacity: F64 = 1.0) -> Text {
  "oklch(0.8 0.15 {hue(speed)} / {opacity})"
}

pub const brass = "#f2b866"
pub const warning = "#ffab85"

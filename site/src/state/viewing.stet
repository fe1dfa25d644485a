// How the sky is being looked at.
import vectors { vec2 }
import ../sky/lens { Lens, Point }
import ./session
import ./watch

// The canvas's size, in CSS pixels.
pub var size = vec2(0.0, 0.0)

pub fn resize(to: Point) { @size = to }

pub live lens = Lens.fitted(session.sky.month.horizon(watch.now), @size, 0.0)

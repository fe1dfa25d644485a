// Paints the developed picture as a print to keep, with a caption.
import browser
import vectors { vec2 }
import ../rules/hours
import ../rules/night { Night }
import ../sky/atlas { Star }
import ../sky/lens { Lens }
import ./backdrop { Backdrop }
import ./exposure { Exposure }
import ./pen { fresh_pen, label }

const size = vec2(1200.0, 860.0)
const pixel_ratio = 2.0

// The print has a lens of its own, so it shows all of the sky however the page is turned or zoomed.
pub fn make(scene: Exposure, night: Night, stars: [Star], caption: Str) -> Blob? {
  canvas = document.create_element("canvas")
  pen = try fresh_pen(canvas, size, pixel_ratio)
  lens = Lens.fitted(night.month.horizon(hours.middle), size - vec2(0.0, 60.0), 1.0)
  backdrop.paint(pen, Backdrop { lens, size, ground: 0.0, figures: 0.0, twilight: 0.0 }, stars)
  exposure.paint(pen, Exposure { ..scene, lens }, night.meteors)
  pen.text_align = :left
  pen.font = "26px Georgia, serif"
  label(pen, "Where the Meteors Begin", vec2(32.0, size.y - 62.0), "#e8ecfb")
  pen.font = "14px system-ui, sans-serif"
  label(pen, caption, vec2(32.0, size.y - 34.0), "#9aa7cf")
  await canvas.blob("image/png")
}

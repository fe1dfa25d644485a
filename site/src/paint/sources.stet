// Paints where the sources are thought to be.
import browser
import vectors { vec2 }
import ../rules/fit { Estimate }
import ../rules/notebook { Group }
import ../rules/sphere { Direction }
import ../sky/lens { Lens }
import ./colors
import ./pen { Pen, add_cross, add_line, dot, label }

pub data Guess { group: Group, estimate: Estimate, is_firm: Bool, is_active: Bool }

// The ellipse in which the source may lie. It's dashed, and says so, if it isn't to be trusted.
pub fn paint_guess(pen: Pen, lens: Lens, guess: Guess) {
  if not lens.reaches(guess.estimate.source) { return }
  color = if guess.is_firm { "#ffffff" } else { colors.warning }
  pen.global_alpha = if guess.is_active { 1.0 } else { 0.6 }
  pen.begin_path()
  add_line(pen, lens, List.filled_by(73, i => guess.estimate.doubt.edge(F64(i) * 5.0)))
  pen.fill_style = if guess.is_firm { "rgb(4 6 13 / 0.5)" } else { "rgb(255 140 90 / 0.16)" }
  pen.fill()
  pen.stroke_style = color
  pen.line_width = 1.5
  if not guess.is_firm { pen.set_line_dash([5, 5]) }
  pen.stroke()
  pen.set_line_dash(List<F64>())

  center = lens.point(guess.estimate.source)
  pen.fill_style = color
  dot(pen, center, 2.0)
  pen.font = "600 14px system-ui, sans-serif"
  words = if guess.is_firm { guess.group.letter } else { "{guess.group.letter}?" }
  label(pen, words, center + vec2(20.0, -18.0), color)
  pen.global_alpha = 1
}

// The player's answer for a group's source.
pub data Pin { group: Group, place: Direction }

// A mark that's drawn within this many pixels of its group's fit goes by the fit's letter.
const same_spot = 6.0

pub fn paint_pin(pen: Pen, lens: Lens, pin: Pin, guesses: [Guess]) {
  if not lens.reaches(pin.place) { return }
  center = lens.point(pin.place)
  pen.begin_path()
  add_cross(pen, center, 4.0, 13.0)
  pen.stroke_style = "#04060d"
  pen.line_width = 5
  pen.stroke()
  pen.stroke_style = colors.brass
  pen.line_width = 2
  pen.stroke()
  own = guesses.first_where(guess => guess.group == pin.group)
  if own is some(guess) and (lens.point(guess.estimate.source) - center).length() <= same_spot {
    return
  }

  pen.font = "600 14px system-ui, sans-serif"
  label(pen, pin.group.letter, center + vec2(-16.0, -16.0), colors.brass)
}

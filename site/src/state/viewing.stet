// How the sky is being looked at. Nothing here changes the game.
import vectors { vec2 }
import extra/gestures { Motion }
import extra/zoomable/zoom { Extent, Zoom }
import ../rules/hours
import ../sky/lens { Lens, Point }
import ./session
import ./watch

pub const most_zoom = 8.0

// The sky as it is now, or as it is at another time, or a chart of all that rises and sets.
pub type Outlook = present | turned(time: F64) | chart

pub var outlook = usual_outlook()
pub var zoomed = Zoom()

// The canvas's size, in CSS pixels.
pub var size = vec2(0.0, 0.0)

pub live time = match @outlook {
  :present => watch.now
  :turned(time) => time
  :chart => hours.middle
}

// The lens glides after the outlook. `openness` is 1 for the chart, where the ground has gone.
pub data Pose { time: F64, openness: F64 }

live wanted = Pose { time: @time, openness: if @outlook == :chart { 1.0 } else { 0.0 } }
pub var pose = @wanted

pub live lens = magnified(Lens.fitted(session.month.horizon(@pose.time), @size, @pose.openness))

fn magnified(whole: Lens) -> Lens {
  middle = vec2(@zoomed.x, @zoomed.y).times(@size)
  center = @size / 2.0 + (whole.center - middle) * @zoomed.scale
  Lens { ..whole, center, radius: whole.radius * @zoomed.scale }
}

fn usual_outlook() -> Outlook {
  if watch.phase == :watching { :present } else { :chart }
}

pub fn look(outlook: Outlook) { @outlook = outlook }

pub fn toggle_chart() {
  if not watch.is_exposing {
    @outlook = if @outlook == :chart { :present } else { :chart }
  }
}

pub fn resize(to: Point) { @size = to }

pub fn follow(motion: Motion) {
  @zoomed.follow(motion, Extent(@size.x, @size.x), Extent(@size.y, @size.y), most_zoom)
}

// A factor of 0 zooms all the way out.
pub fn zoom_by(factor: F64) {
  follow(Motion { x: @size.x / 2.0, y: @size.y / 2.0, scale: factor })
}

pub live is_narrow = @size.x < 560.0

pub fn reset_view() {
  @outlook = usual_outlook()

  // A phone would show the whole chart too small, and its far edges are nearly empty until the
  // night is developed.
  @zoomed = Zoom(scale: if @is_narrow and watch.phase == :dawn { 1.4 } else { 1.0 })
}

task follow_outlook {
  loop {
    await until @pose != @wanted
    if watch.prefers_stillness() { @pose = @wanted } else { await glide() }
  }
}

fn glide() {
  var last_frame = await Window.next_frame()
  while @pose != @wanted {
    frame = await Window.next_frame()
    share = 1.0 - ((last_frame - frame) / 130.0).exp()
    last_frame = frame
    @pose = Pose {
      time: approach(@pose.time, @wanted.time, share),
      openness: approach(@pose.openness, @wanted.openness, share),
    }
  }
}

fn approach(from: F64, to: F64, share: F64) -> F64 {
  if from.is_near(to, 0.002) { to } else { from + (to - from) * share }
}

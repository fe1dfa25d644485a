// The passing of the night. An hour is saved as soon as the shutter opens, so a reload can't take
// it back. It's then played out, and the page shows only what has happened so far.
import ../rules/camera { Aim }
import ../rules/forecast { Percent }
import ../rules/game { Phase }
import ../rules/hours { Hour }
import ./session

const seconds_an_hour = 4.0

// A track takes this much of an hour to grow back from its streak.
pub const growing_time = 0.2

// Every night begins with this, so that friends start alike.
const first_aim = Aim { azimuth: 150.0, altitude: 55.0 }

// Where the camera will point for the next hour.
pub var aim = saved_aim()

fn saved_aim() -> Aim { session.game.aims.last() else first_aim }

// While an hour is played out, this runs through it and a little beyond, to let the tracks grow.
pub var playhead: F64? = none

pub live is_exposing = @playhead is not none
pub live exposed = F64(session.game.aims.size)
pub live now = min(@playhead else @exposed, @exposed)
pub live phase: Phase = if @is_exposing { :watching } else { session.game.phase() }

live seen_count = session.evidence.streaks.count(streak => streak.time <= @now)
pub live streaks = session.evidence.streaks[..@seen_count].list()

// The hour that the camera is being aimed for.
pub live coming_hour: Hour? = if @is_exposing { none } else { Hour.of(session.game.aims.size) }

// The aim's clear share for that hour, on a cloudy night.
pub fn coming_share() -> Percent? {
  forecast.clear_share(try session.clouds, @aim, try @coming_hour)
}

pub fn point_camera(to: Aim) {
  if not @is_exposing { @aim = to }
}

// Puts the camera back where it was for the last exposed hour, or at dusk where every night begins.
pub fn reset_aim() { @aim = saved_aim() }

pub fn prefers_stillness() -> Bool { Window.matches_media("(prefers-reduced-motion: reduce)") }

pub action expose() {
  skip if running

  if @phase != :watching { return }
  var time = @now
  end = time + 1.0 + growing_time
  if not session.expose(@aim) or prefers_stillness() { return }
  @playhead = time
  var last_frame = await Window.next_frame()
  while time < end {
    frame = await Window.next_frame()

    // A hidden tab gets no frames, so a long gap counts as a short one.
    time += min(frame - last_frame, 250.0) / 1000.0 / seconds_an_hour
    last_frame = frame
    @playhead = time
  }

  @playhead = none

  // This action runs a moment longer, so that a late press of Skip ahead doesn't spend another
  // hour.
  await sleep(400ms)
}

pub fn skip_ahead() {
  expose.stop()
  @playhead = none
}

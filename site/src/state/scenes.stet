// Gathers what the painters need from the rest of the state.
import ../paint/backdrop { Backdrop }
import ../paint/meteors { flash_time }
import ../paint/overlay { Frame, Overlay, Trace }
import ../rules/camera { Streak }
import ../rules/hours
import ../rules/night { Meteor }
import ./session
import ./viewing
import ./watch

pub live scenery = Backdrop {
  lens: viewing.lens,
  size: viewing.size,
  ground: 1.0,
  figures: 1.0,
  twilight: (watch.now - (hours.dawn - 1.5)).clamp(0.0, 1.5) / 1.5,
}

pub live work = Overlay {
  lens: viewing.lens,
  traces: watch.streaks.map(streak => Trace { streak, reach: grown_reach(streak) }),
  frame: frame(),
  now: watch.playhead else watch.now,
  flashes: flashes(),
}

fn grown_reach(streak: Streak) -> F64 {
  playhead = watch.playhead else return camera.track_length
  camera.track_length * min((playhead - streak.time) / watch.growing_time, 1.0)
}

fn frame() -> Frame? {
  if watch.phase != :watching { return none }
  Frame { center: watch.aim.center(session.sky.month, watch.now), is_open: watch.is_exposing }
}

// The meteors that are in the air, anywhere in the sky.
fn flashes() -> List<Meteor> {
  playhead = watch.playhead else return []
  session.sky.meteors.filter(meteor => playhead - flash_time < meteor.time <= watch.now)
}

// Gathers what the painters need from the rest of the state.
import ../paint/backdrop { Backdrop }
import ../paint/meteors { flash_time }
import ../paint/overlay { Frame, Overlay, Trace }
import ../rules/camera { Streak }
import ../rules/hours
import ../rules/night { Meteor }
import ./session
import ./viewing
import ./watch

pub live scenery = Backdrop {
  lens: viewing.lens,
  size: viewing.size,
  ground: 1.0 - viewing.pose.openness,
  figures: 1.0,
  twilight: (viewing.pose.time - (hours.dawn - 1.5)).clamp(0.0, 1.5) / 1.5,
}

pub live work = Overlay {
  lens: viewing.lens,
  traces: watch.streaks.map(streak => Trace { streak, reach: grown_reach(streak) }),
  frame: frame(),
  now: watch.playhead else watch.now,
  flashes: flashes(),
}

fn grown_reach(streak: Streak) -> F64 {
  playhead = watch.playhead else return camera.track_length
  camera.track_length * min((playhead - streak.time) / watch.growing_time, 1.0)
}

// Turned back to an hour that's over, the sky shows where the camera pointed then.
fn frame() -> Frame? {
  aim = match viewing.outlook {
    :chart => return none
    :turned(time) if time < watch.exposed => session.game.aims[time.to_int_clamped()]
    _ if watch.phase == :watching => watch.aim
    else => return none
  }

  Frame { center: aim.center(session.sky.month, viewing.pose.time), is_open: watch.is_exposing }
}

// The meteors that are in the air, anywhere in the sky.
fn flashes() -> List<Meteor> {
  playhead = watch.playhead else return []
  session.sky.meteors.filter(meteor => playhead - flash_time < meteor.time <= watch.now)
}

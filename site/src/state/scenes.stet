// Gathers what the painters need from the rest of the state.
import ../paint/backdrop { Backdrop }
import ../paint/exposure { Exposure }
import ../paint/meteors { flash_time }
import ../paint/overlay { Cursor, Frame, Look, Overlay, Trace }
import ../paint/sources { Guess, Pin }
import ../rules/camera { Streak }
import ../rules/evidence { Flash }
import ../rules/hours
import ../rules/notebook { Group }
import ../rules/summary { Summary }
import ../rules/weather { Cloud }
import ../sky/atlas
import ./ending
import ./pointing
import ./session
import ./sorting
import ./viewing
import ./watch

pub live faint_stars = atlas.faint_stars(3600)

pub live scenery = Backdrop {
  lens: viewing.lens,
  size: viewing.size,
  ground: 1.0 - viewing.pose.openness,
  figures: if watch.phase == :developed { 0.0 } else { 1.0 },
  twilight: (viewing.pose.time - (hours.dawn - 1.5)).clamp(0.0, 1.5) / 1.5,
  clouds: if watch.phase == :developed { [] } else { clouds_at(viewing.pose.time) },
  coming_clouds: if viewing.outlook == :present and watch.coming_hour is some(hour) {
    clouds_at(F64(hour + 1))
  } else {
    []
  },
}

// The clouds of any time go over the ground that's shown, as the camera does.
fn clouds_at(time: F64) -> List<Cloud> {
  session.clouds.map(clouds => clouds.over(viewing.lens.horizon, time)) else []
}

pub live work = Overlay {
  lens: viewing.lens,
  traces: List.filled_by(watch.streaks.size, trace_of),
  guesses: sorting.summaries.filter_map(guess_of),
  pins: @pins,
  cursor: cursor(),
  frame: frame(),
  now: watch.playhead else watch.now,
  flashes: flashes(),
}

// Under the horizon of one moment, the picture keeps to the hour round that moment.
pub live picture = Exposure {
  lens: viewing.lens,
  from: if viewing.outlook == :chart { 0.0 } else { viewing.pose.time - 0.5 },
  until: if viewing.outlook == :chart { ending.developed_until } else { viewing.pose.time + 0.5 },
  spotlight: ending.spotlight,
  showers: ending.showers,
  is_labeled: ending.developed_until == hours.dawn,
  pins: @pins,
}

live pins = session.game.groups().filter_map(group => {
  session.book.answer(group).source.map(place => Pin { group, place })
})

fn trace_of(at: Size) -> Trace {
  (streak, group) = (watch.streaks[at], session.book.group_of(at))
  look: Look = if pointing.offered.has(at) {
    :offered
  } else if not sorting.band.has(streak.speed) {
    :muted
  } else if group is none {
    :loose
  } else if group == sorting.group {
    :active
  } else {
    :filed
  }

  Trace { streak, look, group, reach: min(grown_reach(streak), needed_reach(streak, look)) }
}

// Once it's known where a track leads, the rest of it would only be clutter.
fn needed_reach(streak: Streak, look: Look) -> F64 {
  end = match look {
    :active => sorting.summary_of(sorting.group).firm_source()
    :offered if sorting.tool == :gather => pointing.cursor.map(point => viewing.lens.place(point))
    else => none
  }

  end.map(place => streak.track.distance_to(place) + 9.0) else camera.track_length
}

fn guess_of(summary: Summary) -> Guess? {
  Guess {
    group: summary.group,
    estimate: try summary.fit.estimate,
    is_firm: summary.fit.verdict == :firm,
    is_active: summary.group == sorting.group,
  }
}

fn cursor() -> Cursor? {
  point = try pointing.cursor
  if sorting.tool == :gather {
    place = viewing.lens.place(point)
    words = gathering_words(sorting.gatherable(place).size, sorting.destination(place))
    return Cursor { point, has_ring: true, words }
  }

  if sorting.tool == :mark {
    return Cursor { point, has_ring: false, words: "Mark {sorting.group.letter} here" }
  }

  if sorting.tool != :pick { return none }
  nearest = pointing.offered.first().map(at => watch.streaks[at])
  words = nearest.map(streak => "{streak.speed} km/s at {hours.clock(streak.time)}") else ""
  Cursor { point, has_ring: false, words }
}

fn gathering_words(count: Size, destination: Group?) -> Text {
  if count == 0 { return "" }
  group = destination else return "Can't add {count}: no empty group"
  "Add {count} to {group.letter}"
}

expect gathering_words(10, :b) == "Add 10 to B" and gathering_words(0, none) == ""
expect gathering_words(2, none) == "Can't add 2: no empty group"

fn grown_reach(streak: Streak) -> F64 {
  playhead = watch.playhead else return camera.track_length
  camera.track_length * min((playhead - streak.time) / watch.growing_time, 1.0)
}

// Turned back to an hour that's over, the sky shows where the camera pointed then.
fn frame() -> Frame? {
  aim = match viewing.outlook {
    :chart => return none
    :turned(time) if time < watch.exposed => session.game.aims[time.to_int_clamped()]
    _ if watch.phase == :watching => watch.aim
    else => return none
  }

  Frame { center: aim.center(session.month, viewing.pose.time), is_open: watch.is_exposing }
}

// The meteors that are in the air, anywhere in the sky.
fn flashes() -> List<Flash> {
  playhead = watch.playhead else return []
  session.evidence.flashes.filter(flash => playhead - flash_time < flash.time <= watch.now)
}

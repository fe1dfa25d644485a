// What can be said of a group from its streaks alone.
import ./camera { Streak, leads_back_to }
import ./fit { Fit }
import ./hours
import ./notebook { Group, Notebook }
import ./sphere { Direction }

part proofs/summary

// A streak is suspect if its speed is more than this from its group's, in km/s.
const speed_tolerance = 5

// `odd` is the streak that has the fit's odd track, and `speed` is the median of the rest. The
// `misfits` are those that Drop would take.
pub data Summary {
  group: Group,
  members: List<Int>,
  odd: Int?,
  speed: Int?,
  hourly: List<Size>,
  fit: Fit,
  misfits: List<Int>,
}

pub fn summarize(group: Group, book: Notebook, streaks: [Streak]) -> Summary {
  claim result.group == group and result.members == book.members(group, streaks.size)

  // The fit is of the group's own tracks, and takes no account of when they were caught.
  claim identical(result.fit, fit.fit(result.members.map(at => streaks[at].track)))

  // The speed is the median of all its streaks, or of the others if it has an odd track. That
  // track's own speed is no matter, as proofs/summary.stet shows.
  claim if result.odd is some(odd) {
    result.members.has(odd) and is_odd(streaks[odd], result.fit)
  } else {
    every at in result.members { not is_odd(streaks[at], result.fit) }
  }

  claim result.speed
    == median(result.members.filter(at => at != result.odd).map(at => streaks[at].speed))

  // Dropping the misfits takes the members that are wrong, and nothing else.
  claim are_misfits(
    result.misfits,
    result.members,
    streaks,
    result.odd,
    result.speed else 0,
    result.fit,
  )

  // However wrong the fit is, dropping the misfits never empties a group.
  claim result.members.is_empty() or any at in result.members { not result.misfits.has(at) }

  members = book.members(group, streaks.size)
  own = members.map(at => streaks[at])
  tracks = members.map(at => streaks[at].track)
  found = fit.fit(tracks)
  odd = members.first_where(at => found.singles_out(streaks[at].track))
  proof map_is(members, at => streaks[at].track)
  prove members.is_empty() or any at in members { at != odd }
  speed = speed_without(odd, members, streaks)
  misfits = misfits_among(members, streaks, odd, speed else 0, found)
  prove members.is_empty() or any at in members { not misfits.has(at) }
  Summary {
    group,
    members,
    odd,
    speed,
    hourly: hours.all.map(hour => own.count(streak => streak.hour == hour)),
    fit: found,
    misfits,
  }
}

fn speed_without(odd: Int?, members: [Int], streaks: [Streak]) -> Int? {
  proved require every at in members { 0 <= at < streaks.size }
  claim result == median(members.filter(at => at != odd).map(at => streaks[at].speed))
  claim if any at in members { at != odd } {
    any at in members { at != odd and streaks[at].speed == (result else 0) }
  }

  median(members.filter(at => at != odd).map(at => streaks[at].speed))
}

// Of an even number, it's the higher of the two in the middle.
fn median(speeds: [Int]) -> Int? {
  claim (result is none) == speeds.is_empty()
  claim if result is some(middle) { speeds.has(middle) }
  claim if result is some(middle) {
    speeds.count(speed => speed < middle)
      <= speeds.size / 2
      < speeds.count(speed => speed <= middle)
  }

  speeds.sorted().get(speeds.size / 2)
}

spec fn is_odd(streak: Streak, found: Fit) -> Bool {
  found.has_odd_track
    and found.estimate is some(estimate)
    and not leads_back_to(streak.track, estimate.source, 5.0)
}

// An odd track is a misfit, and so is a streak whose speed is off. With no odd track, so are the
// other suspects, unless the suspects are half of the group or more.
spec fn are_misfits(
  misfits: [Int],
  members: [Int],
  streaks: [Streak],
  odd: Int?,
  speed: Int,
  found: Fit,
) -> Bool {
  if odd is not none
      or 2 * members.count(at => is_suspect(streaks[at], speed, found)) >= members.size {
    every at in 0..streaks.size {
      misfits.has(at) == (members.has(at) and (at == odd or (streaks[at].speed - speed).abs() > 5))
    }
  } else {
    every at in 0..streaks.size {
      misfits.has(at) == (members.has(at) and is_suspect(streaks[at], speed, found))
    }
  }
}

spec fn is_suspect(streak: Streak, speed: Int, found: Fit) -> Bool {
  misses_source = found.estimate is some(estimate) and not estimate.explains(streak.track)
  (streak.speed - speed).abs() > 5 or (found.verdict == :scattered and misses_source)
}

fn misfits_among(
  members: [Int],
  streaks: [Streak],
  odd: Int?,
  speed: Int,
  found: Fit,
) -> List<Int> {
  proved require every at in members { 0 <= at < streaks.size }
  claim are_misfits(result, members, streaks, odd, speed, found)
  claim if any at in members { at != odd and streaks[at].speed == speed } {
    any at in members { not result.has(at) }
  }

  if odd is none {
    suspects = members.filter(at => seems_wrong(streaks[at], speed, found))

    // The suspects are counted as the claim counts them, and a count under the size leaves one out.
    proof count_same(
      members,
      at => seems_wrong(streaks[at], speed, found),
      at => is_suspect(streaks[at], speed, found),
    )
    prove every at in members { suspects.has(at) == is_suspect(streaks[at], speed, found) }
    proof if every at in members { seems_wrong(streaks[at], speed, found) } {
      filter_all(members, at => seems_wrong(streaks[at], speed, found))
    }

    prove suspects.size == members.size or any at in members { not suspects.has(at) }

    // With any more, wrong tracks may have dragged the fit so far that the good ones miss it.
    if 2 * suspects.size < members.size { return suspects }
  }

  members.filter(at => at == odd or is_off_speed(streaks[at], speed))
}

fn is_off_speed(streak: Streak, speed: Int) -> Bool {
  (streak.speed - speed).abs() > speed_tolerance
}

fn seems_wrong(streak: Streak, speed: Int, found: Fit) -> Bool {
  if is_off_speed(streak, speed) { return true }

  // Parallel tracks cross wherever their errors take them, so missing that place means nothing.
  found.verdict == :scattered
    and found.estimate is some(estimate)
    and not estimate.explains(streak.track)
}

pub fn Summary.firm_source(self) -> Direction? {
  if @fit.verdict == :firm { @fit.estimate?.source } else { none }
}

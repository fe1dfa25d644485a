// What can be said of a group from its streaks alone.
import ./camera { Streak, leads_back_to }
import ./fit { Fit }
import ./hours
import ./notebook { Band, Group, Notebook }
import ./sphere { Direction, separation }

// A streak is suspect if its speed is more than this from its group's, in km/s.
const speed_tolerance = 5

// `odd` is the streak that has the fit's odd track, and `speed` is the median of the rest. The
// `misfits` are those that Drop would take.
pub data Summary {
  group: Group,
  members: List<Int>,
  odd: Int?,
  speed: Int?,
  hourly: List<Size>,
  fit: Fit,
  misfits: List<Int>,
}

pub fn summarize(group: Group, book: Notebook, streaks: [Streak]) -> Summary {
  claim result.group == group and result.members == book.members(group, streaks.size)

  // The fit is of the group's own tracks, and takes no account of when they were caught.
  claim identical(result.fit, fit.fit(result.members.map(at => streaks[at].track)))

  // The speed is the median of all its streaks, or of the others if it has an odd track.
  claim if result.odd is some(odd) {
    result.members.has(odd) and is_odd(streaks[odd], result.fit)
  } else {
    every at in result.members { not is_odd(streaks[at], result.fit) }
  }

  claim result.speed
    == median(result.members.filter(at => at != result.odd).map(at => streaks[at].speed))

  // Dropping the misfits takes the members that are wrong, and nothing else.
  claim are_misfits(
    result.misfits,
    result.members,
    streaks,
    result.odd,
    result.speed else 0,
    result.fit,
  )

  // However wrong the fit is, dropping the misfits never empties a group.
  claim result.members.is_empty() or any at in result.members { not result.misfits.has(at) }

  members = book.members(group, streaks.size)
  own = members.map(at => streaks[at])
  tracks = members.map(at => streaks[at].track)
  found = fit.fit(tracks)
  odd = members.first_where(at => found.singles_out(streaks[at].track))
  proof map_is(members, at => streaks[at].track)
  prove members.is_empty() or any at in members { at != odd }
  speed = speed_without(odd, members, streaks)
  misfits = misfits_among(members, streaks, odd, speed else 0, found)
  prove members.is_empty() or any at in members { not misfits.has(at) }
  Summary {
    group,
    members,
    odd,
    speed,
    hourly: hours.all.map(hour => own.count(streak => streak.hour == hour)),
    fit: found,
    misfits,
  }
}

fn speed_without(odd: Int?, members: [Int], streaks: [Streak]) -> Int? {
  proved require every at in members { 0 <= at < streaks.size }
  claim result == median(members.filter(at => at != odd).map(at => streaks[at].speed))
  claim if any at in members { at != odd } {
    any at in members { at != odd and streaks[at].speed == (result else 0) }
  }

  median(members.filter(at => at != odd).map(at => streaks[at].speed))
}

// Of an even number, it's the higher of the two in the middle.
fn median(speeds: [Int]) -> Int? {
  claim (result is none) == speeds.is_empty()
  claim if result is some(middle) { speeds.has(middle) }
  claim if result is some(middle) {
    speeds.count(speed => speed < middle)
      <= speeds.size / 2
      < speeds.count(speed => speed <= middle)
  }

  speeds.sorted().get(speeds.size / 2)
}

spec fn is_odd(streak: Streak, found: Fit) -> Bool {
  found.has_odd_track
    and found.estimate is some(estimate)
    and not leads_back_to(streak.track, estimate.source, 5.0)
}

// An odd track is a misfit, and so is a streak whose speed is off. With no odd track, so are the
// other suspects, unless the suspects are half of the group or more.
spec fn are_misfits(
  misfits: [Int],
  members: [Int],
  streaks: [Streak],
  odd: Int?,
  speed: Int,
  found: Fit,
) -> Bool {
  if odd is not none
      or 2 * members.count(at => is_suspect(streaks[at], speed, found)) >= members.size {
    every at in 0..streaks.size {
      misfits.has(at) == (members.has(at) and (at == odd or (streaks[at].speed - speed).abs() > 5))
    }
  } else {
    every at in 0..streaks.size {
      misfits.has(at) == (members.has(at) and is_suspect(streaks[at], speed, found))
    }
  }
}

spec fn is_suspect(streak: Streak, speed: Int, found: Fit) -> Bool {
  misses_source = found.estimate is some(estimate) and not estimate.explains(streak.track)
  (streak.speed - speed).abs() > 5 or (found.verdict == :scattered and misses_source)
}

fn misfits_among(
  members: [Int],
  streaks: [Streak],
  odd: Int?,
  speed: Int,
  found: Fit,
) -> List<Int> {
  proved require every at in members { 0 <= at < streaks.size }
  claim are_misfits(result, members, streaks, odd, speed, found)
  claim if any at in members { at != odd and streaks[at].speed == speed } {
    any at in members { not result.has(at) }
  }

  if odd is none {
    suspects = members.filter(at => seems_wrong(streaks[at], speed, found))

    // The suspects are counted as the claim counts them, and a count under the size leaves one out.
    proof count_same(
      members,
      at => seems_wrong(streaks[at], speed, found),
      at => is_suspect(streaks[at], speed, found),
    )
    prove every at in members { suspects.has(at) == is_suspect(streaks[at], speed, found) }
    proof if every at in members { seems_wrong(streaks[at], speed, found) } {
      filter_all(members, at => seems_wrong(streaks[at], speed, found))
    }

    prove suspects.size == members.size or any at in members { not suspects.has(at) }

    // With any more, wrong tracks may have dragged the fit so far that the good ones miss it.
    if 2 * suspects.size < members.size { return suspects }
  }

  members.filter(at => at == odd or is_off_speed(streaks[at], speed))
}

fn is_off_speed(streak: Streak, speed: Int) -> Bool {
  (streak.speed - speed).abs() > speed_tolerance
}

fn seems_wrong(streak: Streak, speed: Int, found: Fit) -> Bool {
  if is_off_speed(streak, speed) { return true }

  // Parallel tracks cross wherever their errors take them, so missing that place means nothing.
  found.verdict == :scattered
    and found.estimate is some(estimate)
    and not estimate.explains(streak.track)
}

// Whatever speed an odd track has, its group has the same speed and the same other misfits. The two
// lists of streaks differ in that speed alone.
pub proof fn odd_speed_is_no_matter(
  group: Group,
  book: Notebook,
  a: [Streak],
  b: [Streak],
  odd: Size,
) {
  require odd < a.size == b.size and identical(a[odd].track, b[odd].track)
  require every at in 0..a.size { at == odd or identical(a[at], b[at]) }
  claim if summarize(group, book, a) returns with_a
      and summarize(group, book, b) returns with_b
      and with_a.odd == odd {
    with_a.speed == with_b.speed and every at in 0..a.size {
      at == odd or with_a.misfits.has(at) == with_b.misfits.has(at)
    }
  }

  if summarize(group, book, a) returns with_a and summarize(group, book, b) returns with_b {
    map_same(with_a.members, at => a[at].track, at => b[at].track)
    prove identical(with_a.fit, with_b.fit) and identical(with_a.members, with_b.members)
    prove every at in with_a.members { identical(a[at].track, b[at].track) }
    prove every at in with_a.members {
      with_a.fit.singles_out(a[at].track) == with_a.fit.singles_out(b[at].track)
    }

    prove with_a.odd == with_b.odd
    if with_a.odd == odd {
      map_same(with_a.members.filter(at => at != with_a.odd), at => a[at].speed, at => b[at].speed)
      prove with_a.speed == with_b.speed
      spec speed = with_a.speed else 0
      prove every at in 0..a.size {
        with_a.misfits.has(at)
          == (with_a.members.has(at) and (at == odd or (a[at].speed - speed).abs() > 5))
      }

      prove every at in 0..b.size {
        with_b.misfits.has(at)
          == (with_a.members.has(at) and (at == odd or (b[at].speed - speed).abs() > 5))
      }
    }
  }
}

pub fn Summary.firm_source(self) -> Direction? {
  if @fit.verdict == :firm { @fit.estimate?.source } else { none }
}

// Two sources are always farther apart than this.
const same_source = 10.0

// Nearly parallel tracks don't say where their source is, but they do say what line it's on.
fn Summary.rules_out(self, place: Direction) -> Bool {
  estimate = @fit.estimate else return false
  match @fit.verdict {
    :firm => separation(estimate.source, place) >= same_source
    :scattered => @fit.has_odd_track and separation(estimate.source, place) >= same_source
    :parallel => estimate.doubt.axis.miss(place) >= same_source
    :too_few => false
  }
}

// Where the player gathers, and the speeds that they're looking at.
pub data Click { place: Direction, band: Band }

fn Click.agrees_with(self, streak: Streak) -> Bool {
  @band.has(streak.speed) and leads_back_to(streak.track, @place, same_source)
}

// A group may have too few tracks to say where it leads, so each of its streaks is asked too.
fn Summary.rejects(self, click: Click, streaks: [Streak]) -> Bool {
  if @members.is_empty() { return false }
  @rules_out(click.place)
    or 2 * @members.count(at => click.agrees_with(streaks[at])) < @members.size
}

// The group that should get the tracks which cross at a click, or none if they're refused. It's
// easy to forget to change groups, and that shouldn't mix a second shower into the one in hand.
pub fn group_for(click: Click, streaks: [Streak], summaries: [Summary], active: Group) -> Group? {
  require summaries.all(summary => summary.members.all(at => 0 <= at < streaks.size))

  spec has_firm_fit = any summary in summaries { is_firm_at(summary, click.place) }
  spec is_passed_over = any summary in summaries {
    summary.group == active and is_another_shower(summary, click, streaks)
  }

  // It's never a group that the game doesn't have.
  claim if result is some(group) {
    group == active or any summary in summaries { summary.group == group }
  }

  // A firm fit that's there gets the tracks. Failing that, the group in hand does, unless it has to
  // be passed over. Then it's the first empty group, and if there's none, they're refused.
  claim if has_firm_fit {
    any summary in summaries { result == summary.group and is_firm_at(summary, click.place) }
  } else if is_passed_over {
    result == summaries.first_where(summary => summary.members.is_empty())?.group
  } else {
    result == active
  }

  // Of the firm fits that are there, none is nearer than the one that gets the tracks, and none
  // that's listed before it is as near.
  claim if has_firm_fit {
    any chosen in 0..summaries.size {
      result == summaries[chosen].group and is_nearest(chosen, summaries, click.place)
    }
  }

  // However the groups stand, a firm fit is never spoiled by a click that's far from it.
  claim if result is some(group) and summaries.any(summary => summary.group == active) {
    any summary in summaries {
      summary.group == group and not is_spoiled(summary, click.place)
    }
  }

  if nearest_firm_fit(summaries, click.place) is some(at) { return summaries[at].group }
  is_taken = summaries.any(summary => summary.group == active and summary.rejects(click, streaks))
  if not is_taken { return active }
  summaries.first_where(summary => summary.members.is_empty())?.group
}

// The position of the nearest firm fit that could have this place as its source.
fn nearest_firm_fit(summaries: [Summary], place: Direction) -> Int? {
  claim if result is some(at) {
    0 <= at < summaries.size and is_nearest(at, summaries, place)
  } else {
    every summary in summaries { not is_firm_at(summary, place) }
  }

  var nearest: Int? = none, least = same_source
  for at, summary in summaries {
    invariant if nearest is some(known) {
      0 <= known < at
        and is_firm_at(summaries[known], place)
        and least == distance_of(summaries[known], place)
    } else {
      least == same_source
    }

    source = summary.firm_source() else continue
    distance = separation(source, place)
    if distance < least { (nearest, least) = (at, distance) }
  }

  nearest
}

spec fn is_firm_at(summary: Summary, place: Direction) -> Bool {
  summary.fit.verdict == :firm
    and summary.fit.estimate is some(estimate)
    and separation(estimate.source, place) < 10.0
}

spec fn is_nearest(chosen: Int, summaries: [Summary], place: Direction) -> Bool {
  is_firm_at(summaries[chosen], place) and every at, other in summaries {
    (least, distance) = (distance_of(summaries[chosen], place), distance_of(other, place))
    not is_firm_at(other, place) or if at < chosen { least < distance } else { least <= distance }
  }
}

spec fn distance_of(summary: Summary, place: Direction) -> F64 {
  if summary.fit.estimate is some(estimate) { separation(estimate.source, place) } else { 180.0 }
}

spec fn is_spoiled(summary: Summary, place: Direction) -> Bool {
  not summary.members.is_empty()
    and summary.firm_source() is some(source)
    and separation(source, place) >= 10.0
}

spec fn is_another_shower(summary: Summary, click: Click, streaks: [Streak]) -> Bool {
  agreeing = summary.members.count(at => {
    click.band.low <= streaks[at].speed <= click.band.high
      and leads_back_to(streaks[at].track, click.place, 10.0)
  })

  not summary.members.is_empty()
    and (leads_elsewhere(summary, click.place) or 2 * agreeing < summary.members.size)
}

// The group's fit is firm, or would be without its odd track, and is 10 degrees or more away. Or
// its tracks are nearly parallel, and their line passes as far off.
spec fn leads_elsewhere(summary: Summary, place: Direction) -> Bool {
  (verdict, has_odd_track) = (summary.fit.verdict, summary.fit.has_odd_track)
  summary.fit.estimate is some(estimate)
    and if verdict == :parallel {
      estimate.doubt.axis.miss(place) >= 10.0
    } else {
      (verdict == :firm or (verdict == :scattered and has_odd_track))
        and separation(estimate.source, place) >= 10.0
    }
}

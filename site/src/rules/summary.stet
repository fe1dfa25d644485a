// What can be said of a group from its streaks alone.
import ./camera { Streak }
import ./fit { Fit }
import ./hours
import ./notebook { Group, Notebook }
import ./sphere { Direction, separation }

// A streak is suspect if its speed is more than this from its group's, in km/s.
const speed_tolerance = 5

// `speed` is the median. The `misfits` miss the group's source, or don't share its speed.
pub data Summary {
  group: Group,
  members: List<Int>,
  speed: Int?,
  hourly: List<Size>,
  fit: Fit,
  misfits: List<Int>,
}

pub fn summarize(group: Group, book: Notebook, streaks: [Streak]) -> Summary {
  claim result.group == group and result.members == book.members(group, streaks.size)

  // The fit is of the group's own tracks, and takes no account of when they were caught.
  claim identical(result.fit, fit.fit(result.members.map(at => streaks[at].track)))

  // Dropping the misfits takes every member that's wrong, and nothing else.
  claim every at in 0..streaks.size {
    result.misfits.has(at) == (book.group_of(at) == group and is_suspect(streaks[at], result))
  }

  members = book.members(group, streaks.size)
  own = members.map(at => streaks[at])
  speed = own.map(streak => streak.speed).sorted().get(own.size / 2)
  found = fit.fit(members.map(at => streaks[at].track))
  Summary {
    group,
    members,
    speed,
    hourly: hours.all.map(hour => own.count(streak => streak.hour == hour)),
    fit: found,
    misfits: members.filter(at => is_misfit(streaks[at], speed else 0, found)),
  }
}

spec fn is_suspect(streak: Streak, summary: Summary) -> Bool {
  misses_source = summary.fit.estimate is some(estimate) and not estimate.explains(streak.track)
  (streak.speed - (summary.speed else 0)).abs() > 5
    or (summary.fit.verdict == :scattered and misses_source)
}

fn is_misfit(streak: Streak, speed: Int, found: Fit) -> Bool {
  if (streak.speed - speed).abs() > speed_tolerance { return true }

  // Parallel tracks cross wherever their errors take them, so missing that place means nothing.
  found.verdict == :scattered
    and found.estimate is some(estimate)
    and not estimate.explains(streak.track)
}

pub fn Summary.firm_source(self) -> Direction? {
  if @fit.verdict == :firm { @fit.estimate?.source } else { none }
}

// Two sources are always farther apart than this.
const same_source = 10.0

// Nearly parallel tracks don't say where their source is, but they do say what line it's on.
fn Summary.rules_out(self, place: Direction) -> Bool {
  estimate = @fit.estimate else return false
  match @fit.verdict {
    :firm => separation(estimate.source, place) >= same_source
    :scattered => @fit.has_odd_track and separation(estimate.source, place) >= same_source
    :parallel => estimate.doubt.axis.miss(place) >= same_source
    :too_few => false
  }
}

// The group that should get the tracks which cross at a place. It's easy to forget to change
// groups, and that shouldn't mix a second shower into a group that already leads elsewhere.
pub fn group_for(place: Direction, summaries: [Summary], active: Group) -> Group {
  // It's never a group that the game doesn't have.
  claim result == active or any summary in summaries { summary.group == result }

  // While a group is free, one that's known to lead elsewhere is passed over.
  claim if (any summary in summaries { summary.members.is_empty() })
      and any summary in summaries { summary.group == active and leads_elsewhere(summary, place) } {
    any summary in summaries { summary.group == result and has_room_for(summary, place) }
  }

  for summary in summaries {
    if summary.firm_source() is some(source) and separation(source, place) < same_source {
      return summary.group
    }
  }

  is_taken = summaries.any(summary => summary.group == active and summary.rules_out(place))
  if not is_taken { return active }
  summaries.first_where(summary => summary.members.is_empty())?.group else active
}

// The group's fit is firm, or would be without its odd track, and is 10 degrees or more away.
spec fn leads_elsewhere(summary: Summary, place: Direction) -> Bool {
  (summary.fit.verdict == :firm
      or (summary.fit.verdict == :scattered and summary.fit.has_odd_track))
    and summary.fit.estimate is some(estimate)
    and separation(estimate.source, place) >= 10.0
}

spec fn has_room_for(summary: Summary, place: Direction) -> Bool {
  summary.members.is_empty()
    or (summary.firm_source() is some(source) and separation(source, place) < 10.0)
}

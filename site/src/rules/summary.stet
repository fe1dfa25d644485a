// What can be said of a group from its streaks alone.
import ./camera { Streak }
import ./fit { Fit }
import ./hours
import ./notebook { Group, Notebook }

// A streak is suspect if its speed is more than this from its group's, in km/s.
const speed_tolerance = 5

// `speed` is the median. The `misfits` miss the group's source, or don't share its speed.
pub data Summary {
  group: Group,
  members: List<Int>,
  speed: Int?,
  hourly: List<Size>,
  fit: Fit,
  misfits: List<Int>,
}

pub fn summarize(group: Group, book: Notebook, streaks: [Streak]) -> Summary {
  members = book.members(group, streaks.size)
  own = members.map(at => streaks[at])
  speed = own.map(streak => streak.speed).sorted().get(own.size / 2)
  found = fit.fit(own.map(streak => streak.track))
  Summary {
    group,
    members,
    speed,
    hourly: hours.all.map(hour => own.count(streak => streak.hour == hour)),
    fit: found,
    misfits: members.filter(at => is_misfit(streaks[at], speed else 0, found)),
  }
}

fn is_misfit(streak: Streak, speed: Int, found: Fit) -> Bool {
  if (streak.speed - speed).abs() > speed_tolerance { return true }

  // Parallel tracks cross wherever their errors take them, so missing that place means nothing.
  found.verdict == :scattered
    and found.estimate is some(estimate)
    and not estimate.explains(streak.track)
}

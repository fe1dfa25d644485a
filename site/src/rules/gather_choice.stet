// Which group gets the tracks that Gather takes. It's easy to forget to change groups, and that
// shouldn't mix a second shower into the one in hand.
import ./camera { Streak, leads_back_to }
import ./notebook { Band, Group }
import ./sphere { Direction, separation }
import ./summary { Summary }

// Two sources are always farther apart than this.
const same_source = 10.0

// Where the player gathers, and the speeds that they're looking at.
pub data Click { place: Direction, band: Band }

fn Click.agrees_with(self, streak: Streak) -> Bool {
  @band.has(streak.speed) and leads_back_to(streak.track, @place, same_source)
}

// Nearly parallel tracks don't say where their source is, but they do say what line it's on.
fn leads_elsewhere(summary: Summary, place: Direction) -> Bool {
  estimate = summary.fit.estimate else return false
  match summary.fit.verdict {
    :firm => separation(estimate.source, place) >= same_source
    :scattered => summary.fit.has_odd_track and separation(estimate.source, place) >= same_source
    :parallel => estimate.doubt.axis.miss(place) >= same_source
    :too_few => false
  }
}

// A group may have too few tracks to say where it leads, so each of its streaks is asked too.
fn is_passed_over(summary: Summary, click: Click, streaks: [Streak]) -> Bool {
  if summary.members.is_empty() { return false }
  leads_elsewhere(summary, click.place)
    or 2 * summary.members.count(at => click.agrees_with(streaks[at])) < summary.members.size
}

// The group that should get the tracks which cross at a click, or none if they're refused.
pub fn group_for(click: Click, streaks: [Streak], summaries: [Summary], active: Group) -> Group? {
  require summaries.all(summary => summary.members.all(at => 0 <= at < streaks.size))

  spec has_firm_fit = any summary in summaries { is_firm_at(summary, click.place) }
  spec must_pass_over = any summary in summaries {
    summary.group == active and must_be_passed_over(summary, click, streaks)
  }

  // It's never a group that the game doesn't have.
  claim if result is some(group) {
    group == active or any summary in summaries { summary.group == group }
  }

  // The nearest firm fit that's there gets the tracks, or in a tie the one that's listed first.
  // Failing that, the group in hand does, unless it has to be passed over. Then it's the first
  // empty group, and if there's none, they're refused.
  claim if has_firm_fit {
    any chosen in 0..summaries.size {
      result == summaries[chosen].group and is_nearest(chosen, summaries, click.place)
    }
  } else if must_pass_over {
    result == summaries.first_where(summary => summary.members.is_empty())?.group
  } else {
    result == active
  }

  // However the groups stand, a firm fit is never spoiled by a click that's far from it.
  claim if result is some(group) and summaries.any(summary => summary.group == active) {
    any summary in summaries {
      summary.group == group and not is_spoiled(summary, click.place)
    }
  }

  if nearest_firm_fit(summaries, click.place) is some(at) { return summaries[at].group }
  passes_over =
    summaries.any(summary => summary.group == active and is_passed_over(summary, click, streaks))
  if not passes_over { return active }
  summaries.first_where(summary => summary.members.is_empty())?.group
}

// The position of the nearest firm fit that could have this place as its source.
fn nearest_firm_fit(summaries: [Summary], place: Direction) -> Int? {
  claim if result is some(at) {
    0 <= at < summaries.size and is_nearest(at, summaries, place)
  } else {
    every summary in summaries { not is_firm_at(summary, place) }
  }

  var nearest: Int? = none, least = same_source
  for at, summary in summaries {
    invariant if nearest is some(known) {
      0 <= known < at
        and is_firm_at(summaries[known], place)
        and least == distance_of(summaries[known], place)
    } else {
      least == same_source
    }

    source = summary.firm_source() else continue
    distance = separation(source, place)
    if distance < least { (nearest, least) = (at, distance) }
  }

  nearest
}

// The claims use these. Keep them apart from the code above, or one slip would change both.

spec fn is_firm_at(summary: Summary, place: Direction) -> Bool {
  summary.fit.verdict == :firm
    and summary.fit.estimate is some(estimate)
    and separation(estimate.source, place) < 10.0
}

spec fn is_nearest(chosen: Int, summaries: [Summary], place: Direction) -> Bool {
  is_firm_at(summaries[chosen], place) and every at, other in summaries {
    (least, distance) = (distance_of(summaries[chosen], place), distance_of(other, place))
    not is_firm_at(other, place) or if at < chosen { least < distance } else { least <= distance }
  }
}

spec fn distance_of(summary: Summary, place: Direction) -> F64 {
  if summary.fit.estimate is some(estimate) { separation(estimate.source, place) } else { 180.0 }
}

spec fn is_spoiled(summary: Summary, place: Direction) -> Bool {
  not summary.members.is_empty()
    and summary.firm_source() is some(source)
    and separation(source, place) >= 10.0
}

spec fn must_be_passed_over(summary: Summary, click: Click, streaks: [Streak]) -> Bool {
  agreeing = summary.members.count(at => {
    click.band.low <= streaks[at].speed <= click.band.high
      and leads_back_to(streaks[at].track, click.place, 10.0)
  })

  not summary.members.is_empty()
    and (is_known_to_lead_elsewhere(summary, click.place) or 2 * agreeing < summary.members.size)
}

// The group's fit is firm, or would be without its odd track, and is 10 degrees or more away. Or
// its tracks are nearly parallel, and their line passes as far off.
spec fn is_known_to_lead_elsewhere(summary: Summary, place: Direction) -> Bool {
  (verdict, has_odd_track) = (summary.fit.verdict, summary.fit.has_odd_track)
  summary.fit.estimate is some(estimate)
    and if verdict == :parallel {
      estimate.doubt.axis.miss(place) >= 10.0
    } else {
      (verdict == :firm or (verdict == :scattered and has_odd_track))
        and separation(estimate.source, place) >= 10.0
    }
}

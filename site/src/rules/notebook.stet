// The player's own work: which group each streak is in, and their answer for each group. A streak
// is named by its position among those that were caught.
import json { Json }
import ./camera { Streak, leads_back_to }
import ./hours { Hour }
import ./sphere { Direction }

pub table Group | letter: Str {
  a             | "A"
  b             | "B"
  c             | "C"
  d             | "D"
  e             | "E"
}

pub Group is Json

pub data Answer { source: Direction? = none, busiest: Hour? = none }
pub Answer is Json

// A streak that has no label is loose, which is the player's way to call it a stray.
pub type Notebook { labels: Map<Int, Group> = Map(), answers: Map<Group, Answer> = Map() }
pub Notebook is Json

pub fn Notebook.new() -> Notebook { Notebook {} }

pub fn Notebook.group_of(self, streak: Int) -> Group? { @labels.get(streak) }
pub fn Notebook.answer(self, group: Group) -> Answer { @answers.get(group) else Answer {} }

// The streaks in a group, or the loose ones, among the first `count`. Each streak is in exactly one
// of these lists, since it has just one label.
pub fn Notebook.members(self, group: Group?, count: Size) -> List<Int> {
  claim every streak: Int {
    result.has(streak) == (0 <= streak < count and @group_of(streak) == group)
  }

  var found = List<Int>()
  for streak in 0..count {
    if @group_of(streak) == group { found.push(streak) }
  }

  found
}

// Moves streaks into a group, or sets them loose.
pub fn Notebook.put(edit self, streaks: [Int], group: Group?) {
  claim every streak: Int {
    @group_of(streak) == if streaks.has(streak) { group } else { (old self).group_of(streak) }
  }

  claim identical(@answers, old @answers)

  for streak in streaks {
    if group is some(chosen) { @labels[streak] = chosen } else { _ = @labels.swap_remove(streak) }
  }
}

pub fn Notebook.mark_source(edit self, group: Group, source: Direction) {
  claim identical(@labels, old @labels)
  claim every other: Group {
    identical(
      @answer(other),
      if other == group {
        Answer { ..(old self).answer(other), source }
      } else {
        (old self).answer(other)
      },
    )
  }

  @answers[group] = Answer { ..@answer(group), source }
}

pub fn Notebook.mark_busiest(edit self, group: Group, busiest: Hour) {
  claim identical(@labels, old @labels)
  claim every other: Group {
    identical(
      @answer(other),
      if other == group {
        Answer { ..(old self).answer(other), busiest }
      } else {
        (old self).answer(other)
      },
    )
  }

  @answers[group] = Answer { ..@answer(group), busiest }
}

// Sets a group's streaks loose, and rubs out its answer.
pub fn Notebook.clear(edit self, group: Group) {
  claim every streak: Int {
    @group_of(streak)
      == if (old self).group_of(streak) == group { none } else { (old self).group_of(streak) }
  }

  claim every other: Group {
    identical(@answer(other), if other == group { Answer {} } else { (old self).answer(other) })
  }

  @labels.retain((_, label) => label != group)
  _ = @answers.swap_remove(group)
}

// The speeds that the player is looking at, in km/s.
pub data Band { low: Int, high: Int }

pub const all_speeds = Band { low: 10, high: 75 }

pub fn Band.has(self, speed: Int) -> Bool { @low <= speed <= @high }

// Gathering takes the tracks that pass through a ring of this radius.
pub const ring_radius = 4.5

// The streaks that gathering at a place would take.
pub fn Notebook.gatherable(self, streaks: [Streak], place: Direction, band: Band) -> List<Int> {
  // It never takes a streak from a group, or one that the band of speeds is hiding.
  claim every at in result {
    @group_of(at) is none and band.low <= streaks[at].speed <= band.high
  }

  // Of the rest, it takes all whose tracks lead back through the ring, and no others.
  claim every at, streak in streaks {
    if @group_of(at) is none and band.low <= streak.speed <= band.high {
      result.has(at) == leads_back_to(streak.track, place, 4.5)
    }
  }

  @members(none, streaks.size).filter(at => {
    band.has(streaks[at].speed) and leads_back_to(streaks[at].track, place, ring_radius)
  })
}

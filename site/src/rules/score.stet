// Compares the player's notebook with what really happened. Each shower is worth 100 points, and
// the night's score is their average.
import ./hours { Hour }
import ./night { Meteor, Shower }
import ./notebook { Group, Notebook }
import ./sphere { separation }

pub const source_worth = 50
pub const hour_worth = 25
pub const sorting_worth = 25

// A mark that's farther than this from a source isn't taken to mean it.
pub const farthest_mark = 15.0

pub type Error = F64 where 0.0 <= it <= farthest_mark

// A mark, and a shower that it could mean. `error` is how far apart they are.
data Pair { shower: Size, group: Group, error: Error }

// How a group compares with the shower that it found. `right` counts the streaks that belong in it,
// `wrong` those that don't, and `missed` the shower's streaks that were left out.
pub data Finding {
  group: Group,
  error: Error,
  busiest: Hour?,
  right: Size,
  wrong: Size,
  missed: Size,
}

pub data Points { source: Int = 0, hour: Int = 0, sorting: Int = 0 }
  where 0 <= source <= source_worth and 0 <= hour <= hour_worth and 0 <= sorting <= sorting_worth

pub fn Points.total(self) -> Int { @source + @hour + @sorting }

// `finding` is none for a shower that no mark was near.
pub data Outcome { shower: Shower, caught: Size, finding: Finding?, points: Points }

// An outcome for each shower. `caught` has the meteor behind each of the notebook's streaks.
pub fn judge(showers: [Shower], caught: [Meteor], book: Notebook) -> List<Outcome> {
  claim result.size == showers.size
  claim every index, outcome in result {
    identical(outcome.shower, showers[index]) and is_fair(outcome, index, caught, book)
  }

  // No mark is paid for two showers.
  claim every later in 0..result.size {
    every earlier in 0..later {
      result[later].finding is none
        or result[earlier].finding?.group != result[later].finding?.group
    }
  }

  // A mark that's near a shower is passed over only if one of the two has a match that's as near.
  claim every index, shower in showers {
    every group: Group {
      if book.answer(group).source is some(mark) and separation(mark, shower.source) <= 15.0 {
        any other, outcome in result {
          outcome.finding is some(found)
            and (other == index or found.group == group)
            and found.error <= separation(mark, shower.source)
        }
      }
    }
  }

  pairs = nearest_pairs(possible_pairs(showers, book))
  List.filled_by(showers.size, index => {
    shower = showers[index]
    own = caught.count(meteor => meteor.origin == :shower(index))
    finding =
      pairs.first_where(pair => pair.shower == index).map(pair => compare(pair, caught, book))
    points = finding.map(found => award(found, shower)) else Points {}
    Outcome { shower, caught: own, finding, points }
  })
}

// A shower that wasn't found gets nothing. Any other is judged by the notebook's own answer.
spec fn is_fair(outcome: Outcome, index: Size, caught: [Meteor], book: Notebook) -> Bool {
  found = outcome.finding else return outcome.points.total() == 0
  answer = book.answer(found.group)
  answer.source is some(mark)
    and found.error == separation(mark, outcome.shower.source)
    and found.error <= 15.0
    and found.busiest == answer.busiest
    and is_counted(found, index, caught, book)
    and are_earned(outcome.points, found, outcome.shower.busiest)
}

spec fn is_counted(found: Finding, shower: Size, caught: [Meteor], book: Notebook) -> Bool {
  found.right == tally(caught, book, found.group, shower, true, true)
    and found.wrong == tally(caught, book, found.group, shower, true, false)
    and found.missed == tally(caught, book, found.group, shower, false, true)
}

// How many streaks are in the group or aren't, and are the shower's or aren't.
spec fn tally(
  caught: [Meteor],
  book: Notebook,
  group: Group,
  shower: Size,
  is_grouped: Bool,
  is_own: Bool,
) -> Int {
  meteor = caught.last() else return 0
  streak = caught.size - 1
  is_match =
    (book.group_of(streak) == group) == is_grouped and (meteor.origin == :shower(shower)) == is_own
  tally(caught[..streak], book, group, shower, is_grouped, is_own) + if is_match { 1 } else { 0 }
}

// The points as README.md gives them. Those for the source are rounded to the nearest.
spec fn are_earned(points: Points, found: Finding, busiest: Hour) -> Bool {
  hours_out = found.busiest.map(hour => (hour - busiest).abs())
  involved = found.right + found.wrong + found.missed
  (F64(points.source) - (50.0 - 5.0 * (found.error - 1.5)).clamp(0.0, 50.0)).abs() <= 0.501
    and points.hour == (if hours_out == 0 { 25 } else if hours_out == 1 { 10 } else { 0 })
    and points.sorting == (if involved == 0 { 0 } else { 25 * found.right / involved })
}

// The average, rounded down so that 100 means that nothing was lost.
pub fn total(outcomes: [Outcome]) -> Int {
  claim 0 <= result <= 100
  claim if outcomes.size > 0 {
    result == outcomes.sum(outcome => outcome.points.total()) / outcomes.size
  }

  if outcomes.is_empty() { return 0 }
  var sum = 0
  for outcome in outcomes { sum += outcome.points.total() }

  sum / outcomes.size
}

fn possible_pairs(showers: [Shower], book: Notebook) -> List<Pair> {
  claim every pair in result { is_possible(pair, showers, book) }
  claim every group: Group { are_listed(group, showers, book, result) }

  var pairs = List<Pair>()
  for at, group in Group.all {
    mark = book.answer(group).source else continue
    for index, shower in showers {
      invariant every done: Group {
        if Int(done) < at { are_listed(done, showers, book, pairs) }
      }

      invariant are_listed(group, showers[..index], book, pairs)

      error = separation(mark, shower.source)
      if error <= farthest_mark { pairs.push(Pair { shower: index, group, error }) }
    }
  }

  pairs
}

// The group's mark is paired with every shower that it's near.
spec fn are_listed(group: Group, showers: [Shower], book: Notebook, pairs: [Pair]) -> Bool {
  every index, shower in showers {
    if book.answer(group).source is some(mark) and separation(mark, shower.source) <= 15.0 {
      any pair in pairs { pair.shower == index and pair.group == group }
    }
  }
}

spec fn is_possible(pair: Pair, showers: [Shower], book: Notebook) -> Bool {
  pair.shower < showers.size
    and book.answer(pair.group).source is some(mark)
    and pair.error == separation(mark, showers[pair.shower].source)
    and pair.error <= 15.0
}

// Pairs off marks and showers, nearest first.
fn nearest_pairs(possible: [Pair]) -> List<Pair> {
  // No mark is paid for two showers, and no shower is paid for twice.
  claim every later in 0..result.size {
    every earlier in 0..later {
      result[earlier].shower != result[later].shower
        and result[earlier].group != result[later].group
    }
  }

  claim every pair in result {
    any given in possible { identical(given, pair) }
  }

  claim every given in possible {
    any pair in result { pair.competes_with(given) and pair.error <= given.error }
  }

  var chosen = List<Pair>()
  in_order = possible.sorted_by(pair => pair.error)
  for at, pair in in_order {
    invariant every kept in chosen {
      every later in in_order[at..] { kept.error <= later.error }
    }

    invariant every given in in_order[..at] {
      any kept in chosen { kept.competes_with(given) and kept.error <= given.error }
    }

    if not chosen.any(other => other.competes_with(pair)) { chosen.push(pair) }
  }

  chosen
}

fn Pair.competes_with(self, other: Pair) -> Bool {
  @shower == other.shower or @group == other.group
}

fn compare(pair: Pair, caught: [Meteor], book: Notebook) -> Finding {
  claim result.group == pair.group and result.error == pair.error
  claim result.busiest == book.answer(pair.group).busiest
  claim is_counted(result, pair.shower, caught, book)

  var finding = Finding {
    group: pair.group,
    error: pair.error,
    busiest: book.answer(pair.group).busiest,
    right: 0,
    wrong: 0,
    missed: 0,
  }

  for streak, meteor in caught {
    match (book.group_of(streak) == pair.group, meteor.origin == :shower(pair.shower)) {
      (true, true) => finding.right += 1
      (true, false) => finding.wrong += 1
      (false, true) => finding.missed += 1
      (false, false) => {}
    }
  }

  finding
}

fn award(finding: Finding, shower: Shower) -> Points {
  claim are_earned(result, finding, shower.busiest)

  Points {
    source: source_points(finding.error),
    hour: finding.busiest.map(hour => hour_points((hour - shower.busiest).abs())) else 0,
    sorting: sorting_worth * finding.right / max(finding.right + finding.wrong + finding.missed, 1),
  }
}

// A mark within 1.5 degrees gets everything, and each degree beyond that costs 5 points.
fn source_points(error: F64) -> Int {
  source_worth - ((error - 1.5) * 5.0).round().to_int_clamped(0, source_worth)
}

table hour_points(hours_out: Int) -> Int {
  0    => hour_worth
  1    => 10
  else => 0
}

pub table rank(score: Int) -> Str {
  95..=100 => "A night for the atlas"
  80..=94  => "A fine night's work"
  55..=79  => "A useful night"
  25..=54  => "A promising start"
  else     => "The sky kept its secrets"
}

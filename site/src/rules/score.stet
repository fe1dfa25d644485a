// Compares the player's notebook with what really happened. Each shower is worth 100 points, and
// the night's score is their average.
import ./hours { Hour }
import ./night { Meteor, Shower }
import ./notebook { Group, Notebook }
import ./sphere { separation }

pub const source_worth = 50
pub const hour_worth = 25
pub const sorting_worth = 25

// A mark that's farther than this from a source isn't taken to mean it.
pub const farthest_mark = 15.0

// A mark, and a shower that it could mean. `error` is how far apart they are.
data Pair { shower: Size, group: Group, error: F64 }

// How a group compares with the shower that it found. `right` counts the streaks that belong in it,
// `wrong` those that don't, and `missed` the shower's streaks that were left out.
pub data Finding {
  group: Group,
  error: F64,
  busiest: Hour?,
  right: Size,
  wrong: Size,
  missed: Size,
}

pub data Points { source: Int = 0, hour: Int = 0, sorting: Int = 0 }
  where 0 <= source <= source_worth and 0 <= hour <= hour_worth and 0 <= sorting <= sorting_worth

pub fn Points.total(self) -> Int { @source + @hour + @sorting }

// `finding` is none for a shower that no mark was near.
pub data Outcome { shower: Shower, caught: Size, finding: Finding?, points: Points }

// An outcome for each shower. `caught` has the meteor behind each of the notebook's streaks.
pub fn judge(showers: [Shower], caught: [Meteor], book: Notebook) -> List<Outcome> {
  pairs = nearest_pairs(possible_pairs(showers, book))
  List.filled_by(showers.size, index => {
    shower = showers[index]
    own = caught.count(meteor => meteor.origin == :shower(index))
    finding =
      pairs.first_where(pair => pair.shower == index).map(pair => compare(pair, caught, book))
    points = finding.map(found => award(found, shower)) else Points {}
    Outcome { shower, caught: own, finding, points }
  })
}

// The average, rounded down so that 100 means that nothing was lost.
pub fn total(outcomes: [Outcome]) -> Int {
  claim 0 <= result <= 100

  if outcomes.is_empty() { return 0 }
  var sum = 0
  for outcome in outcomes { sum += outcome.points.total() }

  sum / outcomes.size
}

fn possible_pairs(showers: [Shower], book: Notebook) -> List<Pair> {
  var pairs = List<Pair>()
  for group in Group.all {
    mark = book.answer(group).source else continue
    for index, shower in showers {
      error = separation(mark, shower.source)
      if error <= farthest_mark { pairs.push(Pair { shower: index, group, error }) }
    }
  }

  pairs
}

// Pairs off marks and showers, nearest first.
fn nearest_pairs(possible: [Pair]) -> List<Pair> {
  // No mark is paid for two showers, and no shower is paid for twice.
  claim every later in 0..result.size {
    every earlier in 0..later {
      result[earlier].shower != result[later].shower
        and result[earlier].group != result[later].group
    }
  }

  var chosen = List<Pair>()
  for pair in possible.sorted_by(pair => pair.error) {
    if not chosen.any(other => other.competes_with(pair)) { chosen.push(pair) }
  }

  chosen
}

fn Pair.competes_with(self, other: Pair) -> Bool {
  @shower == other.shower or @group == other.group
}

fn compare(pair: Pair, caught: [Meteor], book: Notebook) -> Finding {
  var finding = Finding {
    group: pair.group,
    error: pair.error,
    busiest: book.answer(pair.group).busiest,
    right: 0,
    wrong: 0,
    missed: 0,
  }

  for streak, meteor in caught {
    match (book.group_of(streak) == pair.group, meteor.origin == :shower(pair.shower)) {
      (true, true) => finding.right += 1
      (true, false) => finding.wrong += 1
      (false, true) => finding.missed += 1
      (false, false) => {}
    }
  }

  finding
}

fn award(finding: Finding, shower: Shower) -> Points {
  Points {
    source: source_points(finding.error),
    hour: finding.busiest.map(hour => hour_points((hour - shower.busiest).abs())) else 0,
    sorting: sorting_worth * finding.right / max(finding.right + finding.wrong + finding.missed, 1),
  }
}

// A mark within 1.5 degrees gets everything, and each degree beyond that costs 5 points.
fn source_points(error: F64) -> Int {
  source_worth - ((error - 1.5) * 5.0).round().to_int_clamped(0, source_worth)
}

table hour_points(hours_out: Int) -> Int {
  0    => hour_worth
  1    => 10
  else => 0
}

pub table rank(score: Int) -> Str {
  95..=100 => "A night for the atlas"
  80..=94  => "A fine night's work"
  55..=79  => "A useful night"
  25..=54  => "A promising start"
  else     => "The sky kept its secrets"
}

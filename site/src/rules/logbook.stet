// The nights that have been developed in this browser. Developing one shows its answers, so only
// its first time counts toward a best score.
import json { Json }
import ./game { NightChoice }
import ./night { Difficulty, NightNumber }

// The weather is no part of a night's name, since the answers are the same in both.
pub type NightName = (NightNumber, Difficulty)

pub fn name_of(choice: NightChoice) -> NightName { (choice.number, choice.difficulty) }

pub type BestScores = Map<Difficulty, Int>

pub type Logbook { developed: Map<NightName, Size> = Map() }
pub Logbook is Json

pub fn Logbook.new() -> Logbook { Logbook {} }

pub fn Logbook.times_developed(self, name: NightName) -> Size { @developed.get(name) else 0 }

// Notes that a night has just been developed.
pub fn Logbook.enter(edit self, name: NightName) {
  claim every other: NightName {
    @times_developed(other) == (old self).times_developed(other) + Int(other == name)
  }

  @developed.get_or_insert(name, 0) += 1
}

// Notes a night that's found developed, unless it's been entered already.
pub fn Logbook.remember(edit self, name: NightName) {
  claim every other: NightName {
    @times_developed(other) == max((old self).times_developed(other), Int(other == name))
  }

  if not @has(name) { @enter(name) }
}

pub fn Logbook.has(self, name: NightName) -> Bool { @times_developed(name) > 0 }

// Whether the last time that a night was developed wasn't its first.
pub fn Logbook.is_replay(self, name: NightName) -> Bool { @times_developed(name) > 1 }

// Counts the score of a night that has just been entered.
pub fn Logbook.count_score(self, edit best: BestScores, name: NightName, points: Int) {
  claim every sky: Difficulty {
    best.get(sky)
      == if sky == name.1 and @times_developed(name) <= 1 {
        some(max(points, (old best).get(sky) else 0))
      } else {
        (old best).get(sky)
      }
  }

  if not @is_replay(name) { best[name.1] = max(points, best.get(name.1) else 0) }
}

// Nothing calls this. It's here for its claim, which is that developing a night again never changes
// a best score, whatever was developed in between. It's ordinary code since it has to edit a book.
fn replay_changes_no_best(
  take book: Logbook,
  best: BestScores,
  name: NightName,
  between: [NightName],
  points: Int,
) -> Bool {
  claim result

  book.enter(name)
  for other in between {
    invariant book.has(name)

    book.enter(other)
  }

  book.enter(name)
  var after = copy best
  book.count_score(edit after, name, points)
  Difficulty.all.all(sky => after.get(sky) == best.get(sky))
}

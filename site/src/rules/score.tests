import ./camera { Aim }
import ./night { Night, Origin }
import ./sphere { Arc, place }

const showers: List<Shower> = [
  Shower { source: place(0.0, 10.0), speed: 30.0, busiest: 2 },
  Shower { source: place(0.0, 30.0), speed: 60.0, busiest: 7 },
]

// Streaks 0 to 3 are the first shower's, 4 and 5 are the second's, and 6 is a stray.
fn caught() -> List<Meteor> {
  origins: List<Origin> = [
    :shower(0), :shower(0), :shower(0), :shower(0), :shower(1), :shower(1), :stray,
  ]
  path = Arc { start: place(1.0, 0.0), end: place(2.0, 0.0) }
  origins.map(origin => Meteor { origin, hour: 0, time: 0.5, path, speed: 30.0, brightness: 0.5 })
}

test "an empty notebook scores nothing" {
  outcomes = judge(showers, caught(), Notebook())
  expect outcomes.map(outcome => (outcome.caught, outcome.finding)) == [(4, none), (2, none)]
  expect total(outcomes) == 0
}

test "points are lost for a wide mark, a wrong hour and sorting mistakes" {
  var book = Notebook()
  book.mark_source(:c, place(0.0, 6.5))
  book.mark_busiest(:c, 3)
  book.put([0, 1, 2, 4, 6], :c)
  book.mark_source(:a, place(0.0, 31.0))
  book.mark_busiest(:a, 7)
  book.put([5], :a)
  outcomes = judge(showers, caught(), book)
  found = outcomes[0].finding else panic("the first shower wasn't found")
  expect (found.group, found.right, found.wrong, found.missed) == (:c, 3, 2, 1)
  expect outcomes[0].points == Points { source: 40, hour: 10, sorting: 12 }
  expect outcomes[1].points == Points { source: 50, hour: 25, sorting: 12 }
  expect total(outcomes) == 74
}

fn groups_found(marks: [(Group, F64)]) -> List<Group?> {
  var book = Notebook()
  for (group, declination) in marks { book.mark_source(group, place(0.0, declination)) }
  judge(showers, caught(), book).map(outcome => outcome.finding?.group)
}

test "a mark finds only the nearer shower, a shower only the nearer mark, and a far mark nothing" {
  expect groups_found([(:a, 21.0)]) == [none, :a]
  expect groups_found([(:a, 6.0), (:b, 9.0)]) == [:b, none]
  expect groups_found([(:a, 21.0), (:b, 30.0)]) == [:a, :b]
  expect groups_found([(:a, -5.5), (:b, 44.5)]) == [none, :b]
}

expect [0.0, 1.5, 2.5, 11.5, 15.0].map(source_points) == [50, 50, 45, 0, 0]

test "an hour that's two or more out gets nothing, on either side" {
  points = hours.all.map(hour => {
    var book = Notebook()
    book.mark_source(:a, showers[0].source)
    book.mark_busiest(:a, hour)
    judge(showers, caught(), book)[0].points.hour
  })

  expect points == [0, 10, 25, 10, 0, 0, 0, 0]
}

test "the whole truth scores 100" {
  night = Night(each(1..6), :storm)
  meteors = camera.catches(night, List.filled(8, Aim { azimuth: 0.0, altitude: 90.0 }))
  var book = Notebook()
  for index, shower in night.showers {
    book.mark_source(Group.all[index], shower.source)
    book.mark_busiest(Group.all[index], shower.busiest)
  }

  for streak, meteor in meteors {
    if meteor.origin is :shower(index) { book.put([streak], Group.all[index]) }
  }

  expect total(judge(night.showers, meteors, book)) == 100
}

test rank {
  0   => "The sky kept its secrets"
  24  => "The sky kept its secrets"
  25  => "A promising start"
  54  => "A promising start"
  55  => "A useful night"
  79  => "A useful night"
  80  => "A fine night's work"
  94  => "A fine night's work"
  95  => "A night for the atlas"
  100 => "A night for the atlas"
}

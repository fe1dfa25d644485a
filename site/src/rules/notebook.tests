import ./sphere { GreatCircle }

const source = sphere.place(7.5, 33.0)

// A streak that's 30 degrees from the source, and whose track is turned aside by `twist`.
fn streak_at(angle: F64, speed: Int, twist: F64 = 0.0) -> Streak {
  track = GreatCircle.through(GreatCircle.leaving(source, angle).at(30.0), source)
    else panic("they're apart")
  Streak { hour: 0, time: 0.5, track: track.twisted(twist), length: 5.0, speed, brightness: 0.5 }
}

test "a streak that joins a group leaves its old one" {
  var book = Notebook()
  book.put([0, 2, 3], :a)
  book.put([2, 4], :b)
  book.put([3], none)
  expect book.members(:a, 5) == [0] and book.members(:b, 5) == [2, 4]
  expect book.members(none, 5) == [1, 3]
}

test "the groups and the loose streaks always list every streak once" (moves: List<(u8, Group?)>) {
  var book = Notebook()
  for (streak, group) in moves { book.put([Int(streak % 8)], group) }
  listed = book.members(none, 8) + Group.all.flat_map(group => book.members(group, 8))
  expect listed.sorted() == [0, 1, 2, 3, 4, 5, 6, 7]
}

test "a source and an hour are marked apart, and clearing a group leaves the others" {
  var book = Notebook()
  book.put([0], :a)
  book.put([1], :b)
  book.mark_busiest(:a, 3)
  book.mark_source(:a, source)
  book.mark_source(:b, source)
  book.mark_busiest(:b, 5)
  expect book.answer(:a) == Answer { source, busiest: 3 }
  book.clear(:a)
  expect book.answer(:a) == Answer {} and book.answer(:b) == Answer { source, busiest: 5 }
  expect book.members(none, 2) == [0]
}

test "gathering takes the loose tracks of the right speed that lead back through the ring" {
  streaks = [
    streak_at(0.0, 40),
    streak_at(60.0, 45, twist: 8.0),
    streak_at(120.0, 46),
    streak_at(180.0, 42, twist: 10.0),
    streak_at(240.0, 42, twist: 180.0),
    streak_at(300.0, 42),
  ]
  var book = Notebook()
  expect book.gatherable(streaks, source, all_speeds) == [0, 1, 2, 5]
  book.put([5], :c)
  expect book.gatherable(streaks, source, Band { low: 40, high: 45 }) == [0, 1]
}

// What a group's summary doesn't depend on.
part of summary

// Whatever speed an odd track has, its group has the same speed and the same other misfits. The two
// lists of streaks differ in that speed alone.
pub proof fn odd_speed_is_no_matter(
  group: Group,
  book: Notebook,
  a: [Streak],
  b: [Streak],
  odd: Size,
) {
  require odd < a.size == b.size and identical(a[odd].track, b[odd].track)
  require every at in 0..a.size { at == odd or identical(a[at], b[at]) }
  claim if summarize(group, book, a) returns with_a
      and summarize(group, book, b) returns with_b
      and with_a.odd == odd {
    with_a.speed == with_b.speed and every at in 0..a.size {
      at == odd or with_a.misfits.has(at) == with_b.misfits.has(at)
    }
  }

  if summarize(group, book, a) returns with_a and summarize(group, book, b) returns with_b {
    map_same(with_a.members, at => a[at].track, at => b[at].track)
    prove identical(with_a.fit, with_b.fit) and identical(with_a.members, with_b.members)
    prove every at in with_a.members { identical(a[at].track, b[at].track) }
    prove every at in with_a.members {
      with_a.fit.singles_out(a[at].track) == with_a.fit.singles_out(b[at].track)
    }

    prove with_a.odd == with_b.odd
    if with_a.odd == odd {
      map_same(with_a.members.filter(at => at != with_a.odd), at => a[at].speed, at => b[at].speed)
      prove with_a.speed == with_b.speed
      spec speed = with_a.speed else 0
      prove every at in 0..a.size {
        with_a.misfits.has(at)
          == (with_a.members.has(at) and (at == odd or (a[at].speed - speed).abs() > 5))
      }

      prove every at in 0..b.size {
        with_b.misfits.has(at)
          == (with_a.members.has(at) and (at == odd or (b[at].speed - speed).abs() > 5))
      }
    }
  }
}

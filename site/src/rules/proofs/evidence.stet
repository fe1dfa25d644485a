// Inductions over a night's meteors, to show what the evidence doesn't depend on.
part of evidence

spec fn flashes_among(meteors: [Meteor], exposed: Int) -> [Flash] {
  meteor = meteors.last() else return []
  earlier = flashes_among(meteors[..meteors.size - 1], exposed)
  if meteor.hour < exposed { earlier + [flash_of(meteor)] } else { earlier }
}

proof fn later_hours_add_nothing(meteors: [Meteor], fallen: Size, aims: [Aim], month: Month) {
  require fallen <= meteors.size and every meteor in meteors[fallen..] { meteor.hour >= aims.size }
  claim identical(flashes_among(meteors, aims.size), flashes_among(meteors[..fallen], aims.size))
  claim identical(
    camera.caught_among(meteors, aims, month),
    camera.caught_among(meteors[..fallen], aims, month),
  )

  if fallen < meteors.size {
    later_hours_add_nothing(meteors[..meteors.size - 1], fallen, aims, month)
  }
}

proof fn origins_make_no_difference(a: [Meteor], b: [Meteor], aims: [Aim], month: Month) {
  require look_alike(a, b)
  claim identical(flashes_among(a, aims.size), flashes_among(b, aims.size))
  claim look_alike(camera.caught_among(a, aims, month), camera.caught_among(b, aims, month))

  if a.size > 0 {
    origins_make_no_difference(a[..a.size - 1], b[..b.size - 1], aims, month)
  }
}

// Inductions over a night's meteors, to show what the evidence doesn't depend on.
part of evidence

spec fn flashes_among(meteors: [Meteor], exposed: Int, clouds: Clouds?, month: Month) -> [Flash] {
  meteor = meteors.last() else return []
  earlier = flashes_among(meteors[..meteors.size - 1], exposed, clouds, month)
  is_seen = meteor.hour < exposed and not is_hidden(meteor, clouds, month)
  if is_seen { earlier + [flash_of(meteor)] } else { earlier }
}

spec fn falls_among(meteors: [Meteor], exposed: Int) -> [Fall] {
  meteor = meteors.last() else return []
  earlier = falls_among(meteors[..meteors.size - 1], exposed)
  if meteor.hour < exposed {
    earlier + [Fall { hour: meteor.hour, time: meteor.time }]
  } else {
    earlier
  }
}

proof fn later_hours_add_nothing(
  meteors: [Meteor],
  fallen: Size,
  aims: [Aim],
  clouds: Clouds?,
  month: Month,
) {
  require fallen <= meteors.size and every meteor in meteors[fallen..] { meteor.hour >= aims.size }
  claim identical(falls_among(meteors, aims.size), falls_among(meteors[..fallen], aims.size))
  claim identical(
    flashes_among(meteors, aims.size, clouds, month),
    flashes_among(meteors[..fallen], aims.size, clouds, month),
  )
  claim identical(
    camera.caught_among(meteors, aims, clouds, month),
    camera.caught_among(meteors[..fallen], aims, clouds, month),
  )

  if fallen < meteors.size {
    later_hours_add_nothing(meteors[..meteors.size - 1], fallen, aims, clouds, month)
  }
}

proof fn only_looks_matter(a: [Meteor], b: [Meteor], aims: [Aim], clouds: Clouds?, month: Month) {
  require look_alike(a, b, clouds, month)
  claim identical(falls_among(a, aims.size), falls_among(b, aims.size))
  claim identical(
    flashes_among(a, aims.size, clouds, month),
    flashes_among(b, aims.size, clouds, month),
  )
  claim look_alike(
    camera.caught_among(a, aims, clouds, month),
    camera.caught_among(b, aims, clouds, month),
    none,
    month,
  )

  if a.size > 0 {
    only_looks_matter(a[..a.size - 1], b[..b.size - 1], aims, clouds, month)
  }
}

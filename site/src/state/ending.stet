// Developing the night, and what that shows.
import widgets/dialog
import ../paint/exposure { NamedShower }
import ../rules/hours
import ../rules/night { Origin, Shower }
import ../sky/atlas
import ./session
import ./viewing
import ./watch

const developing_seconds = 5.0

// The picture builds up, and holds the meteors that fell before this time.
pub var developed_until = hours.dawn

// The meteors that are picked out in the picture.
pub var spotlight: Origin? = none

live true_showers: List<Shower> = session.truth?.night.showers else []
live names = atlas.shower_names(@true_showers.map(shower => shower.source))

pub live showers = List.filled_by(@names.size, index => {
  NamedShower { name: @names[index], shower: @true_showers[index] }
})

pub fn toggle_spotlight(origin: Origin) {
  @spotlight = if @spotlight == origin { none } else { origin }
}

pub fn put_picture_away() {
  develop.stop()
  @developed_until = hours.dawn
  @spotlight = none
}

pub action develop() {
  skip if running

  seen = copy session.game
  if not await is_ready() { return }
  if not session.develop(seen) or watch.prefers_stillness() { return }
  @developed_until = 0.0
  start = await Window.next_frame()
  while @developed_until < hours.dawn {
    seconds = (await Window.next_frame() - start) / 1000.0
    @developed_until = hours.dawn * min(seconds / developing_seconds, 1.0)
  }
}

fn is_ready() -> Bool {
  letters = session.game.unfinished().map(group => group.letter)
  if letters.is_empty() { return true }
  await dialog.confirm(
    "Develop with answers missing?",
    detail: "A source or a busiest hour is still missing from {letters.join(", ")}. A group without a source scores nothing, and you can't come back to it.",
    accept: "Develop anyway",
    decline: "Keep working",
  )
}

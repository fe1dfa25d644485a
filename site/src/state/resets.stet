// What's put back, and when. The tasks follow the saved game, so they act alike on a night that's
// begun here and on one that another tab has begun.
//
// Two things look after themselves. The session clears Undo, and the speeds that are shown last
// only as long as their chart, which isn't there at dusk.
import ../rules/game { Game, NightChoice }
import ./ending
import ./session
import ./sorting
import ./viewing
import ./watch

// Begins a night in this tab, unless the game has moved on from what was `seen`. Beginning the same
// night again at its own dusk doesn't change the game, so no task runs, and only the camera goes
// back.
pub fn begin_night(seen: Game, wanted: NightChoice) -> Bool {
  if not session.start(seen, wanted) { return false }
  watch.reset_aim()
  true
}

// Dusk may come round again while an hour of the old night is still playing.
task at_dusk {
  run while session.game.aims.is_empty()
  restart on session.choice

  watch.skip_ahead()
  watch.reset_aim()
  viewing.reset_view()
  sorting.reset_tool_and_group()
}

// Another tab's night may be past its dusk by the time that this one hears of it.
task on_another_night {
  restart on session.choice

  watch.reset_aim()
  viewing.reset_view()
}

task on_another_phase_or_width {
  restart on watch.phase, viewing.is_narrow

  viewing.reset_view()
}

task when_undeveloped {
  run while not session.game.is_developed

  ending.put_picture_away()
}

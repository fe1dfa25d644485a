// The game that's being played, which is kept in the browser, and what follows from it.
import storage
import extra/undo { History }
import widgets/toasts
import ../rules/camera { Aim }
import ../rules/evidence { Evidence, Truth }
import ../rules/forecast { Percent }
import ../rules/game { Game, NightChoice }
import ../rules/night { Night }
import ../rules/notebook { Notebook }
import ./records

// The first night has a December sky, for the sake of Orion.
live saved = storage.slot("game", Game(3, :quiet), on.outside_change: @history.clear())

// Earlier versions of the notebook. Another tab's change clears them, or Undo would erase its work.
var history = History<Notebook>.new()

pub live game = @saved.value

// Which night this is.
pub live choice = @game.choice()

// Making a night takes a moment, so it follows just these, and not the whole game.
live number = @game.number
live difficulty = @game.difficulty

// The night has the answers, so it stays private. Other files get its evidence, and at last its
// truth, and package.stet doesn't let them make a night of their own.
live night = Night(@number, @difficulty)
live aims = @game.aims
pub live clouds = @game.clouds()
pub live evidence = Evidence(@night, @aims, @clouds)
pub live truth = Truth.of(@night, @game)

// The clear share that was forecast for each exposed hour. A clear night has none.
pub live shares: List<Percent> = if @clouds is some(clouds) {
  List.filled_by(@aims.size, hour => forecast.clear_share(clouds, @aims[hour], hour))
} else {
  []
}

pub live is_cloudy = @game.weather == :cloudy
pub live month = @evidence.month

pub live title = "Night {@number} · {@month.title} · {@difficulty.title}"
  + if @is_cloudy { " · Cloudy" } else { "" }

// The saved game may have been developed by a version of the page that kept no logbook.
task remember_earlier_night {
  run while @game.is_developed and not records.was_developed(@choice)
  restart on @choice

  records.remember(@choice)
}

// Every change to the game goes through here. Another tab may have moved it on from what the player
// had `seen`, unheard or while a question was open. Then this only catches up, and returns false.
fn change_game(seen: Game, make_change: pure fn(edit Game)) -> Bool {
  is_changed = @saved.change(it => {
    if it != seen { return false }
    make_change(edit it)
    true
  })

  if not is_changed {
    records.catch_up()
    toasts.show("The game has moved on in another tab, so that wasn't done.")
  }

  is_changed
}

pub fn expose(aim: Aim) -> Bool { change_game(@game, it => it.expose(aim)) }

pub fn develop(seen: Game) -> Bool {
  if not change_game(seen, it => it.develop()) { return false }
  records.enter(@choice, @truth?.score else return false)
  true
}

// The form and links call resets.begin_night, which calls this.
pub fn start(seen: Game, wanted: NightChoice) -> Bool {
  @history.clear()
  fresh = Game(wanted.number, wanted.difficulty, weather: wanted.weather)
  change_game(seen, it => it = copy fresh)
}

pub live book = @game.notebook
pub live can_undo = @history.can_undo() and not @game.is_developed
pub live can_redo = @history.can_redo() and not @game.is_developed

// Makes a change to the notebook, as one step for Undo.
pub fn change_book(make_change: fn(edit Notebook)) {
  var changed = copy @book
  @history.change(edit changed, make_change)
  write(changed)
}

pub fn undo() {
  var earlier = copy @book
  if @history.undo(edit earlier) { write(earlier) }
}

pub fn redo() {
  var later = copy @book
  if @history.redo(edit later) { write(later) }
}

fn write(notebook: Notebook) { _ = change_game(@game, it => it.write(notebook)) }

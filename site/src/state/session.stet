// The game that's being played, which is kept in the browser, and what follows from it.
import storage
import extra/undo { History }
import ../rules/camera { Aim }
import ../rules/game { Game }
import ../rules/night { Difficulty, Night, NightNumber }
import ../rules/notebook { Notebook }
import ../rules/score

// The first night has a December sky, for the sake of Orion.
live saved = storage.slot("game", Game(3, :quiet), on.outside_change: @history.clear())

// Earlier versions of the notebook. Another tab's change clears them, or Undo would erase its work.
var history = History<Notebook>.new()

pub live game = @saved.value

// Making a night takes a moment, so it follows just these, and not the whole game.
live number = @game.number
live difficulty = @game.difficulty
pub live sky = Night(@number, @difficulty)
pub live title = "Night {@number} · {@sky.month.title} · {@difficulty.title}"

live aims = @game.aims
pub live caught = camera.catches(@sky, @aims)
pub live streaks = @caught.map(camera.measure)

pub live outcomes = score.judge(@sky.showers, @caught, @book)
pub live total = score.total(@outcomes)

live best = storage.slot("best", Map<Difficulty, Int>())
pub live best_scores = @best.value

pub fn expose(aim: Aim) { @saved.change(it => it.expose(aim)) }

pub fn develop() {
  @saved.change(it => it.develop())
  if not @game.is_developed { return }
  (level, points) = (@difficulty, @total)
  @best.change(it => it[level] = max(points, it.get(level) else 0))
}

pub fn start(number: NightNumber, difficulty: Difficulty) {
  @saved.set(Game(number, difficulty))
  @history.clear()
}

pub live book = @game.notebook
pub live can_undo = @history.can_undo() and not @game.is_developed
pub live can_redo = @history.can_redo() and not @game.is_developed

// Makes a change to the notebook, as one step for Undo.
pub fn change_book(make_change: fn(edit Notebook)) {
  var changed = copy @book
  @history.change(edit changed, make_change)
  write(changed)
}

pub fn undo() {
  var earlier = copy @book
  if @history.undo(edit earlier) { write(earlier) }
}

pub fn redo() {
  var later = copy @book
  if @history.redo(edit later) { write(later) }
}

fn write(notebook: Notebook) { @saved.change(it => it.write(notebook)) }

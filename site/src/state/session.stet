// The game that's being played, which is kept in the browser, and what follows from it.
import storage
import ../rules/camera { Aim }
import ../rules/game { Game }
import ../rules/night { Night }

// The first night has a December sky, for the sake of Orion.
live saved = storage.slot("game", Game(3, :quiet))

pub live game = @saved.value

// Making a night takes a moment, so it follows just these, and not the whole game.
live number = @game.number
live difficulty = @game.difficulty
pub live sky = Night(@number, @difficulty)

live aims = @game.aims
pub live caught = camera.catches(@sky, @aims)
pub live streaks = @caught.map(camera.measure)

pub fn expose(aim: Aim) { @saved.change(it => it.expose(aim)) }

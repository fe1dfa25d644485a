// One game, from dusk to the developed picture. This is all that's saved, since the night itself
// can be made again from its number.
import json { Json }
import ./camera { Aim }
import ./hours { hour_count }
import ./night { Difficulty, NightNumber }
import ./notebook { Group, Notebook }
import ./weather { Clouds, Weather }

// Which night is played: its number, its sky and its weather. The form and a link each choose one.
pub data NightChoice { number: NightNumber, difficulty: Difficulty, weather: Weather }

pub type Phase = watching | dawn | developed

// `aims` has the camera's aim for each hour that has been exposed.
pub type Game {
  pub readonly number: NightNumber,
  pub readonly difficulty: Difficulty,
  pub readonly weather: Weather = :clear,
  pub readonly aims: List<Aim> = [],
  pub readonly notebook: Notebook = Notebook(),
  pub readonly is_developed: Bool = false,
}
  claim @aims.size <= hour_count
  // The truth is never shown while there's still an hour to expose.
  claim if @is_developed { @aims.size == hour_count }

pub Game is Json

pub fn Game.new(number: NightNumber, difficulty: Difficulty, weather: Weather = :clear) -> Game {
  Game { number, difficulty, weather }
}

pub fn Game.choice(self) -> NightChoice {
  NightChoice { number: @number, difficulty: @difficulty, weather: @weather }
}

pub fn Game.clouds(self) -> Clouds? {
  // A clear night has none, and a cloudy one's go by its number alone.
  claim identical(result, if @weather == :clear { none } else { some(Clouds(@number)) })

  if @weather == :cloudy { Clouds(@number) } else { none }
}

pub fn Game.phase(self) -> Phase {
  if @is_developed { :developed } else if @aims.size < hour_count { :watching } else { :dawn }
}

// Whether another night would take the place of unfinished work.
pub fn Game.is_under_way(self) -> Bool { not @aims.is_empty() and not @is_developed }

// There's one group for each shower, so nobody can cover the sky with guesses.
pub fn Game.groups(self) -> List<Group> { Group.all[..@difficulty.shower_count] }

pub fn Game.expose(edit self, aim: Aim) {
  // An hour is exposed once, and can't be aimed again after its meteors have been seen.
  claim @aims == if old @aims.size < hour_count { old @aims + [aim] } else { old @aims }
  claim identical(self, Game { ..old self, aims: @aims })

  if @phase() == :watching { @aims.push(aim) }
}

pub fn Game.write(edit self, take notebook: Notebook) {
  // The answers can't be changed once the truth has been shown.
  claim identical(self, if @is_developed { old self } else { Game { ..old self, notebook } })

  if not @is_developed { @notebook = notebook }
}

pub fn Game.develop(edit self) {
  claim identical(self, Game { ..old self, is_developed: @aims.size == hour_count })

  if @phase() == :dawn { @is_developed = true }
}

// The groups that lack a source or a busiest hour.
pub fn Game.unfinished(self) -> List<Group> {
  @groups().filter(group => {
    answer = @notebook.answer(group)
    answer.source is none or answer.busiest is none
  })
}

// The records that outlast a game: the best scores, and the logbook of the nights that have been
// developed. Both are kept in the browser.
import storage
import ../rules/game { NightChoice }
import ../rules/logbook { BestScores, Logbook, name_of }
import ../rules/weather { Weather }

live log = storage.slot("logbook", Logbook())

// Each weather has its own bests. They're stored apart because "best" was there before weather was,
// and what earlier versions saved under it counts as Clear's.
live clear_best = storage.slot("best", BestScores())
live cloudy_best = storage.slot("cloudy_best", BestScores())

pub fn best_scores(weather: Weather) -> BestScores {
  match weather {
    :clear => @clear_best.value
    :cloudy => @cloudy_best.value
  }
}

// A slot can't be returned, so reading one and changing it each have to choose it.
fn change_best_scores(weather: Weather, make_change: pure fn(edit BestScores)) {
  match weather {
    :clear => @clear_best.change(make_change)
    :cloudy => @cloudy_best.change(make_change)
  }
}

pub fn was_developed(choice: NightChoice) -> Bool { @log.value.has(name_of(choice)) }

// Whether the last time that a night was developed wasn't its first.
pub fn is_replay(choice: NightChoice) -> Bool { @log.value.is_replay(name_of(choice)) }

// Enters a night that has just been developed, and counts its score unless it's a replay.
pub fn enter(choice: NightChoice, points: Int) {
  name = name_of(choice)
  @log.change(it => it.enter(name))
  entries = @log.value
  change_best_scores(choice.weather, it => entries.count_score(edit it, name, points))
}

// Enters a night that's found developed, unless it's there already. No score is counted.
pub fn remember(choice: NightChoice) { @log.change(it => it.remember(name_of(choice))) }

// Learns which nights other tabs have developed, in case this one didn't hear.
pub fn catch_up() { @log.read_again() }

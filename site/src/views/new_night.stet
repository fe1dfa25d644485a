// The form that starts another night.
import widgets/dialog
import ../rules/game { NightChoice }
import ../rules/night { Difficulty, NightNumber }
import ../rules/weather { Weather }
import ../state/records
import ../state/resets
import ../state/session

table describe_sky(difficulty: Difficulty) -> Str {
  :quiet => "Three showers, each with a speed of its own."
  :busy  => "Four showers, two of them at the same speed."
  :storm => "Five showers at three speeds, and twice the strays."
}

table describe_weather(weather: Weather) -> Str {
  :clear  => "Nothing gets in the camera's way."
  :cloudy => "The same meteors, behind drifting cloud. Aim for the gaps."
}

pub view NewNight(on.close) {
  var difficulty = session.game.difficulty
  var weather = session.game.weather
  var number: NightNumber? = NightNumber.of(1 + Random.below(99_999))
  live wanted =
    @number.map(number => NightChoice { number, difficulty: @difficulty, weather: @weather })

  fn begin() {
    if resets.begin_night(session.game, @wanted else return) { on.close() }
  }

  <dialog.Dialog aria-label="A new night" on.close={on.close()}>
    <form on.submit={begin()}>
      <h2>"A new night"</h2>
      <fieldset>
        <legend>"The sky"</legend>
        for choice in Difficulty.all {
          <label>
            <input
              type="radio"
              name="difficulty"
              aria-label={choice.title}
              checked={@difficulty == choice}
              on.change={@difficulty = choice}
            />
            <span>
              <b>{choice.title}</b>
              if records.best_scores(@weather).get(choice) is some(best) {
                <span class="badge">"Best {best}"</span>
              }
              <small>{describe_sky(choice)}</small>
            </span>
          </label>
        }
      </fieldset>
      <fieldset>
        <legend>"The weather"</legend>
        for choice in Weather.all {
          <label>
            <input
              type="radio"
              name="weather"
              aria-label={choice.title}
              checked={@weather == choice}
              on.change={@weather = choice}
            />
            <span><b>{choice.title}</b><small>{describe_weather(choice)}</small></span>
          </label>
        }
      </fieldset>
      <label>
        "Night number"
        <input inputmode="numeric" aria-label="Night number" value={edit @number}/>
        <small>
          "From 1 to 99999. A friend who picks the same sky and number gets the same meteors."
        </small>
      </label>
      if @wanted is some(wanted) and records.was_developed(wanted) {
        <p class="warning" role="status">
          "You've developed this night before, so it won't count toward Best in either weather."
        </p>
      }
      if session.game.is_under_way() {
        <p class="warning">"This gives up the night that you're in the middle of."</p>
      }
      <footer>
        <button type="button" on.click={on.close()}>"Cancel"</button>
        <button class="primary" disabled={@number is none}>"Begin"</button>
      </footer>
    </form>
  </dialog.Dialog>
}

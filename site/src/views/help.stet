import widgets/dialog
import widgets/shortcuts
import ../rules/forecast { best_gap }
import ../rules/score
import ../state/commands

pub view Help(on.close) {
  <dialog.Dialog class="wide" aria-label="How to play" on.close={on.close()}>
    <div class="help" tabindex="-1" autofocus>
      <h2>"How to play"</h2>
      <section>
        <p>
          "You're lying on your back, with north at the top and so east on the left. "
          "The sky turns all night, but streaks and sources keep their places among the stars."
        </p>
        <dl class="tools">
          <dt>"Aim"</dt>
          <dd>
            "Moves the camera. Tracks from one part of the sky run nearly parallel, so move it often."
          </dd>
          <dt>"Gather"</dt>
          <dd>
            "Takes every loose track that passes through its ring. Narrow the speeds first, and fewer strays will come along. "
            "Tracks that don't suit the chosen group go to an empty one, or are refused if there's none."
          </dd>
          <dt>"Pick"</dt>
          <dd>"Puts one streak in the chosen group, or sets it loose again."</dd>
          <dt>"Mark"</dt>
          <dd>"At dawn, puts your answer for the chosen group's source on the sky."</dd>
        </dl>
        <p>
          "The camera may look away at a shower's peak, so also check how many fell in each hour, which is counted under the sky."
        </p>
        <p>
          "Each shower is worth {score.source_worth} points for its source, {score.hour_worth} for its busiest hour "
          "and {score.sorting_worth} for its streaks. Your score is their average."
        </p>
      </section>
      <section class="weather">
        <h3>"Cloudy nights"</h3>
        <p>
          "A meteor whose middle is behind cloud leaves no streak. While you aim, dashes show where the clouds will be when the hour ends, "
          "and the readout says how clear the ring will be over that hour. The best gaps are about {best_gap}% clear."
        </p>
        <p>
          "A low bar may just mean cloud, so each hour shows how clear it was. The count of all that fell includes the hidden ones."
        </p>
      </section>
      <section class="friends">
        <h3>"Playing with a friend"</h3>
        <p>
          "Copy link, beside New night, gives you an address to send. It begins the same night, sky and weather."
        </p>
      </section>
      <section>
        <h3>"Keys"</h3>
        <p>
          "While the sky has the focus, the arrows move the camera or the tool, and Shift makes the steps fine. "
          "Enter uses the tool, and + and − zoom."
        </p>
        <shortcuts.Sheet commands={commands.available}/>
      </section>
      <button on.click={on.close()}>"Close"</button>
    </div>
  </dialog.Dialog>
}

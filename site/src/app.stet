import icons { Icon }
import widgets/dialog
import widgets/toasts
import widgets/tooltips
import ./views/new_night { NewNight }
import ./views/results { Results }
import ./state/watch
import ./views/speeds { Speeds }
import ./views/groups { Groups }
import ./views/toolbar { Toolbar }
import ./state/session
import ./views/stage { Stage }
import ./views/timeline { Timeline }

view Page() {
  var is_choosing_night = false

  <main class="observatory dark">
    <header class="masthead">
      <hgroup>
        <h1>"Where the Meteors Begin"</h1>
        <p>
          "Night {session.game.number} · {session.sky.month.title} · {session.game.difficulty.title}"
        </p>
      </hgroup>
      <button
        class="ghost icon"
        aria-label="New night"
        data-tip="New night"
        on.click={@is_choosing_night = true}
      >
        <Icon name={icons.moon_star}/>
      </button>
    </header>
    <Stage/>
    if watch.phase != :developed { <Toolbar/> }
    <Timeline on.new_night={@is_choosing_night = true}/>
    <aside class="desk">
      if watch.phase == :developed {
        <Results/>
      } else if not session.game.aims.is_empty() {
        <Speeds/>
        <Groups/>
      }
    </aside>
    if @is_choosing_night { <NewNight on.close={@is_choosing_night = false}/> }
    <dialog.ConfirmDialog/>
    <toasts.ToastList/>
    <tooltips.Tooltips/>
  </main>
}

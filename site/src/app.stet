import widgets/dialog
import widgets/toasts
import widgets/tooltips
import ./views/results { Results }
import ./state/watch
import ./views/speeds { Speeds }
import ./views/groups { Groups }
import ./views/toolbar { Toolbar }
import ./state/session
import ./views/stage { Stage }
import ./views/timeline { Timeline }

view Page() {
  <main class="observatory dark">
    <header class="masthead">
      <hgroup>
        <h1>"Where the Meteors Begin"</h1>
        <p>
          "Night {session.game.number} · {session.sky.month.title} · {session.game.difficulty.title}"
        </p>
      </hgroup>
    </header>
    <Stage/>
    if watch.phase != :developed { <Toolbar/> }
    <Timeline/>
    <aside class="desk">
      if watch.phase == :developed {
        <Results/>
      } else {
        <Speeds/>
        <Groups/>
      }
    </aside>
    <dialog.ConfirmDialog/>
    <toasts.ToastList/>
    <tooltips.Tooltips/>
  </main>
}

import widgets/toasts
import widgets/tooltips
import ./views/speeds { Speeds }
import ./views/groups { Groups }
import ./views/toolbar { Toolbar }
import ./state/session
import ./views/stage { Stage }
import ./views/timeline { Timeline }

view Page() {
  <main class="observatory dark">
    <header class="masthead">
      <hgroup>
        <h1>"Where the Meteors Begin"</h1>
        <p>
          "Night {session.game.number} · {session.sky.month.title} · {session.game.difficulty.title}"
        </p>
      </hgroup>
    </header>
    <Stage/>
    <Toolbar/>
    <Timeline/>
    <aside class="desk"><Speeds/><Groups/></aside>
    <toasts.ToastList/>
    <tooltips.Tooltips/>
  </main>
}

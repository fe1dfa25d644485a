import icons { Icon }
import widgets/dialog
import widgets/shortcuts
import widgets/toasts
import widgets/tooltips
import ./state/arriving
import ./state/commands
import ./state/copying { BrowserCopier, Copier }
import ./state/double_clicks
import ./state/session
import ./state/watch
import ./views/copy_by_hand { CopyByHand }
import ./views/groups { Groups }
import ./views/guide { Coach, Introduction }
import ./views/help { Help }
import ./views/new_night { NewNight }
import ./views/results { Results }
import ./views/speeds { Speeds }
import ./views/stage { Stage }
import ./views/timeline { Timeline }
import ./views/toolbar { Toolbar }

with Copier = BrowserCopier {}

view Page() {
  var listener = shortcuts.Listener()

  fn run_shortcut(event: KeyEvent) {
    deed = @listener.press(event, commands.available) else return

    // A key that's held down would spend the whole night.
    if not (event.repeat and deed == :go_on) { commands.run(deed) }
  }

  <main class="observatory dark" on.mount={double_clicks.listen()} on.keydown={run_shortcut(event)}>
    <Masthead/>
    <Stage/>
    if watch.phase != :developed { <Toolbar/> }
    <Timeline/>
    <Desk/>
    if commands.dialog is some(open) {
      match open {
        :new_night => <NewNight on.close={commands.close_dialog()}/>
        :help => <Help on.close={commands.close_dialog()}/>
      }
    }
    if copying.uncopied is some(address) {
      <CopyByHand address={address} on.close={copying.put_away()}/>
    }
    <dialog.ConfirmDialog/>
    <toasts.ToastList/>
    <tooltips.Tooltips/>
  </main>
}

view Masthead() {
  <header class="masthead">
    <hgroup>
      <h1>"Where the Meteors Begin"</h1>
      <p>{session.title}</p>
    </hgroup>
    <button
      class="ghost icon"
      aria-label="Copy link"
      data-tip="Copy link"
      on.click={await copying.copy_link()}
    >
      <Icon name={icons.link}/>
    </button>
    <button
      class="ghost icon"
      aria-label="New night"
      data-tip="New night"
      on.click={commands.open(:new_night)}
    >
      <Icon name={icons.moon_star}/>
    </button>
    <button
      class="ghost icon"
      aria-label="How to play"
      data-tip="How to play"
      on.click={commands.open(:help)}
    >
      <Icon name={icons.circle_question_mark}/>
    </button>
  </header>
}

view Desk() {
  <aside class="desk">
    if watch.phase == :developed and session.truth is some(truth) {
      <Results truth={truth}/>
    } else if session.game.aims.is_empty() {
      <Introduction/>
    } else {
      <Coach/>
      <Speeds/>
      <Groups/>
    }
  </aside>
}

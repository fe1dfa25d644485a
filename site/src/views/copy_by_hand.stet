// Shows a link that the browser wouldn't copy.
import browser
import widgets/dialog

pub view CopyByHand(address: Str, on.close) {
  <dialog.Dialog aria-label="The link to this night" on.close={on.close()}>
    <h2>"The link to this night"</h2>
    <label>
      "This browser wouldn't copy it, so copy it from here."
      <textarea readonly autofocus value={address} on.mount={element.select()}></textarea>
    </label>
    <footer><button on.click={on.close()}>"Close"</button></footer>
  </dialog.Dialog>
}

// Copying the link to the night that's being played.
import browser
import widgets/toasts
import ../rules/link
import ./session

// This stands before the clipboard, so that a test can have the browser refuse.
pub port Copier {
  write(text: Str) within forever -> copied | refused
}

pub data BrowserCopier {}

pub BrowserCopier is Copier {
  fn write(self, text: Str) -> Copier.write {
    if await Clipboard.write(text) { :copied } else { :refused }
  }
}

// The link that the browser wouldn't copy, while it's shown.
pub var uncopied: Text? = none

pub fn put_away() { @uncopied = none }

pub fn copy_link() {
  address = link.write(session.choice, "{window.location.origin}{window.location.pathname}")
  if await Copier.write(address) is :copied {
    toasts.show("Link copied")
  } else {
    @uncopied = address
  }
}

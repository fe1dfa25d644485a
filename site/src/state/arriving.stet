// Following the link that the page was opened by.
import browser
import router
import widgets/dialog
import widgets/toasts
import ../rules/game { NightChoice }
import ../rules/link
import ./records
import ./resets
import ./session

task follow_link {
  match link.read(router.url) {
    :no_link => return
    :bad => toasts.show("That link doesn't name a night.")
    :good(wanted) => await follow(wanted)
  }

  // Otherwise a reload would follow it again, after the player had gone on to another night. A path
  // that begins with two slashes can't be named, but a bare "?" keeps it.
  router.replace(Href.on_this_site(window.location.pathname) else "?")
}

fn follow(wanted: NightChoice) {
  seen = copy session.game
  match link.opening(wanted, seen) {
    :carry_on => return
    :ask => if not await may_give_up(wanted) { return }
    :begin => {}
  }

  if not resets.begin_night(seen, wanted) { return }
  if records.was_developed(wanted) {
    toasts.show("You've developed this night before, so it won't count toward Best.")
  }
}

fn may_give_up(wanted: NightChoice) -> Bool {
  await dialog.confirm(
    "Begin Night {wanted.number}, {wanted.difficulty.title}, {wanted.weather.title}?",
    detail: "This link gives up the night that you're in the middle of, which is {session.title}.",
    accept: "Begin",
    decline: "Keep my night",
    is_destructive: true,
  )
}

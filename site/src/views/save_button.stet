import browser
import icons { Icon }
import widgets/toasts
import ../paint/exposure { Exposure }
import ../paint/print
import ../rules/hours
import ../state/scenes
import ../state/session

pub view SaveButton() {
  <button on.click={await save_picture()}><Icon name={icons.download}/> "Save the picture"</button>
}

fn save_picture() {
  scene = Exposure { ..scenes.picture, from: 0.0, until: hours.dawn, is_labeled: true, pins: [] }
  name = "meteors-night-{session.game.number}.png"
  caption = "{session.title} · Score {session.total}"
  picture = await print.make(scene, session.sky, scenes.faint_stars, caption)
    else return toasts.show("This browser couldn't make the picture.", kind: :error)
  Files.download(File([picture], name, type: "image/png"))
}

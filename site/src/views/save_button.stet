import browser
import icons { Icon }
import widgets/toasts
import ../paint/exposure { Exposure }
import ../paint/print
import ../rules/evidence { Truth }
import ../rules/hours
import ../state/scenes
import ../state/session

pub view SaveButton(truth: Truth) {
  <button on.click={await save_picture(truth)}>
    <Icon name={icons.download}/> "Save the picture"
  </button>
}

fn save_picture(truth: Truth) {
  scene = Exposure { ..scenes.picture, from: 0.0, until: hours.dawn, is_labeled: true, pins: [] }
  name = "meteors-night-{session.game.number}.png"
  caption = "{session.title} · Score {truth.score}"
  picture = await print.make(scene, truth.night, scenes.faint_stars, caption)
    else return toasts.show("This browser couldn't make the picture.", kind: :error)
  Files.download(File([picture], name, type: "image/png"))
}

// The sky itself. The stars have a canvas of their own, so that they aren't painted again each time
// that the pointer moves.
import browser
import icons { Icon }
import vectors { vec2 }
import extra/zoomable/buttons
import ../paint/backdrop
import ../paint/exposure
import ../paint/overlay
import ../paint/pen { Pen, fresh_pen }
import ../rules/hours
import ../state/pointing
import ../state/scenes
import ../state/session
import ../state/sorting
import ../state/viewing
import ../state/watch

fn pen_for(canvas: HTMLCanvasElement) -> Pen? {
  fresh_pen(canvas, viewing.size, window.device_pixel_ratio)
}

fn follow_size(element: HTMLElement) {
  observer = ResizeObserver(_ => {
    viewing.resize(vec2(F64(element.client_width), F64(element.client_height)))
  })

  observer.observe(element)
}

fn description() -> Text {
  if watch.phase == :developed { return "Every meteor of the night, in one picture" }
  "The sky, with {watch.streaks.size.with_noun("streak", "streaks")}"
}

pub view Stage() {
  // When the browser's graphics restart, it gives each canvas back blank.
  var restorations = 0

  fn repaint_when_restored(canvas: HTMLCanvasElement) {
    canvas.on_contextrestored(_ => @restorations += 1)
  }

  task paint_backdrop {
    restart on scenes.scenery, @restorations

    await next_draw()
    pen = pen_for(document.element("canvas#backdrop")) else return
    backdrop.paint(pen, scenes.scenery, scenes.faint_stars)
  }

  task paint_overlay {
    run while watch.phase != :developed
    restart on scenes.work, @restorations

    await next_draw()
    pen = pen_for(document.element("canvas#sky")) else return
    overlay.paint(pen, scenes.work)
  }

  task paint_exposure {
    run while watch.phase == :developed
    restart on scenes.picture, @restorations

    await next_draw()
    pen = pen_for(document.element("canvas#sky")) else return
    if session.truth is some(truth) { exposure.paint(pen, scenes.picture, truth.night.meteors) }
  }

  <div class="stage" on.mount={follow_size(element)}>
    <canvas id="backdrop" aria-hidden="true" on.mount={repaint_when_restored(element)}></canvas>
    <canvas
      id="sky"
      role="application"
      tabindex="0"
      class="tool-{sorting.tool?.name else "none"}"
      aria-label={description()}
      on.mount={repaint_when_restored(element)}
      on.keydown={pointing.press_key(event)}
      on.blur={pointing.leave()}
      on.pointerdown={pointing.press(event)}
      on.pointermove={pointing.move(event)}
      on.pointerup={pointing.lift(event)}
      on.wheel.prevent={pointing.turn_wheel(event)}
      on.pointerleave={pointing.leave()}
      on.pointercancel={pointing.cancel(event)}
    ></canvas>
    <Readout/>
    <button
      class="chart-switch"
      aria-pressed={viewing.outlook == :chart}
      disabled={watch.is_exposing}
      on.click={viewing.toggle_chart()}
    >
      <Icon name={icons.map}/> "Whole night"
    </button>
    <buttons.Buttons
      can_zoom_in={viewing.zoomed.scale < viewing.most_zoom}
      can_zoom_out={viewing.zoomed.scale > 1.0}
      on.zoom={viewing.zoom_by(value)}
    />
  </div>
}

view Readout() {
  <div class="readout">
    <strong>
      if viewing.outlook == :chart { "All night" } else { {hours.clock(viewing.time)} }
    </strong>
    <span>
      match viewing.outlook {
        :chart if watch.phase == :developed => "Every meteor, in one exposure"
        :chart => "Held still among the stars"
        :turned(time) => if time < watch.now { "Looking back" } else { "Looking ahead" }
        :present => if watch.phase == :watching { "Camera: {watch.aim.words()}" } else { "Dawn" }
      }
    </span>
    if viewing.outlook == :present and watch.coming_share() is some(share) {
      <span class="forecast">"{share}% clear"</span>
    }
  </div>
}

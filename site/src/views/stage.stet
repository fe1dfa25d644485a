// The sky itself.
import browser
import vectors { vec2 }
import ../paint/backdrop { Backdrop }
import ../paint/pen { Pen, fresh_pen }
import ../sky/atlas
import ../state/viewing

live faint_stars = atlas.faint_stars(3600)

live scenery = Backdrop {
  lens: viewing.lens,
  size: viewing.size,
  ground: 1.0,
  figures: 1.0,
  twilight: 0.0,
}

fn pen_for(canvas: HTMLCanvasElement) -> Pen? {
  fresh_pen(canvas, viewing.size, window.device_pixel_ratio)
}

fn follow_size(element: HTMLElement) {
  ResizeObserver(_ => viewing.resize(vec2(F64(element.client_width), F64(element.client_height))))
    .observe(element)
}

pub view Stage() {
  task paint_backdrop {
    restart on @scenery

    await next_draw()
    pen = pen_for(document.element("canvas#backdrop")) else return
    backdrop.paint(pen, @scenery, @faint_stars)
  }

  <div class="stage" on.mount={follow_size(element)}>
    <canvas id="backdrop" role="img" aria-label="The night sky"></canvas>
  </div>
}

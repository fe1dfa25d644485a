// A dot for each streak, by speed and time. A shower shows as a column, thickest at its peak.
import widgets/range_slider { Range }
import ../paint/colors
import ../rules/hours
import ../rules/notebook { Band, all_speeds }
import ../state/session
import ../state/sorting
import ../state/watch

const width = 360.0
const plot_height = 96.0

// This leaves room for the slider's thumbs, and so lines the chart up with it.
const margin = 16.0

// A click on the chart shows the speeds that are this near to it.
const band_reach = 5

const whole_range = Range { low: all_speeds.low, high: all_speeds.high }

fn x_of(speed: Int) -> F64 {
  margin
    + (width - 2.0 * margin) * F64(speed - all_speeds.low) / F64(all_speeds.high - all_speeds.low)
}

fn y_of(time: F64) -> F64 { 4.0 + (plot_height - 8.0) * time / hours.dawn }

pub view Speeds() {
  var range = whole_range

  task follow_slider {
    restart on @range

    sorting.show_speeds(Band { low: @range.low, high: @range.high })
  }

  fn show_around(event: PointerEvent) {
    x = event.x * width / event.width
    var speed = all_speeds.low
    while speed < all_speeds.high and x_of(speed) + x_of(speed + 1) < 2.0 * x { speed += 1 }
    @range = Range {
      low: max(speed - band_reach, all_speeds.low),
      high: min(speed + band_reach, all_speeds.high),
    }
  }

  <section class="speeds">
    <header>
      <h2>"Speeds"</h2>
      if sorting.band == all_speeds {
        <p>"Click a column to see it alone"</p>
      } else {
        <p>
          <span>"{sorting.band.low}–{sorting.band.high} km/s"</span>
          " · "
          <button class="link" on.click={@range = whole_range}>"All speeds"</button>
        </p>
      }
    </header>
    // The slider below does the same for the keyboard.
    <div role="presentation" on.click={show_around(event)}>
      <svg
        viewBox="0 0 {width} {plot_height + 15.0}"
        role="img"
        aria-label="Each streak's speed and time"
      >
        <Axes/>
        for at, streak in watch.streaks key at {
          <circle
            cx={x_of(streak.speed)}
            cy={y_of(streak.time)}
            r="2.8"
            style.--hue={colors.hue(F64(streak.speed))}
            class.filed={session.book.group_of(at) is not none}
            class.muted-dot={not sorting.band.has(streak.speed)}
          />
        }
      </svg>
    </div>
    <range_slider.Slider
      aria-label="Speeds to show"
      low_label="Slowest"
      high_label="Fastest"
      min={all_speeds.low}
      max={all_speeds.high}
      value={edit @range}
    />
  </section>
}

view Axes() {
  <rect class="plot" width={width} height={plot_height} rx="6"/>
  <rect
    class="band"
    x={x_of(sorting.band.low) - 3.0}
    width={x_of(sorting.band.high) - x_of(sorting.band.low) + 6.0}
    height={plot_height}
    class.whole={sorting.band == all_speeds}
  />
  for speed in 20..=70 by 10 {
    <line x1={x_of(speed)} x2={x_of(speed)} y1="0" y2={plot_height}/>
    <text x={x_of(speed)} y={plot_height + 12.0} text-anchor="middle">{speed}</text>
  }
  <text x="0" y={plot_height + 12.0}>"km/s"</text>
  <text x="4" y="12">"dusk"</text>
  <text x="4" y={plot_height - 5.0}>"dawn"</text>
}

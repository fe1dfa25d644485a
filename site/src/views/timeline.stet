// The night's hours, and the button that moves it on.
import icons { Icon }
import ../rules/hours { Hour }
import ../state/commands
import ../state/session
import ../state/viewing
import ../state/watch

pub view Timeline() {
  <footer class="timeline">
    <div class="hours">
      <ol aria-label="Meteors caught, out of all that fell">
        for hour in hours.all { <HourCell hour={hour}/> }
      </ol>
      <SkyTurner/>
    </div>
    <NextStep/>
  </footer>
}

view HourCell(hour: Hour) {
  live progress = (watch.now - F64(hour)).clamp(0.0, 1.0)
  live caught = watch.streaks.count(streak => streak.hour == hour)
  live fallen = session.evidence.falls.count(fall => fall.hour == hour and fall.time <= watch.now)

  <li
    data-tip={
      if @progress > 0.0 {
        "You caught {@caught} of the {@fallen} that fell over the whole sky"
      } else {
        none
      }
    }
    class.next={watch.now.floor() == F64(hour)}
    style.--progress="{100.0 * @progress}%"
  >
    <time>{hours.short_name(hour)}<span class="minutes">":00"</span></time>
    <span class="tally">
      if @progress > 0.0 { <b>{@caught}</b> <small>" of {@fallen}"</small> } else { "·" }
    </span>
    if session.is_cloudy {
      <small class="share">
        if session.shares.get(hour) is some(share) { <span>"{share}%"</span> <span>" clear"</span> }
      </small>
    }
  </li>
}

const steps_an_hour = 12

view SkyTurner() {
  live time = if viewing.outlook is :turned(time) { time } else { watch.now }
  live step = (@time * F64(steps_an_hour)).round().to_int_clamped()

  fn turn_to(step: Int) {
    chosen = F64(step) / F64(steps_an_hour)
    viewing.look(if chosen == watch.now { :present } else { :turned(chosen) })
  }

  <input
    type="range"
    aria-label="Turn the sky"
    aria-valuetext={hours.clock(@time)}
    data-tip="Drag to turn the sky"
    min="0"
    max={hours.hour_count * steps_an_hour}
    disabled={watch.is_exposing}
    value={@step}
    on.input={turn_to(value)}
  />
}

// This is one button throughout, so that it keeps the focus. A step can't be taken back, so a
// double click counts once.
view NextStep() {
  live next_hour = Hour.of(session.game.aims.size)

  <button
    class.primary={not watch.is_exposing}
    on.click={if event.click_count < 2 { commands.go_on() }}
  >
    if watch.is_exposing {
      <Icon name={icons.fast_forward}/> "Skip ahead"
    } else if @next_hour is some(hour) {
      <Icon name={icons.aperture}/> "Expose {hours.span(hour)}"
    } else if watch.phase == :dawn {
      <Icon name={icons.sunrise}/> "Develop the night"
    } else {
      <Icon name={icons.moon_star}/> "Watch another night"
    }
  </button>
}

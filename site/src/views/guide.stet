// The words that teach the game.
import ../paint/colors
import ../rules/forecast { best_gap }
import ../rules/sphere { cosine, sine }
import ../rules/weather { Weather }
import ../state/session
import ../state/sorting
import ../state/watch

pub view Introduction() {
  <section class="introduction">
    <Diagram/>
    <p class="lead">
      "The meteors of a shower all fly away from one point among the stars. "
      "Tonight {session.game.difficulty.shower_count} showers overlap, along with strays that belong to none. "
      "Find where they begin."
    </p>
    <ol>
      <li>
        <b>"Aim and expose."</b>
        " Drag the camera's ring over the sky, and open the shutter. You have eight hours."
      </li>
      if session.is_cloudy {
        <li>
          <b>"Follow the gaps."</b>
          " Cloud hides meteors, and the dashes show where it will be when the hour ends. "
          "The readout says how clear your aim will be. The best gaps are about {best_gap}% clear."
        </li>
      }
      <li>
        <b>"Trace and gather."</b>
        " Each streak is extended backward, and colored by its speed. Tracks of one color cross at a source."
      </li>
      <li>
        <b>"Mark at dawn."</b>
        " Give each shower's source and busiest hour. Then see the whole night in one picture."
      </li>
    </ol>
  </section>
}

// Three streaks whose tracks meet at a source, and one that passes it by.
view Diagram() {
  <svg
    viewBox="0 0 360 130"
    role="img"
    aria-label="Three streaks point back to one source, and a stray doesn't"
  >
    <g style.--hue={colors.hue(55.0)}>
      for angle in [-6, 9, 24] {
        <Streak
          x={70.0 + 195.0 * cosine(F64(angle))}
          y={36.0 + 150.0 * sine(F64(angle))}
          to_x={70.0}
          to_y={36.0}
        />
      }
      <circle cx="70" cy="36" r="6"/>
      <text x="56" y="40" text-anchor="end">"source"</text>
    </g>
    <g style.--hue={colors.hue(22.0)}>
      <Streak x={95.0} y={100.0} to_x={215.0} to_y={42.0}/>
      <text x="52" y="110" text-anchor="end">"stray"</text>
    </g>
  </svg>
}

// A streak that starts at (x, y), and whose track goes back to another point.
view Streak(x: F64, y: F64, to_x: F64, to_y: F64) {
  <line class="track" x1={x} y1={y} x2={to_x} y2={to_y}/>
  <line class="streak" x1={x} y1={y} x2={x + (x - to_x) * 0.3} y2={y + (y - to_y) * 0.3}/>
}

// A line on what to do next.
pub view Coach() {
  <p class="coach" role="status">{advice(next_step(), session.game.weather)}</p>
}

type Step = wait | aim_elsewhere | gather | keep_watching(firm: Size) | mark | develop

fn next_step() -> Step {
  firm = sorting.summaries.count(summary => summary.fit.verdict == :firm)
  if watch.is_exposing {
    :wait
  } else if watch.phase == :dawn {
    if session.game.unfinished().is_empty() { :develop } else { :mark }
  } else if session.game.aims.size == 1 or (session.is_cloudy and watch.streaks.is_empty()) {
    :aim_elsewhere
  } else if firm == 0 {
    :gather
  } else {
    :keep_watching(firm)
  }
}

fn advice(step: Step, weather: Weather) -> Text {
  wanted = session.game.difficulty.shower_count
  gaps = "The best gaps are about {best_gap}% clear."
  bars = "A low bar may just mean cloud."
  match (step, weather) {
    (:wait, :clear) =>
      "The shutter is open. Meteors flash all over the sky, but only those in the ring are kept."
    (:wait, :cloudy) => "The shutter is open. Only meteors in the ring are kept, and cloud hides any that fall behind it."
    (:aim_elsewhere, :clear) =>
      "Aim somewhere else for the next hour, so that the new tracks cut across these."
    (:aim_elsewhere, :cloudy) =>
      "Aim for a gap somewhere else, so that your tracks will cross. {gaps}"
    (:gather, :clear) => "Where several tracks of one color cross, choose Gather and click. Choose Aim to move the camera again."
    (:gather, :cloudy) =>
      "Where tracks of one color cross, choose Gather and click. Then aim again. {gaps}"
    (:keep_watching(firm), :clear) => "You have {firm} of {wanted} sources firm. Keep moving the camera, and watch for each shower's busiest hour."
    (:keep_watching(firm), :cloudy) => "You have {firm} of {wanted} sources firm. Keep following the gaps, and watch for each busiest hour. {bars}"
    (:mark, :clear) => "Dawn. Gather each of the {wanted} showers into a group, and mark its source and its busiest hour."
    (:mark, :cloudy) =>
      "Dawn. Gather each of the {wanted} showers, and mark its source and its busiest hour. {bars}"
    (:develop, _) => "Every group is marked. Streaks that are still loose count as strays. Develop the night when you're ready."
  }
}

// A group's streaks hour by hour. At dawn the bars are how its busiest hour is chosen.
import ../paint/colors
import ../rules/forecast { Percent }
import ../rules/hours { Hour }
import ../rules/summary { Summary }
import ../state/session
import ../state/sorting
import ../state/watch

pub view Histogram(summary: Summary) {
  live busiest = session.book.answer(summary.group).busiest

  <figure class.blank={summary.speed is none} style.--hue={colors.hue(F64(summary.speed else 0))}>
    <figcaption>
      "Caught each hour"
      if summary.speed is some(speed) { ", at about {speed} km/s" }
      if session.is_cloudy { ", and how clear it was" }
    </figcaption>
    <div class="bars" class.cloudy={session.is_cloudy}>
      for hour in hours.all {
        if watch.phase == :dawn {
          <button
            class="plain hour"
            class.chosen={@busiest == hour}
            aria-label="Busiest at {hours.clock(F64(hour))}"
            aria-description={description(summary.hourly[hour], session.shares.get(hour))}
            aria-pressed={@busiest == hour}
            on.click={sorting.mark_busiest(summary.group, hour)}
          >
            <Bar counts={summary.hourly} hour={hour}/>
          </button>
        } else {
          <div class="hour"><Bar counts={summary.hourly} hour={hour}/></div>
        }
      }
    </div>
  </figure>
}

fn description(caught: Size, share: Percent?) -> Text {
  if share is some(percent) { "{caught} caught, {percent}% clear" } else { "{caught} caught" }
}

view Bar(counts: List<Size>, hour: Hour) {
  <span class="count">
    if F64(hour) < watch.now { {counts[hour]} }
  </span>
  <span class="bar" style.--share={F64(counts[hour]) / F64(max(counts.max() else 0, 1))}></span>
  <small>{hours.short_name(hour)}</small>
  if session.is_cloudy {
    <span class="share">
      if session.shares.get(hour) is some(share) { "{share}%" }
    </span>
  }
}

// The player's groups, and what's known of the one that's being worked on.
import icons { Icon }
import widgets/tabs
import ../paint/colors
import ../rules/crossing
import ../rules/fit { Estimate, Verdict }
import ../rules/hours
import ../rules/sphere
import ../rules/summary { Summary }
import ../state/session
import ../state/sorting
import ../state/watch

pub view Groups() {
  live loose = session.book.members(none, watch.streaks.size).size

  <section class="groups">
    <header>
      <h2>"Groups"</h2>
      <p>"{@loose} of {watch.streaks.size} loose"</p>
    </header>
    <tabs.Tabs
      id="groups"
      aria-label="Groups"
      items={session.game.groups()}
      selected={sorting.group}
      on.select={sorting.choose(value)}
    >
      view label(group) { <GroupLabel summary={sorting.summary_of(group)}/> }
    </tabs.Tabs>
    <tabs.Panel id="groups"><Details summary={sorting.summary_of(sorting.group)}/></tabs.Panel>
  </section>
}

view GroupLabel(summary: Summary) {
  <span
    class="letter"
    class.used={summary.speed is not none}
    style.--hue={colors.hue(F64(summary.speed else 0))}
  >
    {summary.group.letter}
  </span>
  <span class="size">{summary.members.size}</span>
}

view Details(summary: Summary) {
  <div class="details">
    <FitReport summary={summary}/>
    if summary.speed is some(speed) { <Histogram summary={summary} speed={speed}/> }
    <div class="actions">
      if not summary.misfits.is_empty() {
        <button
          class="small"
          disabled={watch.is_exposing}
          on.click={sorting.put(summary.misfits, none)}
        >
          "Drop {summary.misfits.size.with_noun("misfit", "misfits")}"
        </button>
      }
      if not summary.members.is_empty() {
        <button
          class="small ghost"
          disabled={watch.is_exposing}
          on.click={sorting.clear(summary.group)}
        >
          "Clear {summary.group.letter}"
        </button>
      }
    </div>
  </div>
}

view FitReport(summary: Summary) {
  live verdict = summary.fit.verdict

  <div class="fit fit-{@verdict.name}" role="status">
    match @verdict {
      :firm => <Icon name={icons.circle_check}/>
      :too_few => <Icon name={icons.circle_dashed}/>
      :parallel | :scattered => <Icon name={icons.triangle_alert}/>
    }
    <div>
      if summary.members.is_empty() {
        <strong>"Nothing in {summary.group.letter} yet"</strong>
        <p>"Use Gather where several tracks of one color cross."</p>
      } else {
        <strong>{headline(@verdict)}</strong>
        if summary.fit.estimate is some(estimate) { <p class="place">{whereabouts(estimate)}</p> }
        if @verdict != :firm { <p>{advice(@verdict, watch.phase == :watching)}</p> }
      }
    </div>
  </div>
}

table headline(verdict: Verdict) -> Str {
  :too_few   => "Too few tracks to be sure"
  :parallel  => "Nearly parallel tracks: the source is uncertain"
  :scattered => "These tracks don't all meet"
  :firm      => "A firm fit"
}

table advice(verdict: Verdict, is_night: Bool) -> Str {
  :parallel  | true  => "It could lie well along them. Aim off to one side, to catch tracks that cut across."
  :parallel  | false => "It could lie well along them. Look for loose tracks that cut across."
  :scattered | _     => "Some may be strays, or from another shower."
  _          | _     => "Add more, from different sides if you can."
}

fn whereabouts(estimate: Estimate) -> Text {
  doubt = estimate.doubt.long_radius
  margin = if doubt < crossing.longest_radius {
    "{doubt.to_fixed(1)}°"
  } else {
    "{doubt.to_fixed(0)}° or more"
  }

  "{sphere.coordinates(estimate.source)}, give or take {margin}"
}

view Histogram(summary: Summary, speed: Int) {
  live tallest = max(summary.hourly.max() else 0, 1)

  <figure style.--hue={colors.hue(F64(speed))}>
    <figcaption>"Caught each hour, at about {speed} km/s"</figcaption>
    <div class="bars">
      for hour in hours.all {
        <div class="hour">
          <span class="count">{summary.hourly[hour]}</span>
          <span class="bar" style.--share={F64(summary.hourly[hour]) / F64(@tallest)}></span>
          <small>{hours.short_name(hour)}</small>
        </div>
      }
    </div>
  </figure>
}

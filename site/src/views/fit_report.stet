// What the fitting tool says of a group.
import icons { Icon }
import ../rules/crossing
import ../rules/fit { Estimate, Verdict }
import ../rules/sphere
import ../rules/summary { Summary }
import ../state/watch

pub view FitReport(summary: Summary) {
  live verdict = summary.fit.verdict

  <div class="fit fit-{@verdict.name}" role="status">
    match @verdict {
      :firm => <Icon name={icons.circle_check}/>
      :too_few => <Icon name={icons.circle_dashed}/>
      :parallel | :scattered => <Icon name={icons.triangle_alert}/>
    }
    <div>
      if summary.members.is_empty() {
        <strong>"Nothing in {summary.group.letter} yet"</strong>
        <p>"Use Gather where several tracks of one color cross."</p>
      } else {
        <strong>{headline(@verdict)}</strong>
        if summary.fit.estimate is some(estimate) { <p class="place">{whereabouts(estimate)}</p> }
        if @verdict != :firm { <p>{advice(@verdict, watch.phase == :watching)}</p> }
      }
    </div>
  </div>
}

table headline(verdict: Verdict) -> Str {
  :too_few   => "Too few tracks to be sure"
  :parallel  => "Nearly parallel tracks: the source is uncertain"
  :scattered => "These tracks don't all meet"
  :firm      => "A firm fit"
}

table advice(verdict: Verdict, is_night: Bool) -> Str {
  :parallel  | true  => "It could lie well along them. Aim off to one side, to catch tracks that cut across."
  :parallel  | false => "It could lie well along them. Look for loose tracks that cut across."
  :scattered | _     => "Some may be strays, or from another shower."
  _          | _     => "Add more, from different sides if you can."
}

fn whereabouts(estimate: Estimate) -> Text {
  doubt = estimate.doubt.long_radius
  margin = if doubt < crossing.longest_radius {
    "{doubt.to_fixed(1)}°"
  } else {
    "{doubt.to_fixed(0)}° or more"
  }

  "{sphere.coordinates(estimate.source)}, give or take {margin}"
}

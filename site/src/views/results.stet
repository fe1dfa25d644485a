// The score, and how each shower compares with the player's answer.
import ../paint/colors
import ../rules/evidence { Truth }
import ../rules/hours
import ../rules/night { Night, Origin, peak_activity }
import ../rules/score { Outcome }
import ../state/ending
import ../state/records
import ../state/session
import ./save_button { SaveButton }

pub view Results(truth: Truth) {
  <section class="results">
    <div class="score" role="status">
      <p class="figure"><b>{truth.score}</b><small>" / 100"</small></p>
      <div>
        <h2>{score.rank(truth.score)}</h2>
        <p class="fell">
          "{truth.night.meteors.size.with_commas()} meteors fell, and you caught {truth.caught.size}."
        </p>
        if session.is_cloudy {
          <p class="fell">"{truth.hidden} more crossed your ring behind cloud."</p>
        }
      </div>
    </div>
    if records.is_replay(session.choice) {
      <p class="warning">"This was a replay, so it doesn't count toward Best."</p>
    }
    <p class="hint">"Choose a shower to pick it out in the picture."</p>
    for index, outcome in truth.outcomes key index {
      <ShowerCard night={truth.night} index={index} outcome={outcome}/>
    }
    <StrayCard truth={truth}/>
    <SaveButton truth={truth}/>
  </section>
}

view ShowerCard(night: Night, index: Size, outcome: Outcome) {
  live shower = outcome.shower

  <article style.--hue={colors.hue(@shower.speed)}>
    <Heading night={night} origin={:shower(index)} name={ending.showers[index].name}>
      "{@shower.speed.to_fixed(0)} km/s · busiest {hours.span(@shower.busiest)}"
    </Heading>
    if outcome.finding is some(finding) {
      <ul>
        <Line points={outcome.points.source} worth={score.source_worth}>
          "Your mark {finding.group.letter} was {finding.error.to_fixed(1)}° away"
        </Line>
        <Line points={outcome.points.hour} worth={score.hour_worth}>
          if finding.busiest is some(hour) {
            "You said {hours.span(hour)}"
          } else {
            "You gave no hour"
          }
        </Line>
        <Line points={outcome.points.sorting} worth={score.sorting_worth}>
          "You grouped {finding.right} of its {outcome.caught}"
          if finding.wrong > 0 { ", and {finding.wrong.with_noun("other", "others")}" }
        </Line>
      </ul>
    } else {
      <ul>
        <Line points={0} worth={100}>"Not found. You caught {outcome.caught} of its meteors"</Line>
      </ul>
    }
  </article>
}

view StrayCard(truth: Truth) {
  live loose = session.book.members(none, truth.caught.size)
  live caught = truth.caught.count(meteor => meteor.origin == :stray)
  live left_loose = @loose.count(at => truth.caught[at].origin == :stray)

  <article class="strays">
    <Heading night={truth.night} origin={:stray} name="Strays">
      "You caught {@caught}, and left {@left_loose} loose"
    </Heading>
  </article>
}

// The bars are how many really fell in each hour, over the whole sky.
view Heading(night: Night, origin: Origin, name: Str, children: view()) {
  live counts = night.hourly_counts(origin)

  <header>
    <div>
      <h3>
        <button
          class="plain"
          aria-pressed={ending.spotlight == origin}
          on.click={ending.toggle_spotlight(origin)}
        >
          {name}
        </button>
      </h3>
      <p class="facts">children()</p>
    </div>
    <div
      class="spark"
      role="img"
      aria-label="Meteors each hour: {@counts.map(count => "{count}").join(", ")}"
    >
      for hour in hours.all {
        <span style.--share={F64(@counts[hour]) / F64(peak_activity)}></span>
      }
    </div>
  </header>
}

view Line(points: Int, worth: Int, children: view()) {
  <li>
    <span class="what">children()</span>
    <span class="points" class.full={points == worth}>"{points}/{worth}"</span>
  </li>
}

// The player's groups, and what's known of the one that's being worked on.
import icons { Icon }
import widgets/tabs
import ../paint/colors
import ../rules/hours
import ../rules/notebook { Answer }
import ../rules/sphere
import ../rules/summary { Summary }
import ../state/session
import ../state/sorting
import ../state/watch
import ./fit_report { FitReport }
import ./histogram { Histogram }

pub view Groups() {
  live loose = session.book.members(none, watch.streaks.size).size

  <section class="groups">
    <header>
      <h2>"Groups"</h2>
      <p>"{@loose} of {watch.streaks.size} loose"</p>
    </header>
    <tabs.Tabs
      id="groups"
      aria-label="Groups"
      items={session.game.groups()}
      selected={sorting.group}
      on.select={sorting.choose(value)}
    >
      view label(group) { <GroupLabel summary={sorting.summary_of(group)}/> }
    </tabs.Tabs>
    <tabs.Panel id="groups"><Details summary={sorting.summary_of(sorting.group)}/></tabs.Panel>
  </section>
}

view GroupLabel(summary: Summary) {
  <span
    class="letter"
    class.used={summary.speed is not none}
    style.--hue={colors.hue(F64(summary.speed else 0))}
  >
    {summary.group.letter}
  </span>
  <span class="size">{summary.members.size}</span>
  if not session.game.unfinished().has(summary.group) {
    <span class="done" role="img" aria-label="marked"><Icon name={icons.check}/></span>
  }
}

view Details(summary: Summary) {
  live answer = session.book.answer(summary.group)

  <div class="details">
    <FitReport summary={summary}/>
    if watch.phase == :dawn or not summary.members.is_empty() { <Histogram summary={summary}/> }
    if watch.phase == :dawn { <AnswerSoFar answer={@answer}/> }
    if not watch.is_exposing { <Actions summary={summary} answer={@answer}/> }
  </div>
}

view AnswerSoFar(answer: Answer) {
  <div class="answer">
    <p>
      "Source: "
      if answer.source is some(source) {
        <b>{sphere.coordinates(source)}</b>
      } else {
        "use Mark on the sky, or take the fit"
      }
    </p>
    <p>
      "Busiest hour: "
      if answer.busiest is some(hour) { <b>{hours.span(hour)}</b> } else { "click one of the bars" }
    </p>
  </div>
}

view Actions(summary: Summary, answer: Answer) {
  <div class="actions">
    if watch.phase == :dawn and summary.fit.estimate is some(estimate) {
      <button
        class="small"
        disabled={answer.source == estimate.source}
        on.click={sorting.mark_source(summary.group, estimate.source)}
      >
        <Icon name={icons.crosshair}/> "Mark at the fit"
      </button>
    }
    if not summary.misfits.is_empty() {
      <button
        class="small"
        data-tip="These miss the source, or don't share the group's speed"
        on.click={sorting.put(summary.misfits, none)}
      >
        "Drop {summary.misfits.size.with_noun("misfit", "misfits")}"
      </button>
    }
    if not summary.members.is_empty() or answer != Answer {} {
      <button class="small ghost" on.click={sorting.clear(summary.group)}>
        "Clear {summary.group.letter}"
      </button>
    }
  </div>
}

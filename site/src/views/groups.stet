// The player's groups, and what's known of the one that's being worked on.
import widgets/tabs
import ../rules/notebook { Group }
import ../state/session
import ../state/sorting
import ../state/watch

fn size_of(group: Group?) -> Size { session.book.members(group, watch.streaks.size).size }

pub view Groups() {
  <section class="groups">
    <header>
      <h2>"Groups"</h2>
      <p class="loose">"{size_of(none)} of {watch.streaks.size} loose"</p>
    </header>
    <tabs.Tabs
      id="groups"
      aria-label="Groups"
      items={session.game.groups()}
      selected={sorting.group}
      on.select={sorting.choose(value)}
    >
      view label(group) {
        <span class="letter">{group.letter}</span>
        <span class="size">{size_of(group)}</span>
      }
    </tabs.Tabs>
    <tabs.Panel id="groups">
      <button
        class="small ghost"
        disabled={size_of(sorting.group) == 0}
        on.click={sorting.clear(sorting.group)}
      >
        "Clear {sorting.group.letter}"
      </button>
    </tabs.Panel>
  </section>
}

// Sorting streaks into groups, and the tool that's in hand.
import widgets/toasts
import ../rules/gather_choice { Click, group_for }
import ../rules/hours { Hour }
import ../rules/notebook { Band, Group }
import ../rules/sphere { Direction }
import ../rules/summary { Summary, summarize }
import ./session
import ./viewing
import ./watch

pub table Tool | label: Str | key: Str {
  aim          | "Aim"      | "a"
  gather       | "Gather"   | "g"
  pick         | "Pick"     | "p"
  mark         | "Mark"     | "m"
}

var chosen_tool = Tool.aim

var chosen_group = Group.a

// The group that's being worked on. Another tab may have started a night that has fewer.
pub live group = if session.game.groups().has(@chosen_group) { @chosen_group } else { Group.a }

// Streaks of other speeds are dimmed, and the tools pass over them.
pub var band = notebook.all_speeds

pub live summaries = Group.all.map(group => summarize(group, session.book, watch.streaks))

pub fn summary_of(group: Group) -> Summary { @summaries[Int(group)] }

pub live tools: List<Tool> = match watch.phase {
  :watching => [:aim, :gather, :pick]
  :dawn => [:gather, :pick, :mark]
  :developed => []
}

// The chart has no ground to aim from.
pub live tool: Tool? = if @tools.is_empty() or watch.is_exposing {
  none
} else if not @tools.has(@chosen_tool) or (@chosen_tool == :aim and viewing.outlook == :chart) {
  :gather
} else {
  @chosen_tool
}

pub fn reset_tool_and_group() {
  @chosen_tool = :aim
  @chosen_group = :a
}

pub fn take_up(tool: Tool) {
  @chosen_tool = tool
  if tool == :aim { viewing.look(:present) }
}

pub fn choose(group: Group) { @chosen_group = group }

pub fn show_speeds(band: Band) { @band = band }

pub fn gatherable(place: Direction) -> List<Int> {
  session.book.gatherable(watch.streaks, place, @band)
}

// Returns none if Gather would refuse.
pub fn destination(place: Direction) -> Group? {
  in_play = @summaries[..session.game.groups().size]
  group_for(Click { place, band: @band }, watch.streaks, in_play, @group)
}

pub fn gather(place: Direction) {
  found = gatherable(place)
  if found.is_empty() {
    return toasts.show("No loose tracks lead back through that ring.")
  }

  @chosen_group = destination(place) else return toasts.show(
    "These tracks don't suit {@group.letter}, and no group is empty. Choose another group, clear one, or use Pick."
  )
  put(found, @group)
}

// Puts a streak in the group, or sets it loose if it's there already.
pub fn toggle(streak: Int) {
  put([streak], if session.book.group_of(streak) == @group { none } else { @group })
}

pub fn put(streaks: [Int], group: Group?) { session.change_book(book => book.put(streaks, group)) }
pub fn clear(group: Group) { session.change_book(book => book.clear(group)) }

pub fn mark_source(group: Group, source: Direction) {
  session.change_book(book => book.mark_source(group, source))
}

pub fn mark_busiest(group: Group, hour: Hour) {
  session.change_book(book => book.mark_busiest(group, hour))
}

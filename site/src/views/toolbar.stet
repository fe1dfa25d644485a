// The tools that act on the sky.
import icons { Icon }
import ../state/session
import ../state/sorting { Tool }
import ../state/watch

table purpose(tool: Tool) -> Str {
  :aim    => "Drag the camera over the sky"
  :gather => "Click where tracks cross, to group them"
  :pick   => "Click one streak, to add it or drop it"
  :mark   => "Click where the group's source is"
}

pub view Toolbar() {
  <div class="toolbar">
    <div class="tools" role="group" aria-label="Tools">
      for tool in sorting.tools {
        <button
          aria-pressed={sorting.tool == tool}
          data-tip={purpose(tool)}
          data-tip-keys={tool.key.upper_ascii()}
          disabled={watch.is_exposing}
          on.click={sorting.take_up(tool)}
        >
          match tool {
            :aim => <Icon name={icons.focus}/>
            :gather => <Icon name={icons.magnet}/>
            :pick => <Icon name={icons.mouse_pointer_2}/>
            :mark => <Icon name={icons.crosshair}/>
          }
          {tool.label}
        </button>
      }
    </div>
    <div class="history">
      <button
        class="icon"
        aria-label="Undo"
        data-tip="Undo"
        disabled={not session.can_undo}
        on.click={session.undo()}
      >
        <Icon name={icons.undo_2}/>
      </button>
      <button
        class="icon"
        aria-label="Redo"
        data-tip="Redo"
        disabled={not session.can_redo}
        on.click={session.redo()}
      >
        <Icon name={icons.redo_2}/>
      </button>
    </div>
  </div>
}

// The tools that act on the sky, with a line on how to use the one that's in hand.
import icons { Icon }
import ../state/session
import ../state/sorting { Tool }
import ../state/watch

pub view Toolbar() {
  <div class="toolbar">
    <div class="tools" role="group" aria-label="Tools">
      for tool in sorting.tools {
        <button
          aria-pressed={sorting.tool == tool}
          disabled={watch.is_exposing}
          on.click={sorting.take_up(tool)}
        >
          match tool {
            :aim => <Icon name={icons.focus}/>
            :gather => <Icon name={icons.magnet}/>
            :pick => <Icon name={icons.mouse_pointer_2}/>
            :mark => <Icon name={icons.crosshair}/>
          }
          {tool.label}
        </button>
      }
    </div>
    <div class="history">
      <button
        class="icon"
        aria-label="Undo"
        data-tip="Undo"
        disabled={not session.can_undo}
        on.click={session.undo()}
      >
        <Icon name={icons.undo_2}/>
      </button>
      <button
        class="icon"
        aria-label="Redo"
        data-tip="Redo"
        disabled={not session.can_redo}
        on.click={session.redo()}
      >
        <Icon name={icons.redo_2}/>
      </button>
    </div>
  </div>
}

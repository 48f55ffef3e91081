import icons { Icon }
import ../coach
import ../edits
import ../focus
import ../game
import ../start_over

pub view Toolbar() {
  <div class="toolbar">
    <button
      class="ghost icon"
      aria-label="Undo"
      data-tip="Undo"
      disabled={not edits.can_undo}
      on.click={edits.undo()}
    >
      <Icon name={icons.undo_2}/>
    </button>
    <button
      class="ghost icon"
      aria-label="Redo"
      data-tip="Redo"
      disabled={not edits.can_redo}
      on.click={edits.redo()}
    >
      <Icon name={icons.redo_2}/>
    </button>
    <button
      class="ghost icon"
      aria-label="Start over"
      data-tip="Start over"
      disabled={game.is_untouched}
      on.click={start_over.ask()}
    >
      <Icon name={icons.trash_2}/>
    </button>
    <button id={focus.id_of(:hint_button)} class="hint-button" on.click={coach.ask()}>
      <Icon name={icons.lightbulb}/>"Hint"
    </button>
  </div>
}

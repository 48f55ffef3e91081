import icons { Icon }
import ../coach
import ../game

pub view Toolbar() {
  <div class="toolbar">
    <button
      class="ghost icon"
      aria-label="Undo"
      data-tip="Undo"
      disabled={not game.history.can_undo()}
      on.click={game.step_back()}
    >
      <Icon name={icons.undo_2}/>
    </button>
    <button
      class="ghost icon"
      aria-label="Redo"
      data-tip="Redo"
      disabled={not game.history.can_redo()}
      on.click={game.step_forward()}
    >
      <Icon name={icons.redo_2}/>
    </button>
    <button
      class="ghost icon"
      aria-label="Start over"
      data-tip="Start over"
      disabled={game.is_untouched}
      on.click={game.start_over()}
    >
      <Icon name={icons.trash_2}/>
    </button>
    <button id="hint" on.click={coach.ask()}><Icon name={icons.lightbulb}/>"Hint"</button>
  </div>
}

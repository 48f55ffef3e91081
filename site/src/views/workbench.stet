import icons { Icon }
import ../focus
import ../game
import ../keys
import ../rules/explain
import ../rules/plumbing { name_of }
import ../rules/sums
import ../selection
import ../typing
import ./dial
import ./keypad { Keypad }
import ./toolbar { Toolbar }

// All that the player needs for the selected node: its keypad, and each sum that it's part of.
pub view Workbench() {
  <section class="panel" aria-labelledby="selected">
    <header>
      <h2 id="selected">{dial.title_of(selection.at)}</h2>
      <Toolbar/>
    </header>
    <Keypad/>
    <ul class="sums" aria-label="Its sums">
      for at, node in game.puzzle.nodes key at {
        if (at == selection.at and not node.is_inlet()) or node.is_fed_by(selection.at) {
          <Sum at={at}/>
        }
      }
    </ul>
    if selection.can_take_note { <NoteField/> }
  </section>
}

view NoteField() {
  <label>
    <small>"Note"</small>
    <input
      id={focus.id_of(:note_field)}
      maxlength="200"
      aria-describedby="note-reading"
      autocomplete="off"
      placeholder="10 40 70, 25-40, even…"
      value={game.work.notes.get(selection.at) else ""}
      on.focus={typing.stop()}
      on.input={keys.type_in_note(event.handle, value)}
      on.keydown={keys.press_in_note(event)}
    />
  </label>
  <p id="note-reading">
    if game.shortlists.get(selection.at) is some(listed) {
      "Could be {explain.describe(listed)}."
    } else if game.work.notes.has(selection.at) {
      "Hints won't read this note."
    }
  </p>
}

view Sum(at: Int) {
  <li class={game.verdicts[at].name}>
    <small>
      if at == selection.at { "Its average" } else { "Feeds {name_of(at)}" }
    </small>
    <span class="sum">{sums.average_text(game.puzzle.nodes, game.grid, at)}</span>
    match game.verdicts[at] {
      :open => <span></span>
      :balanced => <span class="success" role="img" aria-label="adds up">
        <Icon name={icons.check}/>
      </span>
      :leaking => <span class="badge danger">"leaks"</span>
    }
  </li>
}

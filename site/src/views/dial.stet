import icons { Icon }
import ../coach
import ../focus
import ../game
import ../keys
import ../rules/explain
import ../rules/plumbing { hot, name_of }
import ../selection
import ../taps
import ../typing
import ./layout

// The face of one inlet or junction. It's a real button, laid over the drawing.
pub view Dial(at: Int) {
  live node = game.puzzle.nodes[at]
  live shown = taps.on_dials[at]
  live place = layout.center(@node)
  live is_metered = game.puzzle.has_thermometer(at)
  live is_selected = selection.at == at and not game.is_finished
  live is_leaking = game.verdicts[at] == :leaking
  live reading = @shown.map(it => "{it}°") else "empty{spoken_note(at)}"

  <button
    id={focus.id_of(:dial(at))}
    class="plain dial"
    class.inlet={@node.is_inlet()}
    class.metered={@is_metered}
    class.filled={@shown is not none}
    class.leaking={@is_leaking}
    class.finished={game.is_finished}
    style.--x={@place.x}
    style.--y={@place.y}
    style.--hue={@shown.map(layout.hue)}
    aria-label="{title_of(at)}, {@reading}{if @is_leaking { ", leaking" } else { "" }}"
    aria-current={if @is_selected { "true" }}
    tabindex={if selection.at == at { 0 } else { -1 }}
    on.click={click(at)}
    on.keydown={keys.press_on_dial(event, at)}
  >
    <span class="letter">{name_of(at)}</span>
    if @is_selected and not @is_metered and typing.tens is some(tens) {
      <span class="figure">"{tens}_"</span>
    } else if @shown is some(temperature) {
      <span class="figure">"{temperature}°"</span>
      if @node.is_inlet() {
        <span class="word">
          if temperature == hot { "hot" } else { "cold" }
        </span>
      }
    } else {
      <span class="figure unknown">"?"</span>
      if coach.finding_at(at) is some(finding) {
        <span class="tag finding">{explain.shorthand(finding)}</span>
      } else if game.shortlists.get(at) is some(listed) {
        <span class="tag note">{explain.shorthand(listed)}</span>
      } else if game.work.notes.get(at) is some(note) {
        <span class="tag note jotting">{note}</span>
      }
    }
    if @is_metered {
      <span class="gauge"><Icon name={icons.thermometer}/></span>
    }
    if @is_leaking { <span class="drip"><Icon name={icons.droplets}/></span> }
    // The finale has the reason, but may be off the screen.
    if taps.stuck?.inlet == at { <span class="gauge lock"><Icon name={icons.lock}/></span> }
  </button>
}

fn click(at: Int) {
  if game.is_finished {
    taps.turn(at)
  } else if at == selection.at and selection.is_on_inlet {
    typing.cycle_inlet()
  } else {
    selection.select_or_stay(at)
  }
}

// A screen reader hears a note in full, where the dial has to shorten it.
fn spoken_note(at: Int) -> Text {
  if game.shortlists.get(at) is some(listed) {
    return ", note: could be {explain.describe(listed)}"
  }

  game.work.notes.get(at).map(note => ", note: {note}") else ""
}

pub fn title_of(at: Int) -> Text {
  kind = if game.puzzle.nodes[at].is_inlet() {
    "Inlet"
  } else if game.puzzle.has_thermometer(at) {
    "Thermometer"
  } else {
    "Junction"
  }

  "{kind} {name_of(at)}"
}

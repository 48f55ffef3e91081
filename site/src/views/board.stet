import ../coach
import ../game
import ../navigation
import ../rules/plumbing { name_of }
import ../selection
import ../taps
import ./bather { Bather }
import ./dial { Dial }
import ./house { House }
import ./layout { center }
import ./pipes { Mains, PipeRun, Supply }

// How many rows the water has run down, since the grid was finished.
var rows_run = 0

// Trying a tap shows its effect at once, even if the water was still on its way down.
live wet_rows = if taps.has_been_tried { navigation.address.building.rows } else { @rows_run }

task wet_each_row {
  restart on game.is_finished, navigation.address

  @rows_run = 0
  while game.is_finished and @rows_run < navigation.address.building.rows {
    await sleep(400ms)
    @rows_run += 1
  }
}

pub view Board() {
  live width = layout.width(navigation.address.building)
  live height = layout.height(navigation.address.building)
  live nodes = game.puzzle.nodes

  <div
    class="board"
    role="group"
    aria-label="The pipes"
    style.--width={@width}
    style.--height={@height}
  >
    <svg viewBox="0 0 {@width} {@height}">
      <g aria-hidden="true">
        <House address={navigation.address}/>
        <Mains width={@width}/>
        for at, node in @nodes key at {
          if node.is_inlet() { <Supply inlet={node} water={taps.on_dials[at]}/> }
          for pipe in node.feeds key pipe.from {
            <PipeRun
              from={center(@nodes[pipe.from])}
              to={center(node)}
              width={pipe.width}
              water={taps.on_dials[pipe.from]}
              is_lit={at == (coach.junction else selection.at) and not game.is_finished}
              is_running={@nodes[pipe.from].row < @wet_rows}
            />
          }
        }
      </g>
      for at in game.puzzle.showers() { <Shower at={at}/> }
    </svg>
    for at in 0..@nodes.size { <Dial at={at}/> }
  </div>
}

view Shower(at: Int) {
  live place = center(game.puzzle.nodes[at])
  live is_running = game.puzzle.nodes[at].row < @wet_rows
  live solved = game.puzzle.solution[at]
  live mood = if @is_running {
    bather.mood_with_mixer(taps.temperatures[at], @solved)
  } else {
    bather.mood_at(@solved)
  }

  <g
    class="shower"
    role="img"
    aria-label="The bather under {name_of(at)} is {@mood.name}"
    transform="translate({@place.x} {@place.y})"
  >
    <Bather seed={at + navigation.address.number} mood={@mood} is_running={@is_running}/>
  </g>
}

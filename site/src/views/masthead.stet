import icons { Icon }
import widgets/tabs
import ../focus
import ../game
import ../rules/building { Address, Building, Number, last_number }

pub view Masthead() {
  <header>
    <h1><Icon name={icons.shower_head}/>"The Shared Shower Pipes"</h1>
    <tabs.Tabs
      id="buildings"
      class="buildings"
      aria-label="Building"
      items={Building.all}
      selected={game.address.building}
      on.select={game.visit_building(value)}
    >
      view label(kind) {
        <span class="building">
          {kind.title}<span class="pips" aria-hidden="true">{"●".repeat(kind.reach)}</span>
        </span>
      }
    </tabs.Tabs>
    <HouseNumber/>
  </header>
}

view HouseNumber() {
  live number = game.address.number
  var typed: Int? = game.address.number

  task follow_number {
    restart on @number

    @typed = @number
  }

  fn go(to: Int) {
    game.visit(Address { ..game.address, number: Number.of(to) else return })
  }

  <div class="house-number">
    <button
      class="ghost icon"
      aria-label="Previous number"
      disabled={@number == 1}
      on.click={go(@number - 1)}
    >
      <Icon name={icons.chevron_left}/>
    </button>
    // Only Enter opens the typed number. If leaving the field did, a click would land on a new
    // puzzle.
    <form on.submit={go(@typed else return)}>
      <label>
        <span class="wide-only">"No."</span>
        <input
          id={focus.id_of(:number_field)}
          type="number"
          aria-label="Puzzle No."
          enterkeyhint="go"
          min="1"
          max={last_number}
          value={edit @typed}
          on.blur={@typed = @number}
        />
      </label>
    </form>
    <button
      class="ghost icon"
      aria-label="Next number"
      disabled={@number == last_number}
      on.click={go(@number + 1)}
    >
      <Icon name={icons.chevron_right}/>
    </button>
  </div>
}

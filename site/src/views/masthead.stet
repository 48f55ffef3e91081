import icons { Icon }
import widgets/tabs
import ../game
import ../rules/building { Address, Building, Number, last_number }

pub view Masthead() {
  <header>
    <h1><Icon name={icons.shower_head}/>"The Shared Shower Pipes"</h1>
    <tabs.Tabs
      id="buildings"
      class="buildings"
      aria-label="Building"
      items={Building.all}
      selected={game.address.building}
      on.select={game.visit_building(value)}
    >
      view label(kind) {
        <span class="building">
          {kind.title}<span class="pips" aria-hidden="true">{"●".repeat(kind.reach)}</span>
        </span>
      }
    </tabs.Tabs>
    <HouseNumber/>
  </header>
}

view HouseNumber() {
  live number = game.address.number

  fn go(to: Int) {
    game.visit(Address { ..game.address, number: Number.of(to) else return })
  }

  <div class="house-number">
    <button
      class="ghost icon"
      aria-label="Previous number"
      disabled={@number == 1}
      on.click={go(@number - 1)}
    >
      <Icon name={icons.chevron_left}/>
    </button>
    <label>
      "No."
      <input aria-label="Puzzle No." inputmode="numeric" value={@number} on.change={go(value)}/>
    </label>
    <button
      class="ghost icon"
      aria-label="Next number"
      disabled={@number == last_number}
      on.click={go(@number + 1)}
    >
      <Icon name={icons.chevron_right}/>
    </button>
  </div>
}

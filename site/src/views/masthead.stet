import icons { Icon }
import widgets/tabs
import ../focus
import ../navigation
import ../rules/building { Address, Building, Number, last_number }

pub view Masthead() {
  <header>
    <h1><Icon name={icons.shower_head}/>"The Shared Shower Pipes"</h1>
    <tabs.Tabs
      id="buildings"
      class="buildings"
      aria-label="Building"
      items={Building.all}
      selected={navigation.address.building}
      on.select={navigation.visit_building(value)}
    >
      view label(kind) {
        <span class="building">
          {kind.title}<span class="pips" aria-hidden="true">{"●".repeat(kind.reach)}</span>
        </span>
      }
    </tabs.Tabs>
    <HouseNumber/>
  </header>
}

view HouseNumber() {
  live number = navigation.address.number
  var typed: Int? = navigation.address.number

  task follow_number {
    restart on @number

    @typed = @number
  }

  fn go(to: Int) {
    navigation.visit(Address { ..navigation.address, number: Number.of(to) else return })
  }

  <div class="house-number">
    <button
      class="ghost icon"
      aria-label="Previous number"
      disabled={@number == 1}
      on.click={go(@number - 1)}
    >
      <Icon name={icons.chevron_left}/>
    </button>
    // Only Enter opens the typed number. If leaving the field did, a click would land on a new
    // puzzle.
    <form on.submit={go(@typed else return)}>
      <label>
        <span class="wide-only">"No."</span>
        <input
          id={focus.id_of(:number_field)}
          type="number"
          aria-label="Puzzle No."
          enterkeyhint="go"
          min="1"
          max={last_number}
          value={edit @typed}
          on.blur={@typed = @number}
        />
      </label>
    </form>
    <button
      class="ghost icon"
      aria-label="Next number"
      disabled={@number == last_number}
      on.click={go(@number + 1)}
    >
      <Icon name={icons.chevron_right}/>
    </button>
  </div>
}

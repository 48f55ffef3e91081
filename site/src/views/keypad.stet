import icons { Icon }
import ../game
import ../rules/plumbing { cold, hot }
import ../selection
import ../typing

pub view Keypad() {
  if selection.can_take_mark {
    <Keys/>
  } else {
    <p class="prompt">
      "This reading is a clue. Work back along its pipes, and pick any dial with a ? to "
      "pencil in its temperature."
    </p>
  }
  if typing.refusal is some(refusal) {
    <p class="refusal danger" role="alert">{refusal.message}</p>
  }
}

view Keys() {
  <fieldset class="keypad" aria-label="Keypad">
    if selection.is_on_inlet {
      <button
        class="inlet-key cold"
        aria-pressed={game.grid[selection.at] == cold}
        on.click={typing.write(cold)}
      >
        <Icon name={icons.snowflake}/>"Cold {cold}°"
      </button>
      <button
        class="inlet-key hot"
        aria-pressed={game.grid[selection.at] == hot}
        on.click={typing.write(hot)}
      >
        <Icon name={icons.flame}/>"Hot {hot}°"
      </button>
    } else {
      for digit in [1, 2, 3, 4, 5, 6, 7, 8, 9, 0] {
        <button on.click={typing.type_digit(digit)}>"{digit}"</button>
      }
    }
    <button class="erase" aria-label="Erase" on.click={typing.erase()}>
      <Icon name={icons.eraser}/>
    </button>
  </fieldset>
}

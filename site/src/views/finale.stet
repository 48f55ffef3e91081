import icons { Icon }
import ../focus
import ../game
import ../navigation
import ../rules/plumbing { name_of }
import ../save
import ../start_over
import ../taps

pub view Finale() {
  <section class="panel" aria-labelledby="finale" tabindex="-1" autofocus={game.has_just_finished}>
    <h2 id="finale">"The water's on!"</h2>
    if taps.stuck is some(stuck) {
      <p class="danger" role="alert">
        "{name_of(stuck.inlet)} won't turn, since {name_of(stuck.junction)} wouldn't be a "
        "whole number of degrees."
      </p>
    } else if taps.is_any_turned {
      <p>"Each mixer is still set for the water that you worked out."</p>
    }
    if taps.is_any_turned {
      // This stays high up, so that a double click lands on text and not on another button.
      <div class="row"><button on.click={taps.put_back()}>"Put the taps back"</button></div>
    } else {
      <p>
        "Every junction adds up. Now that you know what reaches each shower, you've fitted it with "
        "the right mixer, and everyone is singing."
      </p>
      <p>
        if taps.can_any_turn {
          "Try turning an inlet, and see who feels it downstairs."
        } else {
          "No inlet here will turn, since each would leave a junction between two whole degrees."
        }
      </p>
    }
    <p class="muted">"You've plumbed {save.solved_count.with_noun("building", "buildings")}."</p>
    <div class="row">
      <button id={focus.id_of(:next_puzzle)} class="primary" on.click={next_puzzle()}>
        "Next puzzle"<Icon name={icons.arrow_right}/>
      </button>
      <button class="ghost" on.click={start_over.play_again()}>"Play this one again"</button>
    </div>
  </section>
}

// This button goes with the finale, so it hands the focus to the board.
fn next_puzzle() {
  navigation.visit(navigation.address.next_door())
  focus.move_to_selection()
}

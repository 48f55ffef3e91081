import icons { Icon }
import ../game

pub view Finale() {
  <section class="panel" aria-labelledby="finale" tabindex="-1" autofocus={game.has_just_finished}>
    <h2 id="finale">"The water's on!"</h2>
    <p>
      "Every junction adds up. Now that you know what reaches each shower, you've fitted it with "
      "the right mixer, and everyone is singing."
    </p>
    <p class="muted">"You've plumbed {game.solved_count.with_noun("building", "buildings")}."</p>
    <div class="row">
      <button class="primary" on.click={next_puzzle()}>
        "Next puzzle"<Icon name={icons.arrow_right}/>
      </button>
      <button class="ghost" on.click={play_again()}>"Play this one again"</button>
    </div>
  </section>
}

// Both buttons go with the finale, so they hand the focus to the board.
fn next_puzzle() {
  game.visit(game.address.next_door())
  game.focus_dial()
}

fn play_again() {
  game.play_again()
  game.focus_dial()
}

import site
import ./game
import ./keys
import ./views/board { Board }
import ./views/dial
import ./views/keypad { Keypad }

const config = site.Config { base: "./" }

view Page() {
  <div class="page" on.keydown={keys.press(event)}>
    <header><h1>"The Shared Shower Pipes"</h1></header>
    <main>
      <Board/>
      <aside>
        <section class="panel">
          <h2>{dial.title_of(game.selected)}</h2>
          <Keypad/>
        </section>
      </aside>
    </main>
  </div>
}

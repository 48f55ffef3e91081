import site
import ./keys
import ./views/board { Board }
import ./views/workbench { Workbench }

const config = site.Config { base: "./" }

view Page() {
  <div class="page" on.keydown={keys.press(event)}>
    <header><h1>"The Shared Shower Pipes"</h1></header>
    <main>
      <Board/>
      <aside>
        <Workbench/>
      </aside>
    </main>
  </div>
}

import site
import widgets/tabs
import widgets/tooltips
import ./game
import ./keys
import ./views/board { Board }
import ./views/finale { Finale }
import ./views/masthead { Masthead }
import ./views/workbench { Workbench }

const config = site.Config { base: "./" }

view Page() {
  <div class="page" on.keydown={keys.press(event)}>
    <Masthead/>
    <main>
      <tabs.Panel id="buildings" class="table">
        <Board/>
        <aside>
          <div role="status">
            if game.is_finished { <Finale/> }
          </div>
          if not game.is_finished { <Workbench/> }
        </aside>
      </tabs.Panel>
    </main>
    <tooltips.Tooltips/>
  </div>
}

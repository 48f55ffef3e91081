import site
import widgets/tabs
import widgets/tooltips
import ./keys
import ./views/board { Board }
import ./views/masthead { Masthead }
import ./views/workbench { Workbench }

const config = site.Config { base: "./" }

view Page() {
  <div class="page" on.keydown={keys.press(event)}>
    <Masthead/>
    <main>
      <tabs.Panel id="buildings" class="table">
        <Board/>
        <aside>
          <Workbench/>
        </aside>
      </tabs.Panel>
    </main>
    <tooltips.Tooltips/>
  </div>
}

import site
import widgets/dialog
import widgets/tabs
import widgets/tooltips
import ./coach
import ./game
import ./keys
import ./start_over
import ./taps
import ./views/advice { Advice }
import ./views/board { Board }
import ./views/finale { Finale }
import ./views/masthead { Masthead }
import ./views/notices { Notices }
import ./views/primer { Primer }
import ./views/workbench { Workbench }

const config = site.Config { base: "./" }

// Start over rubs out nothing until the player agrees.
claim before start_over.rub_out() { dialog.confirm returned true }

view Page() {
  <div
    class="page"
    on.keydown={keys.press_on_page(event)}
    on.beforeinput={keys.stop_stray_undo(event)}
  >
    <Masthead/>
    <Notices/>
    <main>
      <tabs.Panel id="buildings" class="table">
        <Board/>
        <aside>
          if not game.is_finished { <Workbench/> }
          <div class="news" role="status">
            if coach.advice is some(advice) { <Advice advice={advice}/> }
            if game.is_finished { <Finale/> }
          </div>
          <p id="water-news" class="sr-only" role="status">{taps.news}</p>
          <Primer/>
        </aside>
      </tabs.Panel>
    </main>
    <dialog.ConfirmDialog/>
    <tooltips.Tooltips/>
  </div>
}

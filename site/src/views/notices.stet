import icons { Icon }
import ../navigation
import ../notices { Notice }

pub view Notices() {
  if not notices.showing.is_empty() { <Alerts/> }
}

// These take room of their own above the board, so that they never cover anything.
view Alerts() {
  // A screen reader may skip an alert that's there as the page loads, so each is put in afresh.
  var has_loaded = false

  task get_attention {
    _ = await Window.next_frame()  // By then, a reload has scrolled back to where the player was.
    Window.scroll_into_view("warnings")
    await sleep(1s)
    @has_loaded = true
  }

  <div id="warnings">
    for notice in Notice.all {
      if not notices.showing.has(notice) { continue }
      <div class="alert warning">
        <p role="alert" key={@has_loaded}>{words_of(notice)}</p>
        <button class="ghost icon" aria-label="Dismiss" on.click={notices.dismiss(notice)}>
          <Icon name={icons.x}/>
        </button>
      </div>
    }
  </div>
}

fn words_of(notice: Notice) -> Text {
  match notice {
    :bad_link => "That link doesn't name a puzzle, so here's {navigation.address.title()}."
    :damaged_save => "Some of your saved games couldn't be read."
  }
}

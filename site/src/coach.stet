// The hint that's open, how much of it the player has asked to see, and all that its buttons do.
import ./edits
import ./focus
import ./game
import ./navigation
import ./rules/hint { Answer, Hint, Step, answer_of, hint_for }
import ./rules/shortlist { Shortlist }
import ./selection
import ./typing

var is_open = false
pub var steps_shown = 0
pub live can_go_back = @steps_shown > 1

pub live advice: Hint? = if @is_open {
  hint_for(game.puzzle, game.grid, game.shortlists)
} else {
  none
}

live steps: List<Step> = if @advice is some(:chain(chain)) { chain } else { [] }
live steps_so_far: List<Step> = @steps[..min(@steps_shown, @steps.size)]
pub live can_note_down = @steps_so_far.any(step => game.work.can_note(game.puzzle.nodes, step))

// The junction that the hint is talking about.
pub live junction = @steps.get(max(@steps_shown - 1, 0))?.equation.junction

// What the steps so far have found out about a node.
pub fn finding_at(at: Int) -> Shortlist? {
  @steps_so_far.last_where(step => step.target() == at)?.after
}

// Asking again shows more of the same hint.
pub fn ask() {
  if game.is_finished { return }
  if @is_open { @steps_shown = min(@steps_shown + 1, @steps.size) }
  @is_open = true
  match @advice {
    some(:mistake(at) | :wrong_note(at)) => selection.select(at)
    some(:lone_note(answer)) => selection.select(answer.at)
    some(:chain(chain)) => selection.select(answer_of(chain).at)
    none => panic("an unfinished grid has a hint")
  }

  focus.scroll_to(:hint_panel)
}

pub fn go_back() {
  @steps_shown = max(@steps_shown - 1, 0)
  focus.scroll_to(:hint_panel)

  // "Previous step" goes at the first step, so it hands the focus to "Next step". Scrolling to that
  // button would hide the top of a tall hint.
  if not @can_go_back { focus.move_without_scrolling(:next_step) }
}

// Does what the hint offers, which changes the sheet and so closes the hint.
pub fn follow() {
  match @advice else return {
    :mistake(at) => {
      selection.select(at)
      typing.erase()
    }
    :wrong_note(at) => {
      selection.select(at)
      typing.erase_note()
    }
    :lone_note(answer) => pencil_in(answer)
    :chain(chain) => pencil_in(answer_of(chain))
  }

  // A grid that's just been finished gives the focus to the finale.
  if not game.is_finished { focus.move_to(:hint_button) }
}

fn pencil_in(answer: Answer) {
  selection.select(answer.at)
  typing.write(answer.temperature)
}

pub fn note_down() {
  found = copy @steps_so_far  // Catching up with another tab can change the hint.
  edits.change(it => it.note_down(game.puzzle.nodes, found))
  dismiss()
}

// Closes the hint from one of its own buttons, which goes with it.
pub fn dismiss() {
  close()
  focus.move_to(:hint_button)
}

pub fn close() {
  @is_open = false
  @steps_shown = 0
}

// A hint is about one grid and its shortlists, so it goes when they change.
task close_when_stale {
  restart on navigation.address, game.grid, game.shortlists

  close()
}

// Which puzzle is open, and the address bar that names it.
import router
import ./edits
import ./notices
import ./rules/building { Address, Building, parse_address }
import ./save
import ./selection
import ./start_over

live link = router.query("puzzle")
live linked = parse_address(@link?.lower_ascii() else "")

pub var address = @linked else save.last_visit()

pub fn visit(to: Address) {
  if to == @address { return }
  open(to)
  router.step("?puzzle={to.slug()}")
}

pub fn visit_building(kind: Building) { visit(save.last_visit_to(kind)) }

// The address bar always names the open puzzle, so that it can be shared, and Back and Forward
// work.
task follow_address_bar {
  restart on @link

  if @linked is some(linked) {
    if linked != @address { open(linked) }
  } else if @link is not none {
    notices.show(:bad_link)
  }

  if @link != @address.slug() { router.replace("?puzzle={@address.slug()}") }
}

task remember_visit {
  restart on @address

  save.record_visit(@address)
}

fn open(to: Address) {
  start_over.ask.stop()  // Its question was about the puzzle that's being left.
  @address = to
  edits.forget_history()
  selection.reset()
  notices.clear()
}

// From 320 pixels wide, the page never scrolls sideways, each button stays inside its panel, and
// nothing on the board covers anything else.
import test_tabs { BoundingBox, BrowserTab, css, open_tab, role }
import ./helpers/boxes { is_inside, open_sized }
import ./helpers/player { dial, finish, open_hard_tower, pencil, write_note }

with test_tabs

fn check_toolbar(tab: BrowserTab) {
  expect not tab.overflows_horizontally(css("html"))
  panel = tab.bounding_box(css(".panel:has(.toolbar)"))
  for name in ["Undo", "Redo", "Start over", "Hint"] {
    button = tab.bounding_box(name)
    expect is_inside(button, panel) and button.height == 44.0 and button.width >= 44.0
  }
}

test "on a small touch screen, the toolbar is inside its panel at its full size" {
  set_time_limit(120s)
  (width, height) = each((360, 700), (320, 600))
  tab = open_sized("/", width, height, is_touch: true)
  check_toolbar(tab)
  for letter in ["A", "E"] {
    tab.tap(dial(letter))
    check_toolbar(tab)
  }

  tab.visit("/?puzzle=tower-3")
  check_toolbar(tab)
}

// Phones, and each side of each width at which the layout changes.
const widths = [320, 340, 360, 375, 390, 511, 512, 767, 768, 895, 896]

// This goes by what's on the page, so it covers any panel or button that's added later.
fn check_every_width(tab: BrowserTab) {
  for width in widths {
    tab.resize(width, 600)
    expect not tab.overflows_horizontally(css("html, .panel, dialog"))
    panels = tab.bounding_boxes(css(".panel"))
    expect panels.all(it => it.x >= 0.0 and it.x + it.width <= F64(width))
    for control in tab.bounding_boxes(css(".panel button, .panel input")) {
      expect panels.any(panel => is_inside(control, panel))
    }
  }
}

test "each screen fits each width, by touch or by mouse" {
  set_time_limit(120s)
  tab = open_sized("/?puzzle=tower-3", 896, 600, is_touch: each(true, false))
  check_every_width(tab)
  pencil(tab, "A", "40")
  check_every_width(tab)
  write_note(tab, "W", "W".repeat(200))
  check_every_width(tab)
  for _ in 0..3 { tab.press("?") }

  check_every_width(tab)
  tab.click("Start over")
  check_every_width(tab)
  tab.click("Keep them")
  tab.click("Tricks of the trade, and keys")
  check_every_width(tab)
  tab.visit("/?puzzle=cottage-1")
  finish(tab, "cottage-1")
  tab.click(dial("A"))
  check_every_width(tab)
}

test "on a phone, the board and the keypad share the screen, and no dials overlap" {
  set_time_limit(120s)
  tab = open_tab("/?puzzle={each("hotel", "tower")}-1")
  tab.resize(360, 720)
  tab.click(dial("A"))
  expect not tab.overflows_horizontally(css("html"))
  keypad = tab.bounding_box(css(".keypad"))
  expect keypad.y + keypad.height <= 720.0
  dials = tab.bounding_boxes(css(".dial"))
  for at, one in dials { expect not dials[..at].any(other => one.overlaps(other)) }
}

// Whether all of something is in a window of 820 by 600, to the right of the whole board.
fn is_beside_board(tab: BrowserTab, selector: Str) -> Bool {
  (board, box) = (tab.bounding_box(css(".board")), tab.bounding_box(css(selector)))
  window = BoundingBox { x: 0.0, y: 0.0, width: 820.0, height: 600.0 }
  is_in_view = is_inside(board, window) and is_inside(box, window)
  is_in_view and box.x >= board.x + board.width and tab.bounding_box(css("h1")).y >= 0.0
}

test "in a low window, the hint and the keypad are beside the board" {
  set_time_limit(120s)
  tab = open_hard_tower()
  tab.resize(820, 600)
  tab.click("Hint")
  tab.click("Show me how")
  expect is_beside_board(tab, ".advice") and is_beside_board(tab, ".keypad")
  tab.click("Close the hint")
  expect is_beside_board(tab, ".keypad")
  for building in ["Cottage", "Guesthouse", "Hotel"] {
    tab.click(role(:tab, building))
    tab.click(dial("A"))
    expect is_beside_board(tab, ".keypad") and not tab.overflows_horizontally(css("html"))
  }
}

// The space between two round things.
fn clearance(one: BoundingBox, other: BoundingBox) -> F64 {
  across = one.x - other.x + (one.width - other.width) / 2.0
  down = one.y - other.y + (one.height - other.height) / 2.0
  (across * across + down * down).sqrt() - (one.width + other.width) / 2.0
}

test "on a desktop, each letter is clear of every collar, and far from an upright pipe's" {
  set_time_limit(120s)
  tab = open_tab("/?puzzle=tower-3")
  for (width, height) in [(1920, 1080), (1280, 800), (1024, 768)] {
    tab.resize(width, height)
    pipes = tab.bounding_boxes(css(".board .pipe-wide .bore"))
    letters = tab.bounding_boxes(css(".dial .letter"))
    expect pipes.count(pipe => pipe.height > 2.0 * pipe.width) == 2
    for place, collar in tab.bounding_boxes(css(".board .collar circle")) {
      is_upright = pipes[place].height > 2.0 * pipes[place].width
      room = if is_upright { collar.width } else { collar.width / 2.0 }
      expect letters.all(letter => clearance(letter, collar) >= room)
    }
  }
}

test "on a phone, no letter covers a collar" {
  set_time_limit(120s)
  tab = open_tab("/?puzzle={each("hotel-1", "tower-3")}")
  tab.resize(360, 700)
  letters = tab.bounding_boxes(css(".dial .letter"))
  for collar in tab.bounding_boxes(css(".board .collar circle")) {
    expect letters.all(letter => clearance(letter, collar) >= 1.0)
  }
}

test "a note has up to 200 characters, and a long jotting is cut to fit its dial" {
  set_time_limit(120s)
  tab = open_tab("/?puzzle=hotel-1")
  for width in [1280, 360] {
    tab.resize(width, 800)
    for note in ["W".repeat(200), "a b ".repeat(50)] {
      write_note(tab, "G", "")
      tab.paste("Note", note)
      expect tab.attribute("Note", "maxlength") == "200" and tab.value("Note") == note
      expect is_inside(tab.bounding_box(css(".note")), tab.bounding_box(dial("G")))
    }
  }
}

test "on a phone, no letter touches a note's digits" {
  set_time_limit(120s)
  tab = open_tab("/?puzzle=tower-3")
  tab.resize(360, 700)
  for (letter, note) in [
    ("G", "10 30 50"),
    ("H", "10 40 70"),
    ("M", "10-70/3"),
    ("L", "20 30 40 60"),
    ("R", "2222 22222"),
  ] {
    write_note(tab, letter, note)
  }

  for width in [360, 320, 512] {
    tab.resize(width, 700)
    (letters, notes) = (tab.bounding_boxes(css(".letter")), tab.bounding_boxes(css(".note")))
    expect notes.size == 5 and letters.size == 23
    for note in notes {
      // A letter has a pale ring, a pixel wide, that's outside its box.
      padded = BoundingBox { ..note, y: note.y - 1.0, height: note.height + 2.0 }
      expect not letters.any(letter => letter.overlaps(padded))
    }
  }
}

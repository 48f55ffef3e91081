// Steps that the page tests share. Most of them play Cottage No. 1, which is this:
//
//   A = 10   B = 70   C = 10   D = 70
//   E = (2A + B) / 3 = 30   F = (2B + C) / 3 = 50   G = (C + D) / 2 = 40
//   H = (A + E) / 2 = 20   J = (B + F) / 2 = 60   K = (C + G) / 2 = 25   L = (G + D) / 2 = 55
//
// Its thermometers are on H and L.
import test_tabs { BrowserTab, css, open_blank_tab, open_tab }
import ../../rules/building { parse_address }
import ../../rules/generator { puzzle_at }
import ../../rules/plumbing { name_of }
import ../../rules/puzzle { Puzzle }

pub fn puzzle_named(slug: Str) -> Puzzle {
  puzzle_at(parse_address(slug) else panic("no such puzzle"))
}

pub fn open_sized(address: Str, width: Int, height: Int, is_touch: Bool = false) -> BrowserTab {
  tab = open_blank_tab()
  if is_touch { tab.add_touch_screen() }
  tab.resize(width, height)
  tab.visit(address)
  tab
}

// Whether all of something is between the window's top and its bottom, to within a pixel.
pub fn is_on_screen(tab: BrowserTab, target: Str, height: Int) -> Bool {
  box = tab.bounding_box(target)
  box.y > -1.0 and box.y + box.height < F64(height) + 1.0
}

fn dial_id(letter: Str) -> Text {
  "#dial-{"ABCDEFGHJKLMNPQRSTUVWXYZ".find_bytes(letter) else panic("no such letter")}"
}

pub fn dial(letter: Str) -> Text { css(dial_id(letter)) }

pub fn figure(tab: BrowserTab, letter: Str) -> Text {
  tab.texts(css("{dial_id(letter)} .figure"))[0]
}

// Where a dial stands in the drawing, written as a path would write it.
pub fn place_of(tab: BrowserTab, at: Int) -> Text {
  style = tab.attribute(css("#dial-{at}"), "style") else panic("a dial has no place")
  "{setting(style, "--x")} {setting(style, "--y")}"
}

fn setting(style: Str, name: Str) -> Text {
  (_, some(rest)) = style.cut_text("{name}: ") else panic("the style doesn't set that")
  rest.cut(';').0
}

pub fn pick(tab: BrowserTab, letter: Str) {
  if tab.attribute(dial(letter), "aria-current") is none { tab.click(dial(letter)) }
}

pub fn pencil(tab: BrowserTab, letter: Str, digits: Str) {
  pick(tab, letter)
  for digit in digits.chars { tab.press("{digit}") }
}

pub fn write_note(tab: BrowserTab, letter: Str, note: Str) {
  pick(tab, letter)
  tab.type("Note", note)
  tab.press("enter")
}

// The note or the finding that a dial shows, if any.
pub fn tag(tab: BrowserTab, letter: Str) -> Text {
  tab.texts(css("{dial_id(letter)} .tag")).join("")
}

pub fn take_hint(tab: BrowserTab) {
  tab.click("Hint")
  while tab.count(css(".advice")) > 0 { tab.click(css(".advice .primary")) }
}

pub fn start_over(tab: BrowserTab) {
  tab.click("Start over")
  tab.click("Rub them out")
}

// Fills in all of Cottage No. 1 but K.
pub fn nearly_finish(tab: BrowserTab) {
  for mark in "A10 B70 C10 D70 E30 F50 G40 J60".words() { pencil(tab, mark[..1], mark[1..]) }
}

// Tower No. 3, at a point where the hint takes seven steps.
pub fn open_hard_tower() -> BrowserTab {
  tab = open_tab("/?puzzle=tower-3")
  for mark in "P70 T60 J40".words() { pencil(tab, mark[..1], mark[1..]) }

  tab
}

pub fn finish(tab: BrowserTab, slug: Str) {
  puzzle = puzzle_named(slug)
  for at, temperature in puzzle.solution {
    if not puzzle.has_thermometer(at) { pencil(tab, name_of(at), "{temperature}") }
  }
}

// Steps that the page tests share. Most of them play Cottage No. 1, which is this:
//
//   A = 10   B = 70   C = 10   D = 70
//   E = (2A + B) / 3 = 30   F = (2B + C) / 3 = 50   G = (C + D) / 2 = 40
//   H = (A + E) / 2 = 20   J = (B + F) / 2 = 60   K = (C + G) / 2 = 25   L = (G + D) / 2 = 55
//
// Its thermometers are on H and L.
import test_tabs { BrowserTab, css, open_tab }
import ../../rules/building { parse_address }
import ../../rules/generator { puzzle_at }
import ../../rules/plumbing { name_of }
import ../../rules/puzzle { Puzzle }

pub fn puzzle_named(slug: Str) -> Puzzle {
  puzzle_at(parse_address(slug) else panic("no such puzzle"))
}

// The open puzzle's name, from the sign on its roof.
pub fn sign(tab: BrowserTab) -> Text { tab.texts(css(".sign text"))[0] }

fn dial_id(letter: Str) -> Text {
  "#dial-{"ABCDEFGHJKLMNPQRSTUVWXYZ".find_bytes(letter) else panic("no such letter")}"
}

pub fn dial(letter: Str) -> Text { css(dial_id(letter)) }

pub fn figure(tab: BrowserTab, letter: Str) -> Text {
  tab.texts(css("{dial_id(letter)} .figure"))[0]
}

// Where a dial stands in the drawing, written as a path would write it.
pub fn place_of(tab: BrowserTab, at: Int) -> Text {
  style = tab.attribute(css("#dial-{at}"), "style") else panic("a dial has no place")
  "{setting(style, "--x")} {setting(style, "--y")}"
}

fn setting(style: Str, name: Str) -> Text {
  (_, some(rest)) = style.cut_text("{name}: ") else panic("the style doesn't set that")
  rest.cut(';').0
}

pub fn pick(tab: BrowserTab, letter: Str) {
  if tab.attribute(dial(letter), "aria-current") is none { tab.click(dial(letter)) }
}

pub fn pencil(tab: BrowserTab, letter: Str, digits: Str) {
  pick(tab, letter)
  for digit in digits.chars { tab.press("{digit}") }
}

// Pencils in marks that are written as "A10 B70".
pub fn pencil_marks(tab: BrowserTab, marks: Str) {
  for mark in marks.words() { pencil(tab, mark[..1], mark[1..]) }
}

// The reason that's given for a refused number, if any.
pub fn why_refused(tab: BrowserTab) -> Text { tab.texts(css(".refusal")).join(" ") }

pub fn write_note(tab: BrowserTab, letter: Str, note: Str) {
  pick(tab, letter)
  tab.type("Note", note)
  tab.press("enter")
}

// The note or the finding that a dial shows, if any.
pub fn tag(tab: BrowserTab, letter: Str) -> Text {
  tab.texts(css("{dial_id(letter)} .tag")).join("")
}

pub fn take_hint(tab: BrowserTab) {
  tab.click("Hint")
  while tab.count(css(".advice")) > 0 { tab.click(css(".advice .primary")) }
}

pub fn start_over(tab: BrowserTab) {
  tab.click("Start over")
  tab.click("Rub them out")
}

// Fills in all of Cottage No. 1 but K.
pub fn nearly_finish(tab: BrowserTab) { pencil_marks(tab, "A10 B70 C10 D70 E30 F50 G40 J60") }

// Tower No. 3, at a point where the hint takes seven steps.
pub fn open_hard_tower() -> BrowserTab {
  tab = open_tab("/?puzzle=tower-3")
  pencil_marks(tab, "P70 T60 J40")
  tab
}

pub fn finish(tab: BrowserTab, slug: Str) {
  puzzle = puzzle_named(slug)
  for at, temperature in puzzle.solution {
    if not puzzle.has_thermometer(at) { pencil(tab, name_of(at), "{temperature}") }
  }
}

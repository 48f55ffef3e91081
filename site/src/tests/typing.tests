// Writing a temperature. A refused number writes nothing, and has no effect on the next.
import test_tabs { css, open_tab }
import ./helpers/player { dial, figure, pencil, pick, why_refused }

with test_tabs

const out_of_range = "A temperature is from 10° to 70°."
const lukewarm = "An inlet is either 10° or 70°."
const metered = "A thermometer's reading can't be changed."

test "a temperature is written from the keyboard or the keypad" {
  tab = open_tab("/")
  pencil(tab, "E", "3")
  expect figure(tab, "E") == "3_"
  tab.click("4")
  expect figure(tab, "E") == "34°"
  tab.click("Erase")
  expect figure(tab, "E") == "?"
}

test "half a number is dropped when the player moves on, and the old mark stays" {
  tab = open_tab("/")
  pencil(tab, "E", "304")
  pencil(tab, "F", "5")
  expect figure(tab, "E") == "30°" and figure(tab, "F") == "5_"
  pencil(tab, "E", "6")
  tab.press(each("backspace", "escape"))
  expect figure(tab, "E") == "30°"
}

test "an impossible temperature is refused, with the reason" {
  tab = open_tab("/")
  pencil(tab, "E", "30")
  pencil(tab, "E", each("71", "85", "05"))
  expect figure(tab, "E") == "30°"
  expect tab.is_visible("A temperature is from 10° to 70°.")
  pencil(tab, "A", each("40", "15"))
  expect figure(tab, "A") == "?"
  expect tab.is_visible("An inlet is either 10° or 70°.")
}

test "a thermometer can't be written over or erased" {
  tab = open_tab("/")
  pencil(tab, "H", "33")
  expect tab.is_visible("A thermometer's reading can't be changed.")
  tab.press("h")
  tab.press("delete")
  expect figure(tab, "H") == "20°" and not tab.is_visible("Erase")
}

test "an inlet is set by its buttons, by its keys, or by pressing it again" {
  tab = open_tab("/")
  for expected in ["?", "10°", "70°", "?"] {
    tab.click(dial("B"))
    expect figure(tab, "B") == expected
  }

  tab.click("Hot 70°")
  expect figure(tab, "B") == "70°" and tab.has_text(dial("B"), "hot")
  tab.click("Cold 10°")
  expect figure(tab, "B") == "10°" and tab.has_text(dial("B"), "cold")
  tab.press("h")
  expect figure(tab, "B") == "70°"
  tab.press("c")
  expect figure(tab, "B") == "10°"
}

test "C and H write on a junction too, and N does nothing where there can't be a note" {
  tab = open_tab("/")
  pencil(tab, "E", "c")
  expect figure(tab, "E") == "10°"
  tab.press("h")
  expect figure(tab, "E") == "70°"
  tab.press("n")
  expect tab.count(css("#note")) == 0 and tab.is_focused(dial("E"))
  tab.press("ctrl+z")
  expect figure(tab, "E") == "10°"
  pencil(tab, "A", "n")
  expect figure(tab, "A") == "?" and tab.is_focused(dial("A"))
}

test "85 is refused whole, and the 35 that corrects it is written" {
  tab = open_tab("/")
  pencil(tab, "E", "8")
  expect figure(tab, "E") == "8_" and why_refused(tab) == out_of_range
  tab.press("5")
  expect figure(tab, "E") == "?" and why_refused(tab) == out_of_range and tab.is_disabled("Undo")
  pencil(tab, "E", "35")
  expect figure(tab, "E") == "35°" and why_refused(tab) == ""
}

test "41 is refused whole on an inlet, and Backspace takes back a stray digit" {
  tab = open_tab("/")
  pencil(tab, "A", "41")
  expect figure(tab, "A") == "?" and why_refused(tab) == lukewarm
  pencil(tab, "A", "10")
  expect figure(tab, "A") == "10°"
  pencil(tab, "E", "309")
  tab.press("backspace")
  expect figure(tab, "E") == "30°" and why_refused(tab) == ""
  pencil(tab, "E", "45")
  expect figure(tab, "E") == "45°"
}

// One dial of each kind in Cottage No. 1.
table Kind    | letter: Str | reason: Str {
  inlet       | "A"         | lukewarm
  junction    | "E"         | out_of_range
  thermometer | "H"         | metered
}

table accepts(kind: Kind, number: Int) -> Bool {
  :inlet    | 10 or 70 => true
  :junction | 10..=70  => true
  _         | _        => false
}

type Digit = Int where 0 <= it <= 9
type Stroke = key(Digit) | keypad(Digit) | backspace | erase | escape | enter | pick(Kind)
type Strokes = List<Stroke> where it.size <= 10

// What the page should show, by the rules in README.md. It shares no code with the game.
data Model {
  kind: Kind = :junction,
  figures: List<Text> = ["?", "?", "20°"],
  half: Int? = none,
  is_refused: Bool = false,
}

fn Model.follow(edit self, stroke: Stroke) {
  half = @half.take()
  match stroke {
    :key(digit) | :keypad(digit) => if half is some(first) {
      @is_refused = not accepts(@kind, 10 * first + digit)
      if not @is_refused { @figures[Int(@kind)] = "{first}{digit}°" }
    } else {
      @is_refused = not any second in 0..10 { accepts(@kind, 10 * digit + second) }
      @half = digit
    }
    :backspace | :erase => {
      if half is none and @kind != :thermometer { @figures[Int(@kind)] = "?" }
      @is_refused = false
    }
    :escape | :enter => if half is not none { @is_refused = false }
    :pick(kind) => {
      @kind = kind
      @is_refused = false
    }
  }
}

fn Model.figure(self, kind: Kind) -> Text {
  if kind == @kind and kind != :thermometer and @half is some(first) { return "{first}_" }

  @figures[Int(kind)]
}

fn check_typing(strokes: [Stroke]) {
  tab = open_tab("/")
  var model = Model {}
  pick(tab, model.kind.letter)
  for stroke in strokes {
    match stroke {
      :keypad(digit) if model.kind == :junction => tab.click("{digit}")
      :key(digit) | :keypad(digit) => tab.press("{digit}")
      :erase if model.kind != :thermometer => tab.click("Erase")
      :backspace | :erase => tab.press("backspace")
      :escape => tab.press("escape")
      :enter => tab.press_in(dial(model.kind.letter), "enter")
      :pick(kind) if kind == model.kind => continue
      :pick(kind) => pick(tab, kind.letter)
    }

    model.follow(stroke)
    expect Kind.all.map(kind => figure(tab, kind.letter))
      == Kind.all.map(kind => model.figure(kind))
    expect why_refused(tab) == if model.is_refused { model.kind.reason } else { "" }
  }
}

test "digits go in pairs, whatever is pressed between them" (strokes: Strokes) {
  set_time_limit(120s)
  check_typing(strokes)
}

test "every number from 00 to 99 is written or refused whole, on each kind of dial" {
  set_time_limit(120s)
  var strokes: List<Stroke> = [:pick(each(Kind.all))]
  for first in 0..10 {
    for second in 0..10 { strokes.extend([:key(first), :keypad(second)]) }
  }

  check_typing(strokes)
}

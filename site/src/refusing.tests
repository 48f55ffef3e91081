// A refused number writes nothing, and has no effect on the number that's typed after it.
import test_tabs { BrowserTab, css, open_tab }
import ./tests/helpers/player { dial, figure, pencil, pick }

with test_tabs

const out_of_range = "A temperature is from 10° to 70°."
const lukewarm = "An inlet is either 10° or 70°."
const metered = "A thermometer's reading can't be changed."

fn reason(tab: BrowserTab) -> Text { tab.texts(css(".refusal")).join(" ") }

test "85 is refused whole, and the 35 that corrects it is written" {
  tab = open_tab("/")
  pencil(tab, "E", "8")
  expect figure(tab, "E") == "8_" and reason(tab) == out_of_range
  tab.press("5")
  expect figure(tab, "E") == "?" and reason(tab) == out_of_range and tab.is_disabled("Undo")
  pencil(tab, "E", "35")
  expect figure(tab, "E") == "35°" and reason(tab) == ""
}

test "41 is refused whole on an inlet, and Backspace takes back a stray digit" {
  tab = open_tab("/")
  pencil(tab, "A", "41")
  expect figure(tab, "A") == "?" and reason(tab) == lukewarm
  pencil(tab, "A", "10")
  expect figure(tab, "A") == "10°"
  pencil(tab, "E", "309")
  tab.press("backspace")
  expect figure(tab, "E") == "30°" and reason(tab) == ""
  pencil(tab, "E", "45")
  expect figure(tab, "E") == "45°"
}

test "Enter after a refused number leaves its reason" {
  tab = open_tab("/")
  pencil(tab, "E", "75")
  tab.press("enter")
  expect figure(tab, "E") == "?" and reason(tab) == out_of_range
}

// One dial of each kind in Cottage No. 1.
table Kind    | letter: Str | reason: Str {
  inlet       | "A"         | lukewarm
  junction    | "E"         | out_of_range
  thermometer | "H"         | metered
}

table accepts(kind: Kind, number: Int) -> Bool {
  :inlet    | 10 or 70 => true
  :junction | 10..=70  => true
  _         | _        => false
}

type Digit = Int where 0 <= it <= 9
type Stroke = key(Digit) | keypad(Digit) | backspace | erase | escape | enter | pick(Kind)
type Strokes = List<Stroke> where it.size <= 10

// What the page should show, by the rules in README.md. It shares no code with the game.
data Model {
  kind: Kind = :junction,
  figures: List<Text> = ["?", "?", "20°"],
  half: Int? = none,
  is_refused: Bool = false,
}

fn Model.follow(edit self, stroke: Stroke) {
  half = @half.take()
  match stroke {
    :key(digit) | :keypad(digit) => if half is some(first) {
      @is_refused = not accepts(@kind, 10 * first + digit)
      if not @is_refused { @figures[Int(@kind)] = "{first}{digit}°" }
    } else {
      @is_refused = not any second in 0..10 { accepts(@kind, 10 * digit + second) }
      @half = digit
    }
    :backspace | :erase => {
      if half is none and @kind != :thermometer { @figures[Int(@kind)] = "?" }
      @is_refused = false
    }
    :escape | :enter => if half is not none { @is_refused = false }
    :pick(kind) => {
      @kind = kind
      @is_refused = false
    }
  }
}

fn Model.figure(self, kind: Kind) -> Text {
  if kind == @kind and kind != :thermometer and @half is some(first) { return "{first}_" }

  @figures[Int(kind)]
}

fn check_typing(strokes: [Stroke]) {
  tab = open_tab("/")
  var model = Model {}
  pick(tab, model.kind.letter)
  for stroke in strokes {
    match stroke {
      :keypad(digit) if model.kind == :junction => tab.click("{digit}")
      :key(digit) | :keypad(digit) => tab.press("{digit}")
      :erase if model.kind != :thermometer => tab.click("Erase")
      :backspace | :erase => tab.press("backspace")
      :escape => tab.press("escape")
      :enter => tab.press_in(dial(model.kind.letter), "enter")
      :pick(kind) if kind == model.kind => continue
      :pick(kind) => pick(tab, kind.letter)
    }

    model.follow(stroke)
    expect Kind.all.map(kind => figure(tab, kind.letter))
      == Kind.all.map(kind => model.figure(kind))
    expect reason(tab) == if model.is_refused { model.kind.reason } else { "" }
  }
}

test "digits go in pairs, whatever is pressed between them" (strokes: Strokes) {
  set_time_limit(120s)
  check_typing(strokes)
}

test "every number from 00 to 99 is written or refused whole, on each kind of dial" {
  set_time_limit(120s)
  var strokes: List<Stroke> = [:pick(each(Kind.all))]
  for first in 0..10 {
    for second in 0..10 { strokes.extend([:key(first), :keypad(second)]) }
  }

  check_typing(strokes)
}

// A refused number writes nothing, and has no effect on the number that's typed after it.
import test_tabs { BrowserTab, css, open_tab }
import ./player { figure, pencil }

with test_tabs

const out_of_range = "A temperature is from 10° to 70°."
const lukewarm = "An inlet is either 10° or 70°."

fn reason(tab: BrowserTab) -> Text { tab.texts(css(".refusal")).join(" ") }

test "85 is refused whole, and the 35 that corrects it is written" {
  tab = open_tab("/")
  pencil(tab, "E", "8")
  expect figure(tab, "E") == "8_" and reason(tab) == out_of_range
  tab.press("5")
  expect figure(tab, "E") == "?" and reason(tab) == out_of_range and tab.is_disabled("Undo")
  pencil(tab, "E", "35")
  expect figure(tab, "E") == "35°" and reason(tab) == ""
}

test "41 is refused whole on an inlet, and Backspace takes back a stray digit" {
  tab = open_tab("/")
  pencil(tab, "A", "41")
  expect figure(tab, "A") == "?" and reason(tab) == lukewarm
  pencil(tab, "A", "10")
  expect figure(tab, "A") == "10°"
  pencil(tab, "E", "309")
  tab.press("backspace")
  expect figure(tab, "E") == "30°" and reason(tab) == ""
  pencil(tab, "E", "45")
  expect figure(tab, "E") == "45°"
}

test "Enter after a refused number leaves its reason" {
  tab = open_tab("/")
  pencil(tab, "E", "75")
  tab.press("enter")
  expect figure(tab, "E") == "?" and reason(tab) == out_of_range
}

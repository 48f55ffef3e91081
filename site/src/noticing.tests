// A player who gets something else than they came for is told so.
import test_tabs { BrowserTab, css, open_tab, role, wait }
import ./rules/building { Building }
import ./tests/helpers/boxes { is_on_screen, open_sized }
import ./tests/helpers/player { dial, figure, finish, pencil, sign }
import ./tests/helpers/saves { open_with, saved_text, set_aside, store_save }

with test_tabs

const lost_save = "Some of your saved games couldn't be read."

fn bad_link(title: Str) -> Text { "That link doesn't name a puzzle, so here's {title}." }

// What the page says, in a way that a screen reader hears at once.
fn notices(tab: BrowserTab) -> List<Text> { tab.texts(role(:alert)) }

test "capitals in a link don't matter, and a link to no puzzle says what opened" {
  tab = open_tab("/?puzzle=Tower-5")
  expect sign(tab) == "Tower No. 5" and tab.address() == "/?puzzle=tower-5"
  expect notices(tab).is_empty()
  tab.visit("/?puzzle=tower-10000")
  expect sign(tab) == "Tower No. 5"
  expect notices(tab) == ["That link doesn't name a puzzle, so here's Tower No. 5."]
  tab.reload()
  expect notices(tab).is_empty()
  tab.visit("/")
  expect notices(tab).is_empty()
}

test "a save that has lost its last character is set aside, and the page says so" {
  tab = open_tab("/")
  expect notices(tab).is_empty()
  finish(tab, "cottage-1")
  damaged = saved_text(tab)[..saved_text(tab).size - 1]
  store_save(tab, damaged, is_heard: false)
  tab.visit("/")
  expect tab.count(css(".unknown")) == 9 and set_aside(tab, ".unread") == damaged
  expect notices(tab) == [lost_save]
  pencil(tab, "E", "30")
  expect figure(tab, "E") == "30°" and notices(tab) == [lost_save]
  tab.click("Next number")
  expect notices(tab).is_empty()
  tab.reload()
  expect notices(tab).is_empty()
}

type Numeral = Int where -1 <= it <= 10_001
type Capitals = List<Bool> where it.size <= 10

test "any link opens the puzzle that it names, or else says which one it opened" (
  building: Building,
  number: Numeral,
  capitals: Capitals,
  is_misspelled: Bool,
) {
  set_time_limit(120s)
  var name = ""
  for at in 0..building.name.size {
    letter = building.name[at..at + 1]
    name.add(if capitals.get(at) == true { letter.upper_ascii() } else { letter })
  }

  tab = open_tab("/?puzzle={name}{if is_misspelled { "s" } else { "" }}-{number}")
  if 1 <= number <= 9999 and not is_misspelled {
    expect sign(tab) == "{building.title} No. {number}" and notices(tab).is_empty()
    expect tab.address() == "/?puzzle={building.name}-{number}"
  } else {
    expect sign(tab) == "Cottage No. 1" and notices(tab) == [bad_link("Cottage No. 1")]
    expect tab.address() == "/?puzzle=cottage-1"
  }
}

test "a link whose puzzle is cut short or garbled says so" {
  tab = open_tab("/?puzzle={each("", "tower", "tower-", "-5", "tower-5.", "%FF")}")
  expect notices(tab) == [bad_link("Cottage No. 1")]
}

const sound_save = `{"sheets":{"cottage-1":{"marks":[[4,30]]}}}`

test "a sound save opens without a word" {
  tab = open_with(sound_save)
  expect figure(tab, "E") == "30°" and notices(tab).is_empty()
}

test "a save that's cut short anywhere, or has lost any one character, says so once" {
  set_time_limit(120s)
  (at, is_cut) = (each(0..sound_save.size), each(true, false))

  // With a character gone from "cottage-1", it's still a sound save, under another name.
  if not is_cut and 12 <= at < 21 { return }
  tab = open_with(sound_save[..at] + if is_cut { "" } else { sound_save[at + 1..] })
  expect figure(tab, "E") == "?" and notices(tab) == [lost_save]
  tab.reload()
  expect notices(tab).is_empty()
}

// Opens a bad link, with a save of which a part is damaged.
fn open_both(tab: BrowserTab) {
  store_save(tab, `{"sheets":{"hotel-4":"soap"},"visits":["tower-3"]}`)
  tab.visit("/?puzzle=igloo-3")
  expect notices(tab) == [bad_link("Tower No. 3"), lost_save]
}

test "each notice stays until it's dismissed, which leaves the focus on the selected dial" {
  tab = open_tab("/")
  open_both(tab)
  tab.click(role(:tab, "Tower"))
  wait(10m)
  tab.click(css("#warnings > :first-child button"))
  expect notices(tab) == [lost_save] and tab.is_focused(dial("V"))
  tab.click("Dismiss")
  expect notices(tab).is_empty()
}

test "the notices go when another puzzle opens, and don't come back" {
  tab = open_tab("/")
  open_both(tab)
  tab.click(each("Next number", role(:tab, "Hotel")))
  expect notices(tab).is_empty()
  tab.back()
  expect sign(tab) == "Tower No. 3" and notices(tab).is_empty()
}

test "the notices are on the first screen, and cover nothing" {
  set_time_limit(120s)
  (width, height) = each((320, 600), (667, 375), (1280, 800))
  tab = open_sized("/", width, height, is_touch: true)
  open_both(tab)
  expect is_on_screen(tab, css("#warnings"), height) and not tab.overflows_horizontally(css("html"))
  others = tab.bounding_boxes(css("header, main"))
  expect not others.any(other => other.overlaps(tab.bounding_box(css("#warnings"))))
}

test "a notice is on the screen after a reload from the foot of the page" {
  set_time_limit(120s)
  tab = open_sized("/", 320, 600)
  tab.focus("Tricks of the trade, and keys")
  wait(2s)
  expect not is_on_screen(tab, css("h1"), 600)
  store_save(tab, "soap", is_heard: false)
  tab.reload()
  wait(100ms)
  expect is_on_screen(tab, css("#warnings"), 600)
}

// Damage to one puzzle's saved marks costs no other puzzle anything, and the player is told of it.
import json
import test_tabs { css, open_blank_tab, open_tab, role, wait }
import ../rules/building { Address }
import ../rules/progress { Progress }
import ../rules/sheet { Sheet }
import ./helpers/notices { lost_save, notices }
import ./helpers/player { figure, finish, pencil, pencil_marks, tag }
import ./helpers/saves { open_with, saved_progress, saved_text, set_aside, store_save }

with test_tabs

test "the game can be played when what's saved is damaged" {
  tab = open_tab("/")
  misshapen = `{"sheets":{"cottage-1":{"marks":{"4":999}}}}`
  too_hot = `{"sheets":{"cottage-1":{"marks":[[4,999]]}}}`
  store_save(tab, each("soap", misshapen, too_hot))
  tab.reload()
  expect figure(tab, "E") == "?"
  pencil(tab, "E", "30")
  expect figure(tab, "E") == "30°"
}

test "a save that has lost its last character is set aside, and the page says so" {
  tab = open_tab("/")
  expect notices(tab).is_empty()
  finish(tab, "cottage-1")
  damaged = saved_text(tab)[..saved_text(tab).size - 1]
  store_save(tab, damaged, is_heard: false)
  tab.visit("/")
  expect tab.count(css(".unknown")) == 9 and set_aside(tab, ".unread") == damaged
  expect notices(tab) == [lost_save]
  pencil(tab, "E", "30")
  expect figure(tab, "E") == "30°" and notices(tab) == [lost_save]
  tab.click("Next number")
  expect notices(tab).is_empty()
  tab.reload()
  expect notices(tab).is_empty()
}

const sound_save = `{"sheets":{"cottage-1":{"marks":[[4,30]]}}}`

test "a sound save opens without a word" {
  tab = open_with(sound_save)
  expect figure(tab, "E") == "30°" and notices(tab).is_empty()
}

test "a save that's cut short anywhere, or has lost any one character, says so once" {
  set_time_limit(120s)
  (at, is_cut) = (each(0..sound_save.size), each(true, false))

  // With a character gone from "cottage-1", it's still a sound save, under another name.
  if not is_cut and 12 <= at < 21 { return }
  tab = open_with(sound_save[..at] + if is_cut { "" } else { sound_save[at + 1..] })
  expect figure(tab, "E") == "?" and notices(tab) == [lost_save]
  tab.reload()
  expect notices(tab).is_empty()
}

test "a misspelled field is skipped, and the page says so once and keeps the text" {
  text = `{"sheets":{"cottage-1":{"marks":[[4,30]],"ntes":[[5,"50"]]}}}`
  tab = open_with(text)
  expect figure(tab, "E") == "30°" and tag(tab, "F") == "" and notices(tab) == [lost_save]
  expect set_aside(tab, ".replaced") == text and set_aside(tab, ".unread") is none
  tab.reload()
  expect figure(tab, "E") == "30°" and notices(tab).is_empty()
}

test "a damaged Cottage No. 2 costs Cottage No. 1 and the solved buildings nothing" {
  damaged = each(`{"marks":[[4,999]]}`, `"soap"`)
  sheets = `{"cottage-1":{"marks":[[4,30]]},"cottage-2":` + damaged + "}"
  text = `{"sheets":` + sheets + `,"solved":["hotel-1","tower-3"]}`
  tab = open_with(text)
  expect figure(tab, "E") == "30°"
  tab.click("Next number")
  expect figure(tab, "E") == "?" and tab.is_disabled("Start over")
  tab.back()
  pencil(tab, "F", "50")
  tab.reload()
  expect figure(tab, "E") == "30°" and figure(tab, "F") == "50°"
  pencil_marks(tab, "A10 B70 C10 D70 G40 J60 K25")
  expect tab.is_visible("You've plumbed 3 buildings.")
  expect set_aside(tab, ".unread") == text
}

test "the page and each building reopen where the player left off, even in the damaged puzzle" {
  tab = open_with(`{"sheets":{"hotel-4":"soap"},"visits":["cottage-7","hotel-4"]}`)
  expect tab.address() == "/?puzzle=hotel-4"
  tab.click(role(:tab, "Cottage"))
  expect tab.address() == "/?puzzle=cottage-7"
}

const soapy = `{"sheets":{"cottage-1":{"marks":[[4,30]]},"cottage-2":"soap"}}`

test "damage to another puzzle leaves two open tabs their marks, and Undo" {
  (one, other) = (open_tab("/"), open_tab("/"))
  pencil(one, "E", "30")
  store_save(one, soapy, is_heard: each(true, false))
  wait(1s)
  expect figure(one, "E") == "30°" and figure(other, "E") == "30°"
  one.click("Undo")
  wait(1s)
  expect figure(one, "E") == "?" and figure(other, "E") == "?"
}

test "a tab that was open before the damage keeps the marks that it had read" {
  tab = open_tab("/")
  pencil(tab, "E", "30")
  text = each("soap", `{"sheets":{"cottage-1":{"marks":[[4,999]]}}}`)
  store_save(tab, text, is_heard: each(true, false))
  pencil(tab, "F", "50")
  tab.reload()
  expect figure(tab, "E") == "30°" and figure(tab, "F") == "50°"
}

test "Undo doesn't erase another tab's mark that's found in a damaged save" {
  tab = open_tab("/")
  pencil(tab, "F", "50")
  store_save(tab, soapy, is_heard: false)
  tab.click("Undo")
  expect figure(tab, "E") == "30°" and tab.is_disabled("Undo")
}

test "later damage doesn't replace the copy that was set aside" {
  tab = open_with(soapy)
  store_save(tab, "soap")
  tab.reload()
  expect set_aside(tab, ".unread") == soapy
  expect set_aside(tab, ".unread.2") == "soap"
}

test "the rest of a damaged save can be played when nothing can be saved" {
  tab = open_blank_tab()
  store_save(tab, soapy)
  tab.set_storage_full(true)
  tab.visit("/")
  pencil(tab, "F", "50")
  pencil(tab, "G", "40")
  expect ["E", "F", "G"].map(letter => figure(tab, letter)) == ["30°", "50°", "40°"]
  tab.set_storage_full(false)
  pencil(tab, "J", "60")
  tab.reload()
  expect ["E", "F", "G", "J"].map(letter => figure(tab, letter)) == ["30°", "50°", "40°", "60°"]
  expect set_aside(tab, ".unread") == soapy
}

table Damage   | entry: Str {
  too_hot      | `{"marks":[[4,999]]}`
  too_long     | `{"marks":[[99999999999999999999,30]]}`
  fraction     | `{"marks":[[4,30.5]]}`
  half_a_mark  | `{"marks":[[5,50],[4]]}`
  marked_twice | `{"marks":[[4,30],[4,40]]}`
  named_twice  | `{"marks":[[4,30]],"marks":[]}`
  misshapen    | `{"marks":{"4":30}}`
  bad_note     | `{"marks":[[4,30]],"notes":[[5,7]]}`
  word         | `"soap"`
  list         | `[]`
  nothing      | `null`
}

// A save of `progress` that has `entry` in place of one puzzle's sheet.
fn save_with(take progress: Progress, address: Address, entry: Str) -> Text {
  progress.sheets[address.slug()] = Sheet {}
  name = "{json.quote(address.slug())}:"
  json.encode(progress).replace(name + json.encode(Sheet {}), name + entry)
}

// How the page comes upon the damage.
type Meeting = opening | hearing | marking | moving_on

test "any damage to any puzzle costs just that puzzle's sheet, however the page meets it" (
  played: List<(Address, Sheet)>,
  solved: List<Address>,
  victim: Address,
  damage: Damage,
  meeting: Meeting,
) {
  set_time_limit(120s)
  var expected = Progress { solved: Set.of(solved.map(it => it.slug())) }
  for (address, work) in played {
    expected.keep(address, work)
    expected.record_visit(address)
  }

  expected.record_visit(Address {})
  text = save_with(expected, victim, damage.entry)
  tab = if meeting == :opening { open_with(text) } else { open_tab("/") }
  if meeting != :opening { store_save(tab, text, is_heard: meeting == :hearing) }

  expected.keep(victim, Sheet {})

  if meeting == :opening {
    mark = expected.sheet_at(Address {}).marks.get(4)
    expect figure(tab, "E") == (mark.map(it => "{it}°") else "?")
  }

  if meeting == :moving_on {
    tab.click("Next number")
    expected.record_visit(Address { number: 2 })
  } else {
    pencil(tab, "F", "50")
    expected.sheets.get_or_insert("cottage-1", Sheet {}).marks[5] = 50
  }

  tab.reload()
  expect saved_progress(tab) == expected
  expect set_aside(tab, ".unread") == text
}

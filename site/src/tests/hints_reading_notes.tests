// What hints make of the player's notes.
import test_tabs { BrowserTab, css, open_tab }
import ./helpers/player { figure, nearly_finish, open_hard_tower, pick, tag, write_note }
import ./helpers/saves { open_with }

with test_tabs

fn said(tab: BrowserTab) -> List<Text> { tab.texts(css(".advice h2, .advice p")) }

test "hints point at a wrong mark, then at each saved note that's wrong, but not one under a mark" {
  set_time_limit(120s)
  tab = open_with(
    `{"sheets":{"cottage-1":{"marks":[[4,30],[9,35]],"notes":[[6,"10 70"],[4,"50 70"],[5,"odd"]]}}}`
  )
  for fault in [
    "The temperature that you've pencilled in at K can't fit the thermometers.",
    "Your note at F leaves out its true temperature.",
    "Your note at G leaves out its true temperature.",
  ] {
    tab.click("Hint")
    expect said(tab) == ["Something's wrong", fault]
    tab.click("Rub it out")
    expect said(tab).is_empty() and tab.is_focused("Hint")
  }

  expect tab.count(css(".note")) == 0 and figure(tab, "E") == "30°" and figure(tab, "K") == "?"
  tab.click("Hint")
  expect said(tab)[0] == "You can work out A"
  pick(tab, "E")
  tab.click("Erase")
  tab.click("Hint")
  expect said(tab)[1] == "Your note at E leaves out its true temperature."

  // The note that goes is the one that the hint names, even if the player has wandered off.
  write_note(tab, "F", "ask B")
  tab.click("Rub it out")
  expect tag(tab, "E") == "" and tag(tab, "F") == "ask B"
  tab.click("Undo")
  expect tag(tab, "E") == "50 70"
}

test "a shortlist of one is never a mark, but a hint at once offers to pencil it in" {
  set_time_limit(120s)
  tab = open_tab("/")
  nearly_finish(tab)
  write_note(tab, "K", "30")
  expect tab.count(css(".leaking")) == 0
  tab.click("Hint")
  expect said(tab)[1] == "Your note at K leaves out its true temperature."
  tab.type("Note", "25")
  expect said(tab).is_empty() and not tab.is_visible("The water's on!")
  tab.click("Hint")
  expect said(tab) == ["You've worked out K", "Your note at K leaves only 25°, and it's right."]
  tab.click("Pencil in 25°")
  expect tab.is_visible("The water's on!")
}

test "a hint closes when a shortlist comes, changes or goes, and not when a jotting does" {
  set_time_limit(120s)
  tab = open_tab("/")
  for (key, note, closes) in [
    ("5", "5", false),
    ("0", "50", true),
    (",", "50,", false),
    ("3", "50,3", true),
    ("0", "50,30", true),
    ("x", "50,30x", true),
    ("y", "50,30xy", false),
  ] {
    tab.click("Hint")
    pick(tab, "F")
    tab.press_in("Note", "end")
    tab.press(key)
    expect tab.value("Note") == note and said(tab).is_empty() == closes
  }
}

test "a hint starts from exactly what's on a shortlist, and never fills in its gaps" {
  set_time_limit(120s)
  tab = open_hard_tower()
  write_note(tab, "N", "24 26 55")
  tab.click("Hint")
  expect said(tab)
    == ["You can work out N", "Start with the pipes that meet at N. It takes 1 step."]
  tab.click("Show me how")
  expect said(tab) == [
    "Divisibility",
    "D is 10° or 70°, so 2×N is 50 or 110.",
    "We knew that N is 24°, 26° or 55°, so it must be 55°.",
  ]
  expect tab.texts(css(".finding")) == ["55"]
  tab.click("Pencil in 55°")
  expect figure(tab, "N") == "55°"
}

test "a hint doesn't tell the player what they've already noted" {
  set_time_limit(120s)
  tab = open_hard_tower()
  write_note(tab, "N", "25 55")
  tab.click("Hint")
  expect tab.has_text(css(".advice p"), "It takes 6 steps.")
  for _ in 0..6 {
    tab.click(css(".advice .primary"))
    expect tab.count(css(".finding", text: "25 55")) == 0 and tag(tab, "N") == "25 55"
  }
}

// A player who gets something else than they came for is told so.
import test_tabs { BrowserTab, css, open_tab, role }
import ./player { figure, finish, pencil }

with test_tabs

const lost_save = "Some of your saved games couldn't be read."

fn bad_link(title: Str) -> Text { "That link doesn't name a puzzle, so here's {title}." }

// What the page says, in a way that a screen reader hears at once.
fn notices(tab: BrowserTab) -> List<Text> { tab.texts(role(:alert)) }

fn sign(tab: BrowserTab) -> Text { tab.texts(css(".sign text"))[0] }

fn save_of(tab: BrowserTab) -> Text {
  tab.stored(:local, "shower-pipes") else panic("nothing is saved")
}

test "capitals in a link don't matter, and a link to no puzzle says what opened" {
  tab = open_tab("/?puzzle=Tower-5")
  expect sign(tab) == "Tower No. 5" and tab.address() == "/?puzzle=tower-5"
  expect notices(tab).is_empty()
  tab.visit("/?puzzle=tower-10000")
  expect sign(tab) == "Tower No. 5"
  expect notices(tab) == ["That link doesn't name a puzzle, so here's Tower No. 5."]
  tab.reload()
  expect notices(tab).is_empty()
  tab.visit("/")
  expect notices(tab).is_empty()
}

test "a save that has lost its last character is set aside, and the page says so" {
  tab = open_tab("/")
  expect notices(tab).is_empty()
  finish(tab, "cottage-1")
  damaged = save_of(tab)[..save_of(tab).size - 1]
  tab.store(:local, "shower-pipes", damaged, is_heard: false)
  tab.visit("/")
  expect tab.count(css(".unknown")) == 9 and tab.stored(:local, "shower-pipes.unread") == damaged
  expect notices(tab) == [lost_save]
  pencil(tab, "E", "30")
  expect figure(tab, "E") == "30°" and notices(tab) == [lost_save]
  tab.click("Next number")
  expect notices(tab).is_empty()
  tab.reload()
  expect notices(tab).is_empty()
}

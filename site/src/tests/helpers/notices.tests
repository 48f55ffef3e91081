// The notices above the board, and their words.
import test_tabs { BrowserTab, role }

pub const lost_save = "Some of your saved games couldn't be read."

pub fn bad_link(title: Str) -> Text { "That link doesn't name a puzzle, so here's {title}." }

// What the page says, in a way that a screen reader hears at once.
pub fn notices(tab: BrowserTab) -> List<Text> { tab.texts(role(:alert)) }

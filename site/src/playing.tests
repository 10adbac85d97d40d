// Steps that the page tests share.
import test_tabs { BrowserTab, css }

pub fn sentence(tab: BrowserTab) -> Text { tab.texts(css(".tile .word")).join(" ") }

// Puts the tiles in this order, with the keyboard.
pub fn arrange(tab: BrowserTab, text: Str) {
  for to, word in text.words().list() {
    from = tab.texts(css(".tile .word")).find_where(it => it == word) else panic("no tile {word}")
    if from == to { continue }
    tab.press_in("Move {word}", "space")
    for _ in to..from { tab.press("left") }
    tab.press("space")
  }
}

// Steps that the page tests share.
import test_tabs { BrowserTab, css }

pub fn sentence(tab: BrowserTab) -> Text { tab.texts(css(".tile .word")).join(" ") }

// Puts the tiles in this order, with the keyboard.
pub fn arrange(tab: BrowserTab, text: Str) {
  for to, word in text.words().list() {
    from = tab.texts(css(".tile .word")).find_where(it => it == word) else panic("no tile {word}")
    if from == to { continue }
    tab.press_in("Move {word}", "space")
    for _ in to..from { tab.press("left") }
    tab.press("space")
  }
}

pub fn place(tab: BrowserTab) -> Text { tab.texts(css(".margin h2, .folio")).join(", ") }

pub fn speech(tab: BrowserTab) -> Text { tab.texts(css(".speech")).join("") }

// What each notice says, without its buttons.
pub fn notices(tab: BrowserTab) -> List<Text> {
  tab.texts(css(".toast")).map(text => text.cut_text(" OK").0.cut_text(" ×").0)
}

// Whether each page of the poem has its star.
pub fn stars(tab: BrowserTab) -> List<Bool> {
  List.filled_by(
    tab.count(css(".poem li")),
    at => tab.name_of(css(".poem li:nth-child({at + 1}) .star")) == "Star",
  )
}

pub fn dine_on(tab: BrowserTab, text: Str) {
  arrange(tab, text)
  tab.click("Let the worm dine")
  tab.click("Skip to the end")
}

pub fn win_with(tab: BrowserTab, text: Str) {
  dine_on(tab, text)
  tab.click("Turn the page")
}

pub fn open_book(tab: BrowserTab, title: Str) {
  tab.click("Books")
  tab.click(css(".cover", showing: title))
}

pub fn start_over(tab: BrowserTab) {
  tab.click("Start this book again")
  tab.click("Start again")
}

pub const first_book: List<Text> = [
  "THE STONE LIGHT FALLS",
  "THE COLD LIGHT FALLS FAST",
  "GOLD STARS LIGHT THE FAST FALLS",
  "THE LIGHT FALLS NEAR DARK STARS",
]

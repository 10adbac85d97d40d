// How the page tests put saves into a browser, and read them back.
import json
import test_tabs { BrowserTab, open_blank_tab }
import ./private_shelf { PrivateShelf }
import ./rules/book { Book }
import ./rules/manuscript { Manuscript }
import ./rules/words { spell }
import ./saved { Edition, Saved, SavedLine }

pub const places_key = "adjective-eater"
pub const shelf_key = "adjective-eater-private"
pub const manuscript_key = "adjective-eater-manuscript"

// What the browser holds under one key.
pub data Save { key: Text, text: Text }

pub fn as_places(saved: Saved) -> Save { Save { key: places_key, text: json.encode(saved) } }

pub fn as_shelf(books: [Manuscript]) -> Save {
  Save { key: shelf_key, text: json.encode(PrivateShelf { books }) }
}

pub fn as_manuscript(written: Manuscript) -> Save {
  Save { key: manuscript_key, text: json.encode(written) }
}

// A save in which this book is open, and its first few pages have been won.
pub fn save_in(book: Book, pages: Int, edition: Edition = 1) -> Saved {
  var saved = Saved { open_book: book.id, edition }
  saved.bookmarks[book.id] = book.drafts[..pages].map(draft => SavedLine {
    sentence: spell(draft.answers[0]),
    has_star: true,
  })

  saved
}

// Writes as another tab would.
pub fn put(tab: BrowserTab, save: Save, is_heard: Bool = true) {
  tab.store(:local, save.key, save.text, is_heard: is_heard)
}

// The same, but this tab doesn't hear of it.
pub fn miss(tab: BrowserTab, save: Save) { put(tab, save, is_heard: false) }

// A first tab in a browser that holds these saves.
pub fn open_with(saves: [Save], address: Str = "/") -> BrowserTab {
  tab = open_blank_tab()
  for save in saves { put(tab, save) }
  tab.visit(address)
  tab
}

// A tab that's reading this book, and has won its first few pages.
pub fn open_at(book: Book, pages: Int) -> BrowserTab {
  open_with([as_places(save_in(book, pages))])
}

pub fn stored_places(tab: BrowserTab) -> Saved {
  json.decode<Saved>(tab.stored(:local, places_key) else "")
}

pub fn stored_books(tab: BrowserTab) -> List<Manuscript> {
  json.decode<PrivateShelf>(tab.stored(:local, shelf_key) else `{}`).books
}

pub fn stored_manuscript(tab: BrowserTab) -> Manuscript {
  json.decode<Manuscript>(tab.stored(:local, manuscript_key) else "")
}

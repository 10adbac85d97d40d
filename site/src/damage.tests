// A save that can't be read gets a notice, so that it doesn't pass for a first visit.
import json
import test_tabs { BrowserTab, open_blank_tab }
import ./authoring { bind, manuscript_key, open_bound, open_manuscript, private_books, shelf_key }
import ./playing { notices, open_book, place, save_in, save_key, win_with }
import ./private_shelf { PrivateShelf }
import ./rules/library { books }
import ./rules/samples { moonrise }

with test_tabs

const places_notice = "Your saved places couldn't be read."
const shelf_notice = "Your shelf of private books couldn't be read."
const manuscript_notice = "Your manuscript couldn't be read."

// Moonrise has been bound, and Keep the Light is at its second page.
fn open_played() -> BrowserTab {
  tab = open_bound(moonrise)
  open_book(tab, "Keep the Light")
  win_with(tab, "THE STONE LIGHT FALLS")
  tab
}

fn cut_and_reload(tab: BrowserTab, key: Str) {
  text = tab.stored(:local, key) else panic("nothing is saved")
  tab.store(:local, key, text[..text.size - 3], is_heard: false)
  tab.reload()
}

fn manuscript_title(tab: BrowserTab) -> Text {
  open_manuscript(tab)
  title = tab.value("Title")
  tab.click("Close")
  title
}

test "saved places that are cut short get a notice, and the game goes on" {
  set_time_limit(120s)
  tab = open_played()
  cut_and_reload(tab, save_key)
  expect notices(tab) == [places_notice] and place(tab) == "Keep the Light, Page 1 of 4"
  expect private_books(tab) == ["Moonrise 2 pages"] and manuscript_title(tab) == "Moonrise"
  win_with(tab, "THE STONE LIGHT FALLS")
  tab.reload()
  expect notices(tab) == [] and place(tab) == "Keep the Light, Page 2 of 4"
}

test "a shelf or a manuscript that's cut short gets a notice that names it" {
  set_time_limit(120s)
  (key, notice) =
    each((shelf_key[..], shelf_notice[..]), (manuscript_key[..], manuscript_notice[..]))
  tab = open_played()
  cut_and_reload(tab, key)
  expect notices(tab) == [notice] and place(tab) == "Keep the Light, Page 2 of 4"
  expect private_books(tab).is_empty() == (key == shelf_key)
  expect manuscript_title(tab) == if key == shelf_key { "Moonrise" } else { "" }
}

data Save { key: Text, text: Text, notice: Text }

const saves = [
  Save { key: save_key, text: json.encode(save_in(books[0], 1)), notice: places_notice },
  Save {
    key: shelf_key,
    text: json.encode(PrivateShelf { books: [moonrise] }),
    notice: shelf_notice,
  },
  Save { key: manuscript_key, text: json.encode(moonrise), notice: manuscript_notice },
]

// A value of the wrong type, a word that isn't known, and ways of not being JSON.
fn damaged(text: Str) -> List<Text> {
  [
    text.replace("true", "7").replace("moon", "zebra"),
    "",
    "null",
    "[]",
    text[..text.size / 2],
    "{text}x",
    "x{text}",
  ]
}

test "just the saves that can't be read are named, and none is changed by opening the game" {
  set_time_limit(120s)

  // Each bit stands for one of the saves.
  which = each(0..8)
  tab = open_blank_tab()
  var stored = List<Text>(), expected = List<Text>()
  for at, save in saves {
    is_damaged = (which >> at) & 1 == 1
    stored.push(if is_damaged { damaged(save.text)[(which + at) % 7] } else { save.text })
    if is_damaged { expected.push(save.notice) }
    tab.store(:local, save.key, stored[at])
  }

  tab.visit("/")
  expect notices(tab).sorted() == expected.sorted()
  for at, save in saves { expect tab.stored(:local, save.key) == stored[at] }
}

test "a save that's damaged while the game is open is named if that's heard, and nothing is lost" {
  set_time_limit(120s)
  tab = open_blank_tab()
  for save in saves { tab.store(:local, save.key, save.text) }
  tab.visit("/")
  save = saves[each(0..3)]
  is_heard = each(true, false)
  tab.store(:local, save.key, save.text[1..], is_heard: is_heard)
  tab.click("Shuffle")
  open_manuscript(tab)
  tab.type("Title", "Mine")
  bind(tab)
  expect notices(tab) == if is_heard { [save.notice] } else { [] }

  // The tab has saved what it last read, with its changes.
  tab.reload()
  expect notices(tab) == [] and private_books(tab) == ["Mine 2 pages", "Moonrise 2 pages"]
  open_book(tab, "Keep the Light")
  expect place(tab) == "Keep the Light, Page 2 of 4"
}

test "nothing saved gets no notice, and nor does the first version's save" {
  set_time_limit(120s)
  tab = open_blank_tab()
  tab.visit("/")
  expect manuscript_title(tab) == "" and notices(tab) == []
  line = `{"sentence":"THE STONE LIGHT FALLS","has_star":true}`
  tab.store(:local, save_key, `{"open_book":"light","bookmarks":{"light":[` + line + `]}}`)
  tab.reload()
  expect notices(tab) == [] and place(tab) == "Keep the Light, Page 2 of 4"
}

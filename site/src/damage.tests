// A save that can't be read gets a notice, so that it doesn't pass for a first visit.
import test_tabs { BrowserTab, open_tab, wait }
import ./authoring {
  await_book, bind, open_bound, open_linked, open_manuscript, open_written, private_books,
}
import ./playing { notices, open_book, place, sentence, stars, win_with }
import ./rules/library { books }
import ./rules/link { fragment_for }
import ./rules/samples { moonrise }
import ./storing {
  Save, as_manuscript, as_places, as_shelf, manuscript_key, miss, open_with, places_key, put,
  save_in, shelf_key,
}

with test_tabs

const places_notice = "Your saved places couldn't be read."
const shelf_notice = "Your shelf of private books couldn't be read."
const manuscript_notice = "Your manuscript couldn't be read."

// Moonrise has been bound, and Keep the Light is at its second page.
fn open_played() -> BrowserTab {
  tab = open_bound(moonrise)
  open_book(tab, "Keep the Light")
  win_with(tab, "THE STONE LIGHT FALLS")
  tab
}

fn cut_and_reload(tab: BrowserTab, key: Str) {
  text = tab.stored(:local, key) else panic("nothing is saved")
  miss(tab, Save { key, text: text[..text.size - 3] })
  tab.reload()
}

fn manuscript_title(tab: BrowserTab) -> Text {
  open_manuscript(tab)
  title = tab.value("Title")
  tab.click("Close")
  title
}

test "saved places that are cut short get a notice, and the game goes on" {
  set_time_limit(120s)
  tab = open_played()
  cut_and_reload(tab, places_key)
  expect notices(tab) == [places_notice] and place(tab) == "Keep the Light, Page 1 of 4"
  expect private_books(tab) == ["Moonrise 2 pages"] and manuscript_title(tab) == "Moonrise"
  win_with(tab, "THE STONE LIGHT FALLS")
  tab.reload()
  expect notices(tab) == [] and place(tab) == "Keep the Light, Page 2 of 4"
}

test "a shelf or a manuscript that's cut short gets a notice that names it" {
  set_time_limit(120s)
  (key, notice) =
    each((shelf_key[..], shelf_notice[..]), (manuscript_key[..], manuscript_notice[..]))
  tab = open_played()
  cut_and_reload(tab, key)
  expect notices(tab) == [notice] and place(tab) == "Keep the Light, Page 2 of 4"
  expect private_books(tab).is_empty() == (key == shelf_key)
  expect manuscript_title(tab) == if key == shelf_key { "Moonrise" } else { "" }
}

// Each save, and the notice that names it.
const saves: List<(Save, Text)> = [
  (as_places(save_in(books[0], 1)), places_notice),
  (as_shelf([moonrise]), shelf_notice),
  (as_manuscript(moonrise), manuscript_notice),
]

// A value of the wrong type, a word that isn't known, and ways of not being JSON.
fn damaged(text: Str) -> List<Text> {
  [
    text.replace("true", "7").replace("moon", "zebra"),
    "",
    "null",
    "[]",
    text[..text.size / 2],
    "{text}x",
    "x{text}",
  ]
}

test "just the saves that can't be read are named, and none is changed by opening the game" {
  set_time_limit(120s)

  // Each bit stands for one of the saves.
  which = each(0..8)
  var stored = List<Save>(), expected = List<Text>()
  for at, (save, notice) in saves {
    is_damaged = (which >> at) & 1 == 1
    text = if is_damaged { damaged(save.text)[(which + at) % 7] } else { save.text }
    stored.push(Save { ..save, text })
    if is_damaged { expected.push(notice) }
  }

  tab = open_with(stored)
  expect notices(tab).sorted() == expected.sorted()
  for save in stored { expect tab.stored(:local, save.key) == save.text }
}

test "a save that's damaged while the game is open is named if that's heard, and nothing is lost" {
  set_time_limit(120s)
  tab = open_with(saves.map(((save, _)) => save))
  (save, notice) = saves[each(0..3)]
  is_heard = each(true, false)
  put(tab, Save { ..save, text: save.text[1..] }, is_heard: is_heard)
  tab.click("Shuffle")
  open_manuscript(tab)
  tab.type("Title", "Mine")
  bind(tab)
  expect notices(tab) == if is_heard { [notice] } else { [] }

  // The tab has saved what it last read, with its changes.
  tab.reload()
  expect notices(tab) == [] and private_books(tab) == ["Mine 2 pages", "Moonrise 2 pages"]
  open_book(tab, "Keep the Light")
  expect place(tab) == "Keep the Light, Page 2 of 4"
}

test "nothing saved gets no notice, and nor does the first version's save" {
  set_time_limit(120s)
  tab = open_tab("/")
  expect manuscript_title(tab) == "" and notices(tab) == []
  line = `{"sentence":"THE STONE LIGHT FALLS","has_star":true}`
  tab.store(:local, places_key, `{"open_book":"light","bookmarks":{"light":[` + line + `]}}`)
  tab.reload()
  expect notices(tab) == [] and place(tab) == "Keep the Light, Page 2 of 4"
}

test "a save that can't be read starts the first book" {
  tab = open_tab("/")
  for text in [
    `nonsense`,
    `{"open_book":"gone","bookmarks":{"light":[{"sentence":"ZEBRA","has_star":true}]}}`,
  ] {
    tab.store(:local, places_key, text)
    tab.reload()
    expect tab.is_visible("Page 1 of 4") and sentence(tab) == "THE LIGHT STONE FALLS"
  }
}

test "a damaged shelf is named at each visit, and a link brings back its book's place" {
  set_time_limit(120s)
  tab = open_linked(moonrise)
  win_with(tab, "THE AMBER MOON SINGS")
  cut_and_reload(tab, shelf_key)
  expect notices(tab) == [shelf_notice] and place(tab) == "Keep the Light, Page 1 of 4"
  tab.reload()
  expect notices(tab) == [shelf_notice] and place(tab) == "Keep the Light, Page 1 of 4"
  tab.visit("/#{fragment_for(moonrise)}")
  await_book(tab)
  tab.reload()
  await_book(tab)
  expect place(tab) == "Moonrise, Page 2 of 2" and stars(tab) == [true] and notices(tab) == []
}

test "the notices that a visit begins with are listed newest first, and stay for 12 seconds" {
  set_time_limit(120s)
  tab = open_written(moonrise)
  tab.press_in("Bind", "enter")
  for (save, _) in saves { miss(tab, Save { ..save, text: "" }) }
  tab.visit("/?again#book=e")
  wait(11s)
  expect notices(tab) == [
    "The book wasn't bound, since the manuscript was closed first.",
    "That link is cut short or damaged, so there's no book in it. Ask for it again.",
    manuscript_notice,
    shelf_notice,
    places_notice,
  ]
  wait(2s)
  expect notices(tab) == []
}

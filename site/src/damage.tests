// A save that can't be read gets a notice, so that it doesn't pass for a first visit.
import test_tabs { BrowserTab }
import ./authoring { manuscript_key, open_bound, open_manuscript, private_books, shelf_key }
import ./playing { notices, open_book, place, save_key, win_with }
import ./rules/samples { moonrise }

with test_tabs

const places_notice = "Your saved places couldn't be read, so every book begins afresh."
const shelf_notice = "Your shelf couldn't be read, so no private books are listed."
const manuscript_notice = "Your manuscript couldn't be read, so it's blank."

// Moonrise has been bound, and Keep the Light is at its second page.
fn open_played() -> BrowserTab {
  tab = open_bound(moonrise)
  open_book(tab, "Keep the Light")
  win_with(tab, "THE STONE LIGHT FALLS")
  tab
}

fn cut_and_reload(tab: BrowserTab, key: Str) {
  text = tab.stored(:local, key) else panic("nothing is saved")
  tab.store(:local, key, text[..text.size - 3], is_heard: false)
  tab.reload()
}

fn manuscript_title(tab: BrowserTab) -> Text {
  open_manuscript(tab)
  title = tab.value("Title")
  tab.click("Close")
  title
}

test "saved places that are cut short get a notice, and the game goes on" {
  set_time_limit(120s)
  tab = open_played()
  cut_and_reload(tab, save_key)
  expect notices(tab) == [places_notice] and place(tab) == "Keep the Light, Page 1 of 4"
  expect private_books(tab) == ["Moonrise 2 pages"] and manuscript_title(tab) == "Moonrise"
  win_with(tab, "THE STONE LIGHT FALLS")
  tab.reload()
  expect notices(tab) == [] and place(tab) == "Keep the Light, Page 2 of 4"
}

test "a shelf or a manuscript that's cut short gets a notice that names it" {
  set_time_limit(120s)
  (key, notice) =
    each((shelf_key[..], shelf_notice[..]), (manuscript_key[..], manuscript_notice[..]))
  tab = open_played()
  cut_and_reload(tab, key)
  expect notices(tab) == [notice] and place(tab) == "Keep the Light, Page 2 of 4"
  expect private_books(tab).is_empty() == (key == shelf_key)
  expect manuscript_title(tab) == if key == shelf_key { "Moonrise" } else { "" }
}

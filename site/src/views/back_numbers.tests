import test_tabs { BrowserTab, css, open_tab, wait }
import ../playing { open_book, place, stars, start_over, win_with }
import ../rules/press { print_edition }
import ../saved { Saved }
import ../storing { Save, as_places, open_with, places_key, save_in }

with test_tabs

const first_edition: List<Text> = [
  "THE NEAR LIGHT GREEN SAILS",
  "THE GREEN ROSE SAILS COLD DEEP",
  "THE ROSE SAILS COLD GOLD DEEP",
  "THE ROSE SAILS DEEP OPEN STILL GOLD",
  "THE ROSE SAILS DEEP OPEN TAME GOLD",
]

// What the shelf says of its fifth cover, and then of each back number.
fn editions(tab: BrowserTab) -> List<Text> {
  tab.click("Books")
  titles = tab.texts(css(".cover strong, .back-number strong"))
  states = tab.texts(css(".cover small, .back-number small"))
  tab.click("Close")
  List.filled_by(titles.size, at => "{titles[at]}: {states[at]}")[4..]
}

fn open_back_number(tab: BrowserTab, number: Int) {
  tab.click("Books")
  tab.click(css(".back-number strong", text: "Edition No. {number}"))
}

test "a finished edition is kept, and can be opened, copied and started again" {
  set_time_limit(180s)
  tab = open_tab("/")
  open_book(tab, "Edition No. 1")
  tab.click("Hint")
  for text in first_edition { win_with(tab, text) }
  expect editions(tab) == ["Edition No. 1: Finished, with 4 of 5 stars"]
  tab.click("Open the next book")
  win_with(tab, "THE ROSE ROUND DREAMS DRY")
  listed: List<Text> = [
    "Edition No. 2: On page 2 of 5",
    "Edition No. 1: Finished, with 4 of 5 stars",
  ]
  expect editions(tab) == listed

  open_back_number(tab, 1)
  tab.reload()
  expect tab.texts(css(".verses li")) == first_edition.map(text => text.lower_ascii())
  expect stars(tab) == [false, true, true, true, true]
  tab.click("Copy the poem")
  expect (tab.copied() else "").starts_with("Edition No. 1\n\nthe near light green sails\n")
  tab.click("Open the next book")
  expect place(tab) == "Edition No. 2, Page 2 of 5" and editions(tab) == listed

  open_back_number(tab, 1)
  start_over(tab)
  expect editions(tab) == ["Edition No. 2: On page 2 of 5", "Edition No. 1: 5 pages"]
  win_with(tab, first_edition[0])
  expect editions(tab) == ["Edition No. 2: On page 2 of 5", "Edition No. 1: On page 2 of 5"]
}

test "editions that were left behind before there were back numbers are listed" {
  set_time_limit(120s)
  save = [
    `{"open_book":"edition-3","edition":3,"bookmarks":{"edition-1":[`,
    `{"sentence":"THE NEAR LIGHT GREEN SAILS","has_star":false},`,
    `{"sentence":"THE GREEN ROSE SAILS COLD DEEP","has_star":true},`,
    `{"sentence":"THE ROSE SAILS COLD GOLD DEEP","has_star":true},`,
    `{"sentence":"THE ROSE SAILS DEEP OPEN STILL GOLD","has_star":true},`,
    `{"sentence":"THE ROSE SAILS DEEP OPEN TAME GOLD","has_star":true}],"edition-2":[`,
    `{"sentence":"THE ROSE ROUND DREAMS DRY","has_star":true},`,
    `{"sentence":"THE PAPER BLIND DRY FELT DREAMS","has_star":false},`,
    `{"sentence":"THE FAST BLIND DRY FELT DREAMS","has_star":false},`,
    `{"sentence":"THE FELT SECRET OLD BLIND DRY DREAMS","has_star":true},`,
    `{"sentence":"THE OLD BLIND DRY SALT GRAVE DREAMS","has_star":false}],"edition-3":[`,
    `{"sentence":"THE OPEN FAST ROCKS LOST","has_star":true}]}}`,
  ]
  tab = open_with([Save { key: places_key, text: save.join("") }])
  expect place(tab) == "Edition No. 3, Page 2 of 5"
  expect tab.has_text(css(".stake"), "This page's star is still to be had.")
  expect editions(tab) == [
    "Edition No. 3: On page 2 of 5",
    "Edition No. 2: Finished, with 2 of 5 stars",
    "Edition No. 1: Finished, with 4 of 5 stars",
  ]
}

test "every edition with a won page can be opened at its place, after the press has moved on" {
  set_time_limit(120s)

  // After its last edition, the press goes back to its first.
  (newest, older) = each((2, 1), (12, 9), (999_999, 999_998), (1_000_000, 999_999))
  pages = each(1, 5)
  var saved = save_in(print_edition(newest), 5, edition: newest)
  for id, lines in save_in(print_edition(older), pages).bookmarks { saved.bookmarks[id] = lines }
  tab = open_with([as_places(saved)])
  tab.click("Open the next book")
  for (number, won) in [(older, pages), (newest, 5)] {
    tab.click("Books")
    tab.click(css(".shelf strong", text: "Edition No. {number}"))
    folio = if won == 5 { "Finished" } else { "Page {won + 1} of 5" }
    expect place(tab) == "Edition No. {number}, {folio}" and stars(tab) == List.filled(won, true)
  }
}

test "with no back numbers there's no list" {
  newest = each(1, 2)
  tab = open_with([as_places(Saved { edition: newest })])
  tab.click("Books")
  expect tab.is_visible("Back numbers") == (newest == 2)
  expect tab.count(css(".back-numbers")) == newest - 1
}

// The shelf doesn't replay a back number, so all 500 can have the first edition's lines.
fn open_long_shelf() -> BrowserTab {
  var saved = Saved { edition: 501 }
  lines = save_in(print_edition(1), 5).bookmarks["edition-1"]
  for number in 1..=500 { saved.bookmarks["edition-{number}"] = lines }
  tab = open_with([as_places(saved)])
  tab.click("Books")
  tab
}

fn has_focus(tab: BrowserTab, number: Int) -> Bool {
  row = css("#back-number-{number}")
  (box, list) = (tab.bounding_box(row), tab.bounding_box(css(".back-numbers")))
  tab.is_focused(row) and list.y - 1.0 <= box.y and box.y + box.height <= list.y + list.height + 1.0
}

test "the keyboard reaches any of 500 back numbers" {
  set_time_limit(120s)
  tab = open_long_shelf()
  tab.press_in(css(".cover.binding-4"), "tab")
  expect tab.is_focused("Write a book")
  tab.press("tab")
  expect has_focus(tab, 500)
  for _ in 0..40 { tab.press("tab") }
  expect has_focus(tab, 460)
  for (key, number) in [
    ("down", 459),
    ("pagedown", 449),
    ("home", 500),
    ("up", 500),
    ("end", 1),
    ("pageup", 11),
    ("shift+tab", 12),
    ("end", 1),
  ] {
    tab.press(key)
    expect has_focus(tab, number)
  }

  tab.press("enter")
  expect place(tab) == "Edition No. 1, Finished"
}

test "500 back numbers fit a phone, and only those in sight are drawn" {
  set_time_limit(120s)
  tab = open_long_shelf()
  tab.resize(320, 640)
  tab.scroll_by(css(".shelf"), 0.0, 2000.0)
  tab.scroll_by(css(".back-numbers"), 0.0, 50_000.0)
  wait(1s)
  expect tab.count(css(".back-number")) < 100
  expect not tab.overflows_horizontally(css(".shelf"))
  expect not tab.overflows_horizontally(css(".back-numbers"))
  oldest = tab.bounding_box(css("#back-number-1"))
  expect oldest.height >= 44.0 and 0.0 <= oldest.y and oldest.y + oldest.height <= 640.0
  tab.click(css("#back-number-1"))
  expect place(tab) == "Edition No. 1, Finished"
}

import test_tabs { BrowserTab, css, open_tab, role, wait }
import ../authoring { open_bound }
import ../playing { arrange, win_with }
import ../rules/manuscript { Manuscript }
import ../rules/press { print_edition }
import ../rules/samples { plan, wide_page }
import ../rules/words { spell }
import ../storing { open_at }

with test_tabs

test "a sentence's one reading is listed" {
  tab = open_tab("/")
  expect tab.texts(role(:tab)) == ["THE det LIGHT adj STONE noun FALLS verb"]
  arrange(tab, "THE FALLS LIGHT STONE")
  expect tab.texts(role(:tab)) == ["THE det FALLS noun LIGHT verb STONE noun"]
  expect tab.texts(css(".readings h3")) == ["1 reading"]
}

test "the heading and the worm both count the readings that are listed" {
  tab = open_tab("/")
  win_with(tab, "THE STONE LIGHT FALLS")
  arrange(tab, "THE COLD LIGHT FALLS FAST")
  expect tab.count(role(:tab)) == 2
  expect tab.texts(css(".readings h3")) == ["2 readings Choose one to see its tree."]
  expect tab.has_text(css(".speech"), "I can read that 2 ways,")
}

test "words that aren't a sentence have no readings or tree, and the worm says why" {
  tab = open_tab("/")
  arrange(tab, "THE STONE FALLS LIGHT")
  expect tab.count(role(:tab)) == 0 and tab.count(css(".tree")) == 0
  expect tab.texts(css(".stump .bud .long")) == ["determiner", "adjective", "noun", "verb"]
  expect tab.texts(css(".speech"))
    == ["That's no sentence. It stops while I'm still waiting for the verb's object."]
}

test "a reading of seven long words can be read on a phone" {
  set_time_limit(120s)
  tab = open_at(print_edition(203), 4)
  tab.resize(360, 800)
  arrange(tab, "THE SECRET TURNS HOLLOW EMPTY SILVER STILL")
  expect not tab.overflows_horizontally(css(".cell"))
}

fn expect_to_fit_every_width(tab: BrowserTab) {
  for width in [320, 360, 390, 600, 670, 700, 790, 1000, 1100, 1280] {
    tab.resize(width, 800)
    wait(1s)
    expect not tab.overflows_horizontally(css("html, .tile, .cell"))
  }
}

// These are among the longest rows that the press deals.
test "every word fits its tile and its place in a reading, at any width" {
  set_time_limit(120s)
  book = print_edition(each(3, 51, 203, 7165))
  tab = open_at(book, 4)
  arrange(tab, spell(book.drafts[4].answers[0]))
  expect_to_fit_every_width(tab)
}

test "so does each of the dictionary's longest words, which a private book may put in one row" {
  set_time_limit(120s)
  row = "SECRET HOLLOW SILVER GUARDS DREAMS ROUND LEAVES"
  tab = open_bound(Manuscript { title: "Wide", pages: [plan(row, "DREAMS", "SECRET")] })
  arrange(tab, row)
  expect tab.count(css(".cell")) == 7
  expect_to_fit_every_width(tab)
}

test "so does SHADOWS, in the longest rows of all and in a short one" {
  set_time_limit(120s)
  (page, row) = each(
    (wide_page, "AMBER HOLLOW SECRET SILVER GUARDS SMOOTH SHADOWS"),
    (
      plan("SHADOWS SMOOTH HOLLOW SILVER UNDER GUARDS DREAMS", "SHADOWS", "HOLLOW"),
      "SMOOTH SILVER UNDER SHADOWS GUARDS HOLLOW DREAMS",
    ),
    (plan("AMBER SHADOWS SINGS HER MOON", "MOON", "AMBER"), "HER AMBER MOON SINGS SHADOWS"),
  )
  tab = open_bound(Manuscript { title: "Wide", pages: [page] })
  arrange(tab, row)
  expect tab.texts(css("[role=tab]:first-child .cell b")).join(" ") == row
  expect_to_fit_every_width(tab)
}

test "each word of the widest page is whole within its tile and its reading on a phone" {
  set_time_limit(120s)
  tab = open_bound(Manuscript { title: "Wide", pages: [wide_page] })
  tab.resize(360, 800)
  arrange(tab, "AMBER HOLLOW SECRET SILVER GUARDS SMOOTH SHADOWS")
  wait(1s)
  expect not tab.overflows_horizontally(css("html, .tile, .cell"))
  for (outer, inner) in [(css(".tile"), css(".tile .word")), (css(".cell"), css(".cell b"))] {
    words = tab.bounding_boxes(inner)
    expect words.size >= 7
    for at, box in tab.bounding_boxes(outer) {
      word = words[at]
      expect box.x < word.x and word.x + word.width < box.x + box.width

      // A word that was broken over two lines would be taller than this.
      expect word.height < 16.0
    }
  }
}

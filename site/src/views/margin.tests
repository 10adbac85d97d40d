import test_tabs { css, open_tab, wait }
import ../playing { open_book, win_with }
import ../rules/library { books }
import ../rules/press { print_edition }
import ../storing { open_at }

with test_tabs

test "a later page shows its own note and nudge, and its goal for the words that reached it" {
  set_time_limit(120s)
  is_past_spared = each(true, false)
  tab = open_tab("/")
  open_book(tab, "The Giant's Doubt")
  win_with(tab, "THE OLD GIANT WAVES CALM")
  win_with(tab, "THE COLD GIANT WAVES CALM SHIPS")
  win_with(
    tab,
    if is_past_spared {
      "THE CALM GIANT WAVES PAST SHIPS"
    } else {
      "THE CALM PAST GIANT WAVES SHIPS"
    },
  )

  to_lose: List<Text> = if is_past_spared { ["PAST", "SALT"] } else { ["SALT"] }
  expect tab.texts(css(".to-lose dd")).sorted() == to_lose
  expect tab.texts(css(".tile.unwanted .word")) == to_lose
  expect tab.texts(css(".to-save dd")) == ["GIANT", "BRAVE"]
  expect tab.texts(css(".tile.precious .word")) == ["GIANT", "BRAVE"]
  expect tab.has_text(css(".note"), "Clear the decks.")
  tab.click("Hint")
  expect tab.has_text(css(".hint"), "BRAVE can be what waves do")
}

test "on a phone of 360 by 800, the buttons of a book's first page are on the screen" {
  set_time_limit(120s)
  tab = open_at(each(books + [print_edition(1)]), 0)
  tab.resize(360, 800)
  wait(1s)
  for button in ["Shuffle", "Let the worm dine", "Hint"] {
    box = tab.bounding_box(button)
    expect box.height >= 44.0 and box.y + box.height <= 800.0
  }
}

import test_tabs { css, open_tab }
import ../playing { open_book, win_with }

with test_tabs

test "a later page shows its own note and nudge, and its goal for the words that reached it" {
  set_time_limit(120s)
  is_past_spared = each(true, false)
  tab = open_tab("/")
  open_book(tab, "The Giant's Doubt")
  win_with(tab, "THE OLD GIANT WAVES CALM")
  win_with(tab, "THE COLD GIANT WAVES CALM SHIPS")
  win_with(
    tab,
    if is_past_spared {
      "THE CALM GIANT WAVES PAST SHIPS"
    } else {
      "THE CALM PAST GIANT WAVES SHIPS"
    },
  )

  to_lose: List<Text> = if is_past_spared { ["PAST", "SALT"] } else { ["SALT"] }
  expect tab.texts(css(".to-lose dd")).sorted() == to_lose
  expect tab.texts(css(".tile.unwanted .word")) == to_lose
  expect tab.texts(css(".to-save dd")) == ["GIANT", "BRAVE"]
  expect tab.texts(css(".tile.precious .word")) == ["GIANT", "BRAVE"]
  expect tab.has_text(css(".note"), "Clear the decks.")
  tab.click("Hint")
  expect tab.has_text(css(".hint"), "BRAVE can be what waves do")
}

import test_tabs { BrowserTab, css, open_tab }
import ../playing { dine_on, first_book, sentence, start_over, win_with }
import ../rules/library { books }
import ../storing { open_at }

with test_tabs

// The first page is won only after a spoiled dinner.
fn finish_first_book() -> BrowserTab {
  tab = open_tab("/")
  dine_on(tab, "THE LIGHT STONE FALLS")
  tab.click("Put the words back")
  for text in first_book { win_with(tab, text) }
  tab
}

test "a finished book shows its poem, its tally and its survivors" {
  set_time_limit(120s)
  tab = finish_first_book()
  expect tab.texts(css(".verses li")) == first_book.map(text => text.lower_ascii())
  expect tab.texts(css(".verses del")) == ["stone", "cold", "gold", "fast", "dark"]
  expect tab.name_of(css(".verses li:first-child .star")) == "No star"
  expect tab.is_visible("The worm ate 5 adjectives, and you earned 3 of 4 stars.")
  expect tab.texts(css(".goal dd")) == ["THE", "LIGHT", "FALLS", "NEAR", "STARS"]
  tab.click("Copy the poem")
  expect (tab.copied() else "").starts_with("Keep the Light\n\nthe stone light falls\nthe cold")
  tab.click("Open the next book")
  expect tab.is_visible("The Giant's Doubt") and tab.is_visible("Page 1 of 5")
  tab.click("Books")
  expect tab.texts(css(".cover small"))[0] == "Finished, with 3 of 4 stars"
}

test "a book is only started again if the player confirms it" {
  set_time_limit(120s)
  tab = finish_first_book()
  tab.click("Start this book again")
  tab.click("Cancel")
  expect tab.is_visible("The End")
  start_over(tab)
  tab.reload()
  expect sentence(tab) == "THE LIGHT STONE FALLS"
}

test "the keyboard goes to the top of the new page, whichever way the ending is left" {
  tab = open_at(books[0], 4)
  button = each("Open the next book", "Start this book again")
  tab.press_in(button, "enter")
  if button == "Start this book again" { tab.press_in("Start again", "enter") }
  expect tab.has_text(css(".folio"), "Page 1 of") and tab.is_focused(css(".folio"))
}

import test_tabs { css, open_tab, wait }
import ../playing { arrange, open_book, sentence, win_with }

with test_tabs

test "each book keeps its own place, and the last one opened comes back after a reload" {
  tab = open_tab("/")
  win_with(tab, "THE STONE LIGHT FALLS")
  open_book(tab, "The Garden Path")
  tab.reload()
  expect sentence(tab) == "THE OLD MAN BOATS EMPTY"
  tab.click("Books")
  expect tab.texts(css(".cover small"))[..4] == ["On page 2 of 4", "5 pages", "4 pages", "5 pages"]
}

test "opening another book in the middle of dinner leaves the worm behind, and keeps the win" {
  tab = open_tab("/")
  arrange(tab, "THE STONE LIGHT FALLS")
  tab.click("Let the worm dine")
  open_book(tab, "The Garden Path")
  wait(10s)
  expect tab.is_visible("Page 1 of 4") and tab.count(css(".remains")) == 0
  open_book(tab, "Keep the Light")
  expect tab.is_visible("Page 2 of 4")
}

test "choosing the book that's already open leaves the tiles as they are" {
  tab = open_tab("/")
  arrange(tab, "FALLS THE STONE LIGHT")
  open_book(tab, "Keep the Light")
  expect sentence(tab) == "FALLS THE STONE LIGHT"
}

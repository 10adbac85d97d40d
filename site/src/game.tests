import test_tabs { open_tab }
import ./playing { arrange, dine_on, open_book, sentence, win_with }
import ./rules/words { spell }
import ./storing { places_key }

with test_tabs

test "a reload comes back to the same page" {
  tab = open_tab("/")
  win_with(tab, "THE STONE LIGHT FALLS")
  tab.reload()
  expect tab.is_visible("Page 2 of 4") and sentence(tab) == "THE LIGHT FALLS FAST COLD"
}

test "a win counts even if the dinner is interrupted, and a loss never does" {
  tab = open_tab("/")
  dine_on(tab, "THE LIGHT STONE FALLS")
  tab.reload()
  expect tab.is_visible("Page 1 of 4")
  arrange(tab, "THE STONE LIGHT FALLS")
  tab.click("Let the worm dine")
  tab.reload()
  expect tab.is_visible("Page 2 of 4")
}

test "the press's edition can be finished, and then it prints the next" {
  set_time_limit(120s)
  tab = open_tab("/")
  open_book(tab, "Edition No. 1")
  for draft in print_edition(1).drafts { win_with(tab, spell(draft.answers[0])) }
  tab.click("Open the next book")
  tab.reload()
  expect tab.is_visible("Edition No. 2") and tab.is_visible("Page 1 of 5")
  expect sentence(tab) == spell(print_edition(2).drafts[0].fresh)
}

test "the game goes on when the browser can't save it" {
  tab = open_tab("/")
  tab.set_storage_full(true)
  win_with(tab, "THE STONE LIGHT FALLS")
  expect tab.is_visible("Page 2 of 4")
  open_book(tab, "The Garden Path")
  open_book(tab, "Keep the Light")
  expect tab.is_visible("Page 2 of 4")
}

// The press runs as the page's own code here, where saved.tests runs it natively.
test "an old save finishes the last edition, and then the press goes back to its first" {
  set_time_limit(120s)
  tab = open_tab("/")
  lines = [
    `{"sentence":"THE CALM GIANT TURNS OLD","has_star":true}`,
    `{"sentence":"THE GIANT TURNS PAPER BRAVE GOLD","has_star":false}`,
    `{"sentence":"THE GIANT TURNS PAPER SALT GOLD","has_star":true}`,
    `{"sentence":"THE GIANT TURNS PAPER GOLD DARK GREEN","has_star":true}`,
  ]
  opening = `{"open_book":"edition-1000000","edition":1000000,"bookmarks":{"edition-1000000":[`
  tab.store(:local, places_key, opening + lines.join(",") + `]}}`)
  tab.reload()
  expect sentence(tab) == "THE GIANT TURNS PAPER GREEN LOST STONE"
  win_with(tab, "THE GIANT LOST PAPER STONE GREEN TURNS")
  expect tab.is_visible("The worm ate 7 adjectives, and you earned 4 of 5 stars.")
  tab.click("Open the next book")
  expect tab.is_visible("Edition No. 1") and sentence(tab) == "THE SAILS LIGHT NEAR GREEN"
}

test "the last written book leads to the press's edition, without skipping one" {
  set_time_limit(120s)
  tab = open_tab("/")
  open_book(tab, "A Rose by Any Other Job")
  for draft in books[3].drafts { win_with(tab, spell(draft.answers[0])) }
  tab.click("Open the next book")
  expect tab.is_visible("Edition No. 1") and tab.is_visible("Page 1 of 5")
}

import test_tabs { open_tab }
import ./playing { arrange, dine_on, sentence, win_with }

with test_tabs

test "a reload comes back to the same page" {
  tab = open_tab("/")
  win_with(tab, "THE STONE LIGHT FALLS")
  tab.reload()
  expect tab.is_visible("Page 2 of 4") and sentence(tab) == "THE LIGHT FALLS FAST COLD"
}

test "a win counts even if the dinner is interrupted, and a loss never does" {
  tab = open_tab("/")
  dine_on(tab, "THE LIGHT STONE FALLS")
  tab.reload()
  expect tab.is_visible("Page 1 of 4")
  arrange(tab, "THE STONE LIGHT FALLS")
  tab.click("Let the worm dine")
  tab.reload()
  expect tab.is_visible("Page 2 of 4")
}

test "two tabs share one bookmark" {
  first = open_tab("/")
  second = open_tab("/")
  dine_on(first, "THE STONE LIGHT FALLS")
  win_with(second, "THE COLD LIGHT FALLS FAST")
  expect first.is_visible("Page 3 of 4") and first.is_visible("Let the worm dine")
}

test "a save that can't be read starts the first book" {
  tab = open_tab("/")
  for text in [
    `nonsense`,
    `{"open_book":"gone","bookmarks":{"light":[{"sentence":"ZEBRA","has_star":true}]}}`,
  ] {
    tab.store(:local, "adjective-eater", text)
    tab.reload()
    expect tab.is_visible("Page 1 of 4") and sentence(tab) == "THE LIGHT STONE FALLS"
  }
}

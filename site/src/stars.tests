// When a page earns its star, and what comes back of a page in progress.
import test_tabs { BrowserTab, css, open_tab, wait }
import ./playing { arrange, dine_on, first_book, open_book, sentence, stars, start_over, win_with }

with test_tabs

type Slip = hint | spoiled_dinner

fn slip_on_first_page(slip: Slip) -> BrowserTab {
  tab = open_tab("/")
  match slip {
    :hint => tab.click("Hint")
    :spoiled_dinner => {
      dine_on(tab, "THE LIGHT STONE FALLS")
      tab.click("Put the words back")
    }
  }

  tab
}

fn star_for_first_page(tab: BrowserTab) -> Text {
  win_with(tab, "THE STONE LIGHT FALLS")
  tab.name_of(css(".so-far .star"))
}

test "a reload doesn't forgive a hint or a spoiled dinner" {
  set_time_limit(120s)
  tab = slip_on_first_page(each(Slip.hint, :spoiled_dinner))
  tab.reload()
  expect star_for_first_page(tab) == "No star"
}

test "opening another book and coming back doesn't forgive them, or undo a shuffle" {
  set_time_limit(120s)
  tab = slip_on_first_page(each(Slip.hint, :spoiled_dinner))
  tab.click("Shuffle")
  shuffled = sentence(tab)
  open_book(tab, "The Garden Path")
  open_book(tab, "Keep the Light")
  expect sentence(tab) == shuffled
  expect star_for_first_page(tab) == "No star"
}

test "the rules, the shelf and another tab's play in another book forgive nothing" {
  set_time_limit(120s)
  tab = slip_on_first_page(each(Slip.hint, :spoiled_dinner))
  tab.click("Rules")
  tab.click("Close")
  open_book(tab, "Keep the Light")
  other = open_tab("/")
  open_book(other, "The Garden Path")
  win_with(other, "THE OLD MAN EMPTY BOATS")
  expect star_for_first_page(tab) == "No star"

  // Neither tab's save has undone the other's.
  tab.reload()
  tab.click("Books")
  expect tab.texts(css(".cover small"))[..3] == ["On page 2 of 4", "5 pages", "On page 2 of 4"]
}

test "a slip costs only its own page's star, and a reload doesn't give that back once it's won" {
  set_time_limit(120s)
  tab = slip_on_first_page(each(Slip.hint, :spoiled_dinner))
  win_with(tab, "THE STONE LIGHT FALLS")
  win_with(tab, "THE COLD LIGHT FALLS FAST")
  tab.reload()
  expect tab.name_of(css(".so-far li:first-child .star")) == "No star"
  expect tab.name_of(css(".so-far li:last-child .star")) == "Star"
}

test "a page that was solved by hints comes back solved, and without its star" {
  set_time_limit(120s)
  tab = open_tab("/")
  tab.click("Hint")
  tab.click("Hint")
  tab.reload()
  expect sentence(tab) == "THE STONE LIGHT FALLS"
  expect tab.texts(css(".hint")) == ["This arrangement works."]
  win_with(tab, "THE STONE LIGHT FALLS")
  win_with(tab, "THE COLD LIGHT FALLS FAST")
  expect stars(tab) == [false, true]
}

test "the player's own order comes back after another book and a reload, and costs nothing" {
  set_time_limit(120s)
  tab = open_tab("/")
  arrange(tab, "FALLS THE STONE LIGHT")
  open_book(tab, "The Garden Path")
  open_book(tab, "Keep the Light")
  tab.reload()
  expect sentence(tab) == "FALLS THE STONE LIGHT"
  expect star_for_first_page(tab) == "Star"
}

test "a reload during a spoiled dinner comes back to the served order, uneaten" {
  set_time_limit(120s)
  tab = open_tab("/")
  win_with(tab, "THE STONE LIGHT FALLS")
  arrange(tab, "THE FAST COLD LIGHT FALLS")
  tab.click("Let the worm dine")
  wait(1s)
  expect tab.texts(css(".remains del")) == ["FAST"] and tab.is_visible("Skip to the end")
  tab.reload()
  expect sentence(tab) == "THE FAST COLD LIGHT FALLS" and tab.count(css(".remains")) == 0
  win_with(tab, "THE COLD LIGHT FALLS FAST")
  expect stars(tab) == [true, false]
}

test "hints carry on after a reload, and starting the book again gives the star back" {
  set_time_limit(120s)
  tab = open_tab("/")
  tab.click("Hint")
  tab.reload()
  expect tab.has_text(css(".hint"), "An adjective goes just before the noun")
  expect sentence(tab) == "THE LIGHT STONE FALLS"
  tab.click("Hint")
  expect sentence(tab) == "THE STONE LIGHT FALLS"
  for text in first_book { win_with(tab, text) }
  start_over(tab)
  expect sentence(tab) == "THE LIGHT STONE FALLS" and tab.texts(css(".hint")).join("") == ""
  expect star_for_first_page(tab) == "Star"
}

test "a hint in one tab costs the star in another, but only on that page" {
  set_time_limit(120s)
  first = open_tab("/")
  second = open_tab("/")
  first.click("Hint")
  win_with(second, "THE STONE LIGHT FALLS")
  win_with(second, "THE COLD LIGHT FALLS FAST")
  expect stars(second) == [false, true]
}

test "a phone says what would cost the star, before Hint is chosen" {
  tab = open_tab("/")
  tab.resize(360, 800)
  expect tab.screen().contains("spoiled dinner")
}

// What's said of the star, which has to be in the window whenever Hint is.
fn stake(tab: BrowserTab) -> Text {
  expect tab.is_visible(css(".stake")) and not tab.overflows_horizontally(css("html"))
  (line, hint) = (tab.bounding_box(css(".stake")), tab.bounding_box("Hint"))
  expect hint.y - 80.0 < line.y and line.y + line.height <= hint.y
  tab.texts(css(".stake")).join("")
}

test "at every width, the page says whether its star is still to be had" {
  set_time_limit(120s)
  tab = open_tab("/")
  tab.resize(each(320, 390, 768, 1280), 800)
  to_be_had = "This page's star is still to be had. A hint or a spoiled dinner would cost it."
  tab.click("Shuffle")
  expect stake(tab) == to_be_had
  tab.click("Hint")
  tab.reload()
  expect stake(tab) == "This page's star is gone. A hint cost it."
  dine_on(tab, "THE STONE LIGHT FALLS")
  expect stake(tab) == "This page's star is gone. A hint cost it."
  tab.click("Turn the page")
  expect stake(tab) == to_be_had
  arrange(tab, "THE FAST COLD LIGHT FALLS")
  tab.click("Let the worm dine")
  expect stake(tab) == "This page's star is gone. A spoiled dinner cost it."
}

test "a tab sees that its star is gone as soon as another tab loses it" {
  (first, second) = (open_tab("/"), open_tab("/"))
  first.click(each("Hint", "Let the worm dine"))
  expect second.has_text(css(".stake"), "This page's star is gone.")
}

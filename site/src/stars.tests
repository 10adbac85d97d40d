// When a page earns its star, and what forgives a hint or a spoiled dinner.
import test_tabs { BrowserTab, css, open_tab }
import ./playing { dine_on, open_book, sentence, win_with }

with test_tabs

type Slip = hint | spoiled_dinner

fn slip_on_first_page(slip: Slip) -> BrowserTab {
  tab = open_tab("/")
  match slip {
    :hint => tab.click("Hint")
    :spoiled_dinner => {
      dine_on(tab, "THE LIGHT STONE FALLS")
      tab.click("Put the words back")
    }
  }

  tab
}

fn star_for_first_page(tab: BrowserTab) -> Text {
  win_with(tab, "THE STONE LIGHT FALLS")
  tab.name_of(css(".so-far .star"))
}

test "a reload forgives a hint or a spoiled dinner" {
  set_time_limit(120s)
  tab = slip_on_first_page(each(Slip.hint, :spoiled_dinner))
  tab.reload()
  expect star_for_first_page(tab) == "Star"
}

test "opening another book and coming back forgives them too, and resets the tiles" {
  set_time_limit(120s)
  tab = slip_on_first_page(each(Slip.hint, :spoiled_dinner))
  tab.click("Shuffle")
  open_book(tab, "The Garden Path")
  open_book(tab, "Keep the Light")
  expect sentence(tab) == "THE LIGHT STONE FALLS"
  expect star_for_first_page(tab) == "Star"
}

test "the rules, the shelf and another tab's play in another book forgive nothing" {
  set_time_limit(120s)
  tab = slip_on_first_page(each(Slip.hint, :spoiled_dinner))
  tab.click("Rules")
  tab.click("Close")
  open_book(tab, "Keep the Light")
  other = open_tab("/")
  open_book(other, "The Garden Path")
  win_with(other, "THE OLD MAN EMPTY BOATS")
  expect star_for_first_page(tab) == "No star"

  // Neither tab's save has undone the other's.
  tab.reload()
  tab.click("Books")
  expect tab.texts(css(".cover small"))[..3] == ["On page 2 of 4", "5 pages", "On page 2 of 4"]
}

test "a slip costs only its own page's star, and a reload doesn't give that back once it's won" {
  set_time_limit(120s)
  tab = slip_on_first_page(each(Slip.hint, :spoiled_dinner))
  win_with(tab, "THE STONE LIGHT FALLS")
  win_with(tab, "THE COLD LIGHT FALLS FAST")
  tab.reload()
  expect tab.name_of(css(".so-far li:first-child .star")) == "No star"
  expect tab.name_of(css(".so-far li:last-child .star")) == "Star"
}

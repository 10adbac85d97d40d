// When Bind works, and what it binds. A worker's job takes 10 ms of a test's clock, which only
// moves in a wait, so the worm is at work until then.
import test_tabs { BrowserTab, css, open_tab, wait }
import ./authoring {
  await_verdicts, bind, open_bound, open_manuscript, open_written, private_books,
}
import ./playing { notices, place, win_with }
import ./rules/link { fragment_for }
import ./rules/manuscript { Manuscript }
import ./rules/samples { bells, dark_pages, faulty_bells, leaves, long_pages, moonrise }
import ./storing { as_manuscript, miss, stored_books, stored_manuscript }

with test_tabs

const changed_notice = "The book wasn't bound, since the manuscript changed. Choose Bind again."
const closed_notice = "The book wasn't bound, since the manuscript was closed first."

test "binding opens the book and shelves it, and leaves the manuscript as it is" {
  set_time_limit(120s)
  written = Manuscript { ..bells, title: " Bells " }
  tab = open_bound(written)
  expect place(tab) == "Bells, Page 1 of 3" and tab.is_focused(css(".folio"))
  expect private_books(tab) == ["Bells 3 pages"] and stored_manuscript(tab) == written
}

test "Bind works just when the limits are kept and no hand is faulty" {
  set_time_limit(120s)
  tab = open_written(Manuscript { title: "   ", pages: dark_pages })
  for (field, text, readiness) in [
    ("Note on page 2", "", "The book needs a title."),
    ("Title", "a".repeat(41)[..], "The title is too long."),
    ("Title", "a".repeat(40)[..], "Every hand can be won."),
    ("Note on page 2", "b".repeat(201)[..], "The note on page 2 is too long."),
    ("Note on page 2", "b".repeat(200)[..], "Every hand can be won."),
  ] {
    tab.type(field, "")
    tab.paste(field, text)
    await_verdicts(tab)
    expect tab.texts(css(".readiness")) == [readiness]
    expect tab.is_enabled("Bind") == (readiness == "Every hand can be won.")
  }

  tab.click("Lose DARK on page 2")
  await_verdicts(tab)
  expect tab.is_visible("Page 2 has a faulty hand.") and tab.is_disabled("Bind")
  tab.click("Lose DARK on page 2")
  bind(tab)
  tab.resize(320, 640)
  wait(1s)
  expect tab.texts(css(".note")) == [] and not tab.overflows_horizontally(css("html"))
  win_with(tab, "THE DARK STONE LIGHT FALLS")
  wait(1s)
  expect tab.texts(css(".note")) == ["b".repeat(200)]
    and not tab.overflows_horizontally(css("html"))
  tab.click("Books")
  expect not tab.overflows_horizontally(css(".shelf"))
}

test "the longest book binds, even if Bind is chosen before it has been judged" {
  set_time_limit(120s)
  tab = open_bound(Manuscript { title: "Long", pages: long_pages })
  expect place(tab) == "Long, Page 1 of 8"
}

fn bind_early(tab: BrowserTab) {
  expect tab.is_visible("The worm is still at work…")
  tab.press_in("Bind", "enter")
}

test "typing while Bind waits cancels it, and Bind then takes the whole note" {
  set_time_limit(5m)
  tab = open_written(leaves)
  bind_early(tab)
  tab.type("Note on page 4", "The last page")
  expect notices(tab) == [changed_notice]
  await_verdicts(tab)
  wait(1s)
  expect tab.value("Note on page 4") == "The last page" and stored_books(tab) == []
  bind(tab)
  expect place(tab) == "Leaves, Page 1 of 4" and private_books(tab) == ["Leaves 4 pages"]
  expect stored_books(tab)[0].pages[3].note == "The last page"
}

test "Escape while Bind waits cancels it, and says so" {
  set_time_limit(120s)
  tab = open_written(leaves)
  bind_early(tab)
  tab.press("escape")
  expect notices(tab) == [closed_notice] and private_books(tab) == []
  wait(1s)
  expect tab.count(css(".study")) == 0 and private_books(tab) == []
}

test "the notice covers neither Bind nor Close, and goes when Bind is chosen again" {
  set_time_limit(120s)
  (width, height) = each((1280, 900), (360, 800))
  tab = open_written(moonrise)
  tab.resize(width, height)
  bind_early(tab)
  tab.type("Note on page 2", "Hush.")
  wait(500ms)
  for button in ["Close", "Bind"] {
    tab.focus(button)
    expect not tab.bounding_box(css(".toast")).overlaps(tab.bounding_box(button))
  }

  tab.click("Bind")
  expect stored_books(tab).size == 1 and notices(tab) == []
}

type Meanwhile =
  | nothing
  | bind_again
  | search_for_a_word
  | retitle
  | change_and_change_back
  | add_a_word
  | add_a_page
  | remove_a_page
  | type_in_another_tab
  | miss_another_tab
  | close
  | reload
  | follow_a_link

fn carry_out(tab: BrowserTab, step: Meanwhile) {
  match step {
    :nothing => {}
    :bind_again => tab.press_in("Bind", "enter")
    :search_for_a_word => tab.type("New words on page 1", "gl")
    :retitle => tab.type("Title", "Chimes")
    :change_and_change_back => for _ in 0..2 { tab.press_in("Save THE on page 1", "space") }
    :add_a_word => {
      tab.type("New words on page 3", "old")
      tab.press("enter")
    }
    :add_a_page => tab.press_in("Add a page", "enter")
    :remove_a_page => tab.press_in("Remove page 3", "enter")
    :type_in_another_tab => {
      other = open_tab("/")
      open_manuscript(other)
      other.type("Note on page 1", "Ding.")
    }
    :miss_another_tab => miss(tab, as_manuscript(moonrise))
    :close => tab.click("Close")
    :reload => tab.reload()
    :follow_a_link => tab.visit("/#{fragment_for(moonrise)}")
  }
}

test "whatever happens while Bind waits, it binds what was chosen or says that it bound nothing" {
  set_time_limit(120s)
  step = each(Meanwhile.all)
  tab = open_written(bells)
  wait(15ms)
  bind_early(tab)
  carry_out(tab, step)
  wait(200ms)
  (shelved, said, is_open): (List<Manuscript>, List<Text>, Bool) = match step {
    :nothing | :bind_again | :search_for_a_word => ([bells.fair_copy()], [], false)
    :close | :reload => ([], [closed_notice], false)
    :follow_a_link => ([moonrise], [closed_notice], false)
    else => ([], [changed_notice], true)
  }

  expect stored_books(tab) == shelved and notices(tab) == said
  expect (tab.count(css(".study")) == 1) == is_open

  // Nothing is left waiting.
  tab.reload()
  open_manuscript(tab)
  wait(200ms)
  expect stored_books(tab) == shelved and notices(tab) == []
}

test "a waiting Bind shelves nothing if a hand turns out to be faulty" {
  set_time_limit(120s)
  tab = open_written(faulty_bells)
  bind_early(tab)
  wait(200ms)
  expect tab.is_visible("Page 3 has a faulty hand.") and stored_books(tab) == []

  // Mending it doesn't bring that Bind back.
  tab.press_in("Remove page 3", "enter")
  wait(200ms)
  expect tab.is_visible("Every hand can be won.") and stored_books(tab) == []
}

import test_tabs { BrowserTab, css, open_tab }
import ./authoring { await_book, choose, open_bound, private_books }
import ./playing { open_book, place, sentence, stars, win_with }
import ./rules/samples { awkward_title, bells, faulty_bells, first_link, first_link_id, moonrise }
import ./storing { places_key, shelf_key }

with test_tabs

fn copy_link(tab: BrowserTab) -> Text {
  choose(tab, 1, "Copy the link")
  expect tab.is_visible("The link is copied.")
  tab.click("Close")
  tab.copied() else ""
}

// Pastes the link into the address of the open page, or loads it afresh, which a new query forces.
fn follow(tab: BrowserTab, fragment: Str, is_pasted: Bool) {
  query = if is_pasted or tab.address().contains("?") { "" } else { "?from=chat" }
  tab.visit("/{query}#{fragment}")
  await_book(tab)
}

test "a link opens its book in another browser, at that browser's place, and only once" {
  set_time_limit(120s)
  author = open_bound(Manuscript { ..bells, title: awkward_title })
  unplayed = copy_link(author)
  win_with(author, "THE GLASS SILVER RINGS")
  expect copy_link(author) == unplayed and unplayed.starts_with("http")
  fragment = unplayed.cut_text("/#").1 else panic("no fragment")
  reader = open_tab("/#{fragment}", browser: "reader")
  await_book(reader)
  expect place(reader) == "{awkward_title}, Page 1 of 3"
  reader.click("Hint")
  follow(reader, fragment, each(true, false))
  expect reader.has_text(css(".stake"), "This page's star is gone.")
  expect private_books(reader) == ["{awkward_title} 3 pages"]
  open_book(reader, "The Garden Path")
  reader.reload()
  expect place(reader) == "The Garden Path, Page 1 of 4"
}

test "words that the press doesn't deal can be sent in a book, and are explained and hinted at" {
  set_time_limit(120s)
  fragment = copy_link(open_bound(moonrise)).cut_text("/#").1 else panic("no fragment")
  reader = open_tab("/#{fragment}", browser: "reader")
  await_book(reader)
  expect place(reader) == "Moonrise, Page 1 of 2"
  reader.click("Rules")
  expect reader.texts(css(".glossary dt, .glossary dd")) == [
    "AMBER",
    "adjective",
    "noun (singular)",
    "MOON",
    "noun (singular, needs a determiner)",
    "SINGS",
    "verb (singular subject, may have an object)",
    "THE",
    "determiner",
  ]
  reader.click("Close")
  reader.click("Hint")
  expect reader.texts(css(".hint")) == ["Try SINGS as the verb. (Another hint will move a word.)"]
  reader.click("Hint")
  expect sentence(reader) == "THE AMBER MOON SINGS"
  expect reader.texts(css(".hint")) == ["This arrangement works."]
}

// The page's own code works out the id here, where link.tests runs it natively.
test "the first link opens at the place that the first version saved" {
  set_time_limit(120s)
  tab = open_tab("/")
  line = `{"sentence":"THE GLASS SILVER RINGS","has_star":true}`
  tab.store(:local, places_key, `{"bookmarks":{"` + first_link_id + `":[` + line + `]}}`)
  tab.click("Books")
  follow(tab, first_link, true)
  expect place(tab) == "{awkward_title}, Page 2 of 3" and tab.count(css(".shelf")) == 0
  expect copy_link(tab).ends_with("/#{first_link}")
}

const whole = fragment_for(bells.fair_copy())

const bad_links: List<Text> = [
  whole[..whole.size - 1],
  whole[..whole.size / 2],
  fragment_for(faulty_bells),
  fragment_for(Manuscript { ..bells, title: " " }),
]

fn all_saved(tab: BrowserTab) -> List<Text?> {
  [tab.stored(:local, places_key), tab.stored(:local, shelf_key)]
}

test "a link that's cut short, or whose book fails its check, gets a notice and changes nothing" {
  set_time_limit(120s)
  tab = open_tab("/")
  win_with(tab, "THE STONE LIGHT FALLS")
  before = all_saved(tab)
  is_pasted = each(true, false)
  for fragment in bad_links {
    tab.reload()
    expect tab.count(css(".toast")) == 0
    follow(tab, fragment, is_pasted)
    expect tab.count(css(".toast[data-kind=error]")) == 1 and all_saved(tab) == before
    expect place(tab) == "Keep the Light, Page 2 of 4" and stars(tab) == [true]
  }

  expect private_books(tab) == []
}

test "after a bad link, the private book that was open is still open" {
  set_time_limit(120s)
  tab = open_bound(Manuscript { ..bells, title: "Mine" })
  for fragment in bad_links[1..3] {
    follow(tab, fragment, false)
    expect place(tab) == "Mine, Page 1 of 3"
  }

  follow(tab, whole, false)
  expect place(tab) == "Bells, Page 1 of 3"
  expect private_books(tab) == ["Bells 3 pages", "Mine 3 pages"]
}

import test_tabs { BrowserTab, css, open_tab }
import ../authoring {
  await_book, bind, findings, open_bound, open_private_book, private_books, write,
}
import ../playing { arrange, open_book, place, sentence, speech, stars, start_over, win_with }
import ../rules/manuscript { Manuscript }
import ../rules/samples { bells, moonrise, plan }

with test_tabs

fn follow_hints(tab: BrowserTab) -> Text {
  for _ in 0..8 { tab.click("Hint") }
  expect tab.texts(css(".hint")) == ["This arrangement works."]
  sentence(tab)
}

test "a page's goal and its hints follow the hand that the player brings" {
  set_time_limit(120s)
  tab = open_bound(bells)
  win_with(tab, "THE GLASS SILVER RINGS")
  win_with(tab, "THE CLEAR WARM SILVER RINGS")
  expect tab.count(css(".tile")) == 4 and tab.texts(css(".to-save dd")) == ["SILVER"]
  tab.click("Hint")
  expect tab.has_text(css(".hint"), "Try RINGS as the verb.")
  expect follow_hints(tab) == "THE COLD SILVER RINGS"
  win_with(tab, "THE COLD SILVER RINGS")
  expect stars(tab) == [true, true, false]
  expect private_books(tab) == ["Bells Finished, with 2 of 3 stars"]
  start_over(tab)
  win_with(tab, "THE GLASS SILVER RINGS")
  win_with(tab, "THE RINGS CLEAR WARM SILVER")
  expect tab.count(css(".tile")) == 5 and tab.texts(css(".to-save dd")) == ["CLEAR", "SILVER"]
  expect follow_hints(tab) is "THE RINGS CLEAR COLD SILVER" | "RINGS CLEAR THE COLD SILVER"
    | "COLD RINGS CLEAR THE SILVER"
}

test "a private book keeps its place and its page in progress, through reloads and other books" {
  set_time_limit(120s)
  tab = open_bound(bells)
  win_with(tab, "THE GLASS SILVER RINGS")
  arrange(tab, "WARM CLEAR RINGS SILVER THE")
  tab.click("Hint")
  if each(true, false) {
    tab.reload()
  } else {
    open_book(tab, "The Garden Path")
    open_private_book(tab, "Bells")
  }

  await_book(tab)
  expect place(tab) == "Bells, Page 2 of 3" and sentence(tab) == "WARM CLEAR RINGS SILVER THE"
  expect tab.has_text(css(".stake"), "A hint cost it.") and stars(tab) == [true]
}

test "a book of one page leads on to the newest edition, and prints no other" {
  set_time_limit(120s)
  tab = open_bound(Manuscript { title: "Bell", pages: bells.pages[..1] })
  expect private_books(tab) == ["Bell 1 page"]
  win_with(tab, "THE GLASS SILVER RINGS")
  expect tab.is_visible("The worm ate 1 adjective, and you earned 1 of 1 star.")
  tab.click("Open the next book")
  expect place(tab) == "Edition No. 1, Page 1 of 5"
}

test "Moonrise is written, bound and finished, with a reload on the way" {
  set_time_limit(120s)
  tab = open_tab("/")
  write(tab, moonrise)
  expect findings(tab)
    == ["1 answer: THE AMBER MOON SINGS", "4 answers, such as THE MOON SINGS UNDER COLD STARS"]
  bind(tab)
  win_with(tab, "THE AMBER MOON SINGS")
  arrange(tab, "THE MOON SINGS COLD STARS UNDER")
  expect speech(tab) == "That's no sentence. It stops while I'm still waiting for a noun."
  tab.reload()
  await_book(tab)
  expect place(tab) == "Moonrise, Page 2 of 2"
  expect sentence(tab) == "THE MOON SINGS COLD STARS UNDER"
  expect tab.texts(css(".tile .jobs span"))
    == ["det", "noun", "verb", "adj", "noun", "noun", "prep"]
  win_with(tab, "THE MOON SINGS UNDER COLD STARS")
  expect tab.texts(css(".tally")) == ["The worm ate 2 adjectives, and you earned 2 of 2 stars."]
}

test "in a private book, the worm takes MAN for a verb where it takes MOON for a noun" {
  set_time_limit(120s)
  (word, complaint) = each(
    ("MAN", "As a verb, MAN doesn't agree with GOLD."),
    ("MOON", "As a noun, MOON needs a determiner such as THE."),
  )
  tab = open_bound(Manuscript {
    title: "Gold",
    pages: [plan("THE GOLD {word} SAILS", word, "GOLD")],
  })

  arrange(tab, "GOLD {word} SAILS THE")
  expect speech(tab) == "That's no sentence. {complaint}"
}

test "a page that's written in a winning order doesn't begin solved, and its hint counts readings" {
  set_time_limit(120s)
  page = plan("THE COLD LIGHT FALLS FAST", "LIGHT FAST", "COLD")
  tab = open_bound(Manuscript { title: "Cold", pages: [page] })
  expect sentence(tab) == "FAST THE COLD LIGHT FALLS"
  tab.click("Hint")
  nudge = "Look for a sentence with 2 readings. In one of them, FAST is the verb."
  expect tab.texts(css(".hint")) == ["{nudge} (Another hint will move a word.)"]
}

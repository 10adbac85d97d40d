import test_tabs { css, open_tab, role, wait }
import ../authoring { bind, findings, open_written }
import ../playing { arrange, dine_on, first_book, sentence, speech, win_with }
import ../rules/manuscript { Manuscript }
import ../rules/samples { plain_page }

with test_tabs

test "the worm goes word by word, and the survivors are carried to the next page" {
  tab = open_tab("/")
  arrange(tab, "THE STONE LIGHT FALLS")
  tab.click("Let the worm dine")
  expect speech(tab) == "STONE is an adjective. Delicious!" and tab.count(css(".remains")) == 0
  wait(2s)
  expect speech(tab) == "LIGHT is a noun here. Not for me."
  expect tab.texts(css(".remains del")) == ["STONE"]
  wait(2s)
  expect speech(tab) == "Just as you ordered! That leaves THE LIGHT FALLS."
  tab.click("Turn the page")
  expect sentence(tab) == "THE LIGHT FALLS FAST COLD" and tab.is_visible("Page 2 of 4")
  expect tab.count(css(".segment")) == 7
}

test "the tiles that are seen to be left are the ones that reach the next page" {
  set_time_limit(120s)
  tab = open_tab("/")
  for text in first_book[..3] {
    dine_on(tab, text)
    left = tab.texts(css(".tile:not(.eaten) .word"))
    tab.click("Turn the page")

    // Each of this book's later pages brings two new words.
    tiles = tab.texts(css(".tile .word"))
    expect tiles[..tiles.size - 2] == left
  }
}

test "a spoiled dinner can't turn the page, and the words can be put back" {
  tab = open_tab("/")
  dine_on(tab, "THE LIGHT STONE FALLS")
  expect speech(tab) == "Oh dear. I ate LIGHT, and I couldn't eat STONE."
  expect tab.texts(css(".remains.missed del")) == ["LIGHT"] and not tab.is_visible("Turn the page")
  tab.click("Put the words back")
  expect sentence(tab) == "THE LIGHT STONE FALLS" and tab.count(css(".remains")) == 0

  // The dinner that was skipped doesn't carry on behind the scenes.
  wait(10s)
  expect tab.is_visible("Let the worm dine") and tab.is_visible("Page 1 of 4")
}

test "the worm won't dine on nonsense, or while a tile is in the air" {
  tab = open_tab("/")
  tab.press_in("Move STONE", "space")
  tab.press("left")
  expect tab.is_disabled("Let the worm dine")
  tab.press("space")
  expect tab.is_enabled("Let the worm dine")
  arrange(tab, "FALLS THE STONE LIGHT")
  expect tab.is_disabled("Let the worm dine")
}

test "the tiles can't be moved during dinner" {
  tab = open_tab("/")
  expect tab.attribute(css(".tiles"), "inert") is none
  tab.click("Let the worm dine")
  expect tab.attribute(css(".tiles"), "inert") is not none
}

test "a tile that's pressed as the worm is called can't leave the page stuck" {
  tab = open_tab("/")
  tab.focus("Let the worm dine")
  tab.finger_down("Move FALLS", 60.0, 40.0)
  tab.press("enter")
  wait(600ms)
  tab.finger_move(css(".desk"), 20.0, 250.0)
  tab.finger_up()
  wait(10s)
  expect tab.is_enabled(css(".actions .primary")) or tab.is_enabled("Shuffle")
}

test "the tiles stay as they were served, whichever is pressed as the worm is called" {
  set_time_limit(120s)
  (tile, is_finger) = (each("Move THE", "Move LIGHT", "Move STONE"), each(true, false))
  tab = open_tab("/")
  tab.point_at(tile, 60.0, 40.0)
  if is_finger { tab.finger_down(tile, 60.0, 40.0) } else { tab.pointer_down() }
  tab.press_in("Let the worm dine", "enter")
  was_served = not tab.is_visible("Let the worm dine")
  wait(600ms)
  if is_finger {
    tab.finger_move(css(".desk"), 740.0, 250.0)
    tab.finger_up()
  } else {
    tab.point_at(css(".desk"), 740.0, 250.0)
    tab.pointer_up()
  }

  // Either the dinner or the drag goes ahead, and never both.
  expect was_served == (sentence(tab) == "THE LIGHT STONE FALLS")
}

test "each reading can be inspected, and a word that's an adjective in only one is spared" {
  tab = open_tab("/")
  win_with(tab, "THE STONE LIGHT FALLS")
  arrange(tab, "THE COLD LIGHT FALLS FAST")
  expect tab.texts(role(:tab)) == [
    "THE det COLD adj LIGHT adj FALLS noun FAST verb",
    "THE det COLD adj LIGHT noun FALLS verb FAST adv",
  ]
  expect tab.name_of(css(".tree"))
    == "[sentence: [subject: THE COLD LIGHT FALLS] [predicate: FAST]]"
  tab.click(css("[role=tab]:nth-child(2)"))
  expect tab.name_of(css(".tree"))
    == "[sentence: [subject: THE COLD LIGHT] [predicate: FALLS FAST]]"
  expect tab.texts(css(".bud .long")) == ["determiner", "adjective", "noun", "verb", "adverb"]
  dine_on(tab, "THE COLD LIGHT FALLS FAST")
  expect tab.texts(css(".remains del")) == ["COLD"]
}

test "hints nudge, then move words until the page is solved, and cost the star" {
  tab = open_tab("/")
  arrange(tab, "FALLS LIGHT THE STONE")
  tab.click("Hint")
  expect tab.has_text(css(".hint"), "An adjective goes just before the noun")
  expect sentence(tab) == "FALLS LIGHT THE STONE"
  tab.click("Hint")
  expect tab.has_text(css(".hint"), "One answer begins THE.")
  for _ in 0..4 { tab.click("Hint") }
  expect tab.texts(css(".hint")) == ["This arrangement works."]
  win_with(tab, "THE STONE LIGHT FALLS")
  expect tab.name_of(css(".so-far .star")) == "No star" and tab.texts(css(".hint")).join("") == ""
}

test "a shuffle keeps every tile and the star, and neither it nor a hint can spoil a dinner" {
  tab = open_tab("/")
  tab.click("Shuffle")
  expect sentence(tab) != "THE LIGHT STONE FALLS"
  expect tab.texts(css(".tile .word")).sorted() == ["FALLS", "LIGHT", "STONE", "THE"]
  dine_on(tab, "THE STONE LIGHT FALLS")
  expect tab.is_disabled("Shuffle") and tab.is_disabled("Hint")
  tab.click("Turn the page")
  expect tab.name_of(css(".so-far .star")) == "Star"
}

test "a double click on one step doesn't begin another dinner" {
  tab = open_tab("/")
  dine_on(tab, "THE LIGHT STONE FALLS")
  tab.double_click("Put the words back")
  expect tab.is_visible("Let the worm dine")
  dine_on(tab, "THE STONE LIGHT FALLS")
  tab.double_click("Turn the page")
  expect tab.is_visible("Page 2 of 4") and tab.is_visible("Let the worm dine")
}

test "a double click on Skip still shows what the worm ate" {
  tab = open_tab("/")
  tab.click("Let the worm dine")
  tab.double_click("Skip to the end")
  expect speech(tab) == "Oh dear. I ate LIGHT, and I couldn't eat STONE."
}

test "a double click takes one step, wherever the dinner has got to" {
  set_time_limit(120s)
  (text, last_step) = each(
    ("THE STONE LIGHT FALLS", "Turn the page"),
    ("THE LIGHT STONE FALLS", "Put the words back"),
  )
  tab = open_tab("/")
  arrange(tab, text)
  for step in ["Let the worm dine", "Skip to the end", last_step] {
    expect tab.texts(css(".actions .primary")) == [step]
    tab.double_click(step)
  }

  expect tab.texts(css(".actions .primary")) == ["Let the worm dine"]
}

test "a tile that's been tapped says how to put it down" {
  tab = open_tab("/")
  tab.click("Move LIGHT")
  expect tab.texts(css(".hint")) == ["Choose a place for LIGHT, or choose it again to put it down."]
  tab.click("Move LIGHT")
  expect sentence(tab) == "THE LIGHT STONE FALLS" and tab.is_enabled("Let the worm dine")
}

test "a word that the press doesn't deal is eaten only if it's an adjective in every reading" {
  set_time_limit(120s)
  tab = open_written(Manuscript { title: "Plain", pages: [plain_page] })
  expect findings(tab) == ["2 answers, such as SHADOWS SMOOTH THE AMBER PLAIN"]
  bind(tab)
  dine_on(tab, "THE PLAIN SHADOWS SMOOTH AMBER")
  expect tab.texts(role(:tab)) == [
    "THE det PLAIN adj SHADOWS noun SMOOTH verb AMBER noun",
    "THE det PLAIN noun SHADOWS verb SMOOTH adj AMBER noun",
  ]
  expect tab.texts(css(".remains del")) == []
  tab.click("Put the words back")
  dine_on(tab, "THE SMOOTH PLAIN SHADOWS AMBER")
  expect tab.texts(role(:tab)) == ["THE det SMOOTH adj PLAIN noun SHADOWS verb AMBER noun"]
  expect tab.texts(css(".remains del")) == ["SMOOTH"]
}

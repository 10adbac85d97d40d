// Writing and playing with the eight words that only authors have.
import test_tabs { BrowserTab, css, open_tab, role, wait }
import ./authoring {
  await_book, await_verdicts, bind, open_manuscript, open_written, write, write_page,
}
import ./playing { arrange, dine_on, place, sentence, speech, win_with }
import ./rules/manuscript { Manuscript }
import ./rules/samples { moonrise, plain_page, plan, wide_page }

with test_tabs

fn verdicts(tab: BrowserTab) -> List<Text> {
  await_verdicts(tab)
  tab.texts(css(".verdict span"))
}

test "they're offered among the others, with their jobs" {
  set_time_limit(120s)
  tab = open_tab("/")
  open_manuscript(tab)
  tab.press_in("New words on page 1", "down")
  offered = tab.texts(css("[role=option] strong"))
  expect offered.size == 64 and offered[..5] == ["THE", "MY", "HER", "AMBER", "BEARS"]
  entries = tab.texts(role(:option))
  for entry in [
    "HER determiner",
    "AMBER adjective noun (singular)",
    "MOON noun (singular, needs a determiner)",
    "PLAIN adjective noun (singular, needs a determiner)",
    "SHADOWS noun (plural) verb (singular subject, needs an object)",
    "SINGS verb (singular subject, may have an object)",
    "SMOOTH adjective verb (plural subject, needs an object)",
    "UNDER preposition",
  ] {
    expect entries.has(entry)
  }

  tab.type("New words on page 1", "sh")
  expect tab.texts(css("[role=option] strong")) == ["SHADOWS", "SHIPS"]
}

test "Moonrise is written, bound and finished, with a reload on the way" {
  set_time_limit(120s)
  tab = open_tab("/")
  write(tab, moonrise)
  expect verdicts(tab)
    == ["1 answer: THE AMBER MOON SINGS", "4 answers, such as THE MOON SINGS UNDER COLD STARS"]
  bind(tab)
  win_with(tab, "THE AMBER MOON SINGS")
  arrange(tab, "THE MOON SINGS COLD STARS UNDER")
  expect speech(tab) == "That's no sentence. It stops while I'm still waiting for a noun."
  tab.reload()
  await_book(tab)
  expect place(tab) == "Moonrise, Page 2 of 2"
  expect sentence(tab) == "THE MOON SINGS COLD STARS UNDER"
  expect tab.texts(css(".tile .jobs span"))
    == ["det", "noun", "verb", "adj", "noun", "noun", "prep"]
  win_with(tab, "THE MOON SINGS UNDER COLD STARS")
  expect tab.texts(css(".tally")) == ["The worm ate 2 adjectives, and you earned 2 of 2 stars."]
}

test "the worm eats one only if it's an adjective in every reading" {
  set_time_limit(120s)
  tab = open_written(Manuscript { title: "Plain", pages: [plain_page] })
  expect verdicts(tab) == ["2 answers, such as SHADOWS SMOOTH THE AMBER PLAIN"]
  bind(tab)
  dine_on(tab, "THE PLAIN SHADOWS SMOOTH AMBER")
  expect tab.texts(role(:tab)) == [
    "THE det PLAIN adj SHADOWS noun SMOOTH verb AMBER noun",
    "THE det PLAIN noun SHADOWS verb SMOOTH adj AMBER noun",
  ]
  expect tab.texts(css(".remains del")) == []
  tab.click("Put the words back")
  dine_on(tab, "THE SMOOTH PLAIN SHADOWS AMBER")
  expect tab.texts(role(:tab)) == ["THE det SMOOTH adj PLAIN noun SHADOWS verb AMBER noun"]
  expect tab.texts(css(".remains del")) == ["SMOOTH"]
}

test "a page with MOON doesn't bind until it has a determiner, and HER will do" {
  set_time_limit(120s)
  tab = open_written(Manuscript {
    title: "Hers",
    pages: [plan("MOON AMBER SINGS", "MOON", "AMBER")],
  })

  expect verdicts(tab) == ["This hand has no winning arrangement."] and tab.is_disabled("Bind")
  write_page(tab, 1, plan("HER", "", ""))
  expect verdicts(tab) == ["1 answer: HER AMBER MOON SINGS"]
  bind(tab)
  expect place(tab) == "Hers, Page 1 of 1"
}

test "the widest page is judged, and each word is whole within its tile on a phone" {
  set_time_limit(120s)
  tab = open_written(Manuscript { title: "Wide", pages: [wide_page] })
  tab.resize(360, 800)
  expect verdicts(tab)[0].starts_with("192 answers")
  expect not tab.overflows_horizontally(css("html, .study, .hands, .marks"))
  bind(tab)
  arrange(tab, "AMBER HOLLOW SECRET SILVER GUARDS SMOOTH SHADOWS")
  wait(1s)
  expect not tab.overflows_horizontally(css("html, .tile, .cell"))
  for (outer, inner) in [(css(".tile"), css(".tile .word")), (css(".cell"), css(".cell b"))] {
    words = tab.bounding_boxes(inner)
    expect words.size >= 7
    for at, box in tab.bounding_boxes(outer) {
      word = words[at]
      expect box.x < word.x and word.x + word.width < box.x + box.width

      // A word that was broken over two lines would be taller than this.
      expect word.height < 16.0
    }
  }
}

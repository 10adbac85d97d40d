import test_tabs { BrowserTab, css }
import ../authoring { await_verdicts, bind, findings, open_written, write_page }
import ../playing { place }
import ../rules/manuscript { Manuscript }
import ../rules/samples {
  bells, bells_ending_with, dark_pages, long_pages, plan, unwinnable_page, wide_page,
}

with test_tabs

fn on_page(tab: BrowserTab, number: Int, selector: Str) -> List<Text> {
  await_verdicts(tab)
  tab.texts(css(".plan:nth-of-type({number}) .verdict {selector}"))
}

test "each page of Bells shows its hands, with their numbers of answers and one of them" {
  set_time_limit(120s)
  tab = open_written(bells)
  expect on_page(tab, 1, "li") == ["THE SILVER GLASS RINGS 1 answer: THE GLASS SILVER RINGS"]
  expect on_page(tab, 2, "li")
    == ["THE SILVER RINGS CLEAR WARM 6 answers, such as THE RINGS CLEAR WARM SILVER"]
  expect on_page(tab, 3, "li").sorted() == [
    "THE SILVER RINGS CLEAR COLD 3 answers, such as THE RINGS CLEAR COLD SILVER",
    "THE SILVER RINGS COLD 1 answer: THE COLD SILVER RINGS",
  ]
  expect tab.texts(css(".verdict h4")) == ["1 hand", "1 hand", "2 hands"]
  expect tab.count(css(".fault")) == 0
}

test "a faulty hand is shown with its reason, and a way to get there" {
  set_time_limit(120s)
  (page, hand, reason) = each(
    (unwinnable_page, "SLOW", "no winning arrangement"),
    (plan("COLD", "SILVER", "CLEAR"), "COLD", "nothing to lose"),
    (plan("CLEAR COLD", "SILVER", "COLD"), "CLEAR CLEAR COLD", "CLEAR twice"),
    (
      plan("COLD DARK OLD WILD", "SILVER", "COLD"),
      "CLEAR COLD DARK OLD WILD",
      "8 tiles, and the most is 7",
    ),
  )
  tab = open_written(bells_ending_with(page))
  expect on_page(tab, 3, ".fault strong") == ["THE SILVER RINGS {hand}"]
  expect on_page(tab, 3, ".reason") == ["This hand has {reason}."]
  second = if hand.contains("CLEAR") {
    "THE RINGS CLEAR WARM SILVER"
  } else {
    "THE CLEAR WARM SILVER RINGS"
  }

  expect on_page(tab, 3, ".route li") == ["THE GLASS SILVER RINGS", second]
  if hand == "SLOW" {
    expect on_page(tab, 3, ".hands span")[0].starts_with("3 answers")
  }
}

test "each faulty hand has its reason, and only the first shows a way there" {
  set_time_limit(120s)
  tab = open_written(Manuscript { pages: bells.pages[..2] + [plan("COLD", "SILVER", "")] })
  expect on_page(tab, 3, "h4") == ["2 hands"]
  expect on_page(tab, 3, ".reason") == List.filled(2, Text("This hand has nothing to lose."))
  expect on_page(tab, 3, ".fault strong") == ["THE SILVER RINGS CLEAR COLD"]
  expect on_page(tab, 3, ".route li") == ["THE GLASS SILVER RINGS", "THE RINGS CLEAR WARM SILVER"]
  tab.click("Lose COLD on page 3")
  tab.type("Title", "Bells")
  await_verdicts(tab)
  expect tab.texts(css(".readiness")) == ["Every hand can be won."]
}

test "the pages after a faulty one aren't judged until it's mended" {
  set_time_limit(120s)
  tab = open_written(bells)
  await_verdicts(tab)
  tab.click("Save SILVER on page 2")
  expect on_page(tab, 2, ".reason") == ["This hand has nothing to save."]
  expect on_page(tab, 3, "*") == ["This page isn't judged until page 2 is mended."]
  tab.click("Save CLEAR on page 2")
  expect on_page(tab, 3, "strong").sorted()
    == ["THE RINGS CLEAR COLD", "THE SILVER RINGS CLEAR COLD"]
  tab.click("Remove page 1")
  expect on_page(tab, 1, ".fault") == ["CLEAR WARM This hand has no winning arrangement."]
}

test "a word that every answer eats can be new on the next page" {
  set_time_limit(120s)
  tab = open_written(Manuscript { pages: dark_pages })
  expect on_page(tab, 2, "li") == ["THE LIGHT FALLS DARK 1 answer: THE DARK LIGHT FALLS"]
}

test "the longest book is judged, and fits a phone" {
  set_time_limit(120s)
  tab = open_written(Manuscript { pages: long_pages })
  tab.resize(320, 640)
  tab.type("Note on page 1", "Typed meanwhile.")
  expect on_page(tab, 1, "span")[0].starts_with("1,556 answers")
  expect tab.texts(css(".verdict h4")) == ["1 hand"] + List.filled(7, Text("14 hands"))
  expect not tab.overflows_horizontally(css("html, .study, .hands, .marks"))
}

test "a page with MOON doesn't bind until it has a determiner, and HER will do" {
  set_time_limit(120s)
  tab = open_written(Manuscript {
    title: "Hers",
    pages: [plan("MOON AMBER SINGS", "MOON", "AMBER")],
  })

  expect findings(tab) == ["This hand has no winning arrangement."] and tab.is_disabled("Bind")
  write_page(tab, 1, plan("HER", "", ""))
  expect findings(tab) == ["1 answer: HER AMBER MOON SINGS"]
  bind(tab)
  expect place(tab) == "Hers, Page 1 of 1"
}

test "the widest page is judged, and fits a phone" {
  set_time_limit(120s)
  tab = open_written(Manuscript { title: "Wide", pages: [wide_page] })
  tab.resize(360, 800)
  expect findings(tab)[0].starts_with("192 answers")
  expect not tab.overflows_horizontally(css("html, .study, .hands, .marks"))
}

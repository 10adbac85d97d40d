// One click, double click or tap removes one page of the manuscript at most.
import test_tabs { BrowserTab, css, wait }
import ./authoring { await_verdicts, open_manuscript, open_written, stored_manuscript }
import ./rules/manuscript { Manuscript }
import ./rules/samples { bells, numbered }

with test_tabs

const three_pages = Manuscript { ..bells, pages: numbered(bells.pages) }

fn notes(tab: BrowserTab) -> List<Text> {
  List.filled_by(tab.count(css(".plan")), at => tab.value("Note on page {at + 1}"))
}

test "a double click on Remove takes one page, and a later click takes the next" {
  set_time_limit(120s)
  tab = open_written(three_pages)
  tab.resize(1280, 900)
  await_verdicts(tab)
  tab.double_click("Remove page 1")
  expect notes(tab) == ["2", "3"] and stored_manuscript(tab).pages == three_pages.pages[1..]
  if each(true, false) {
    tab.reload()
    open_manuscript(tab)
    expect notes(tab) == ["2", "3"]
  }

  wait(2s)
  tab.click("Remove page 1")
  expect notes(tab) == ["3"]
}

test "a double tap on Remove takes one page" {
  set_time_limit(120s)
  tab = open_written(three_pages)
  tab.resize(360, 800)
  await_verdicts(tab)
  tab.tap("Remove page 2")
  wait(150ms)
  tab.tap("Remove page 2")
  await_verdicts(tab)
  expect notes(tab) == ["1", "3"]
  expect tab.texts(css(".plan:nth-of-type(2) .hands li"))
    == ["THE SILVER RINGS COLD 1 answer: THE COLD SILVER RINGS"]
}

// One click, double click or tap removes one page of the manuscript at most.
import test_tabs { BrowserTab, css, wait }
import ../authoring { await_verdicts, open_manuscript, open_written }
import ../rules/manuscript { Manuscript }
import ../rules/samples { bells, bells_pages, numbered, plan }
import ../storing { shelf_key, stored_manuscript }

with test_tabs

const three_pages = Manuscript { ..bells, pages: numbered(bells.pages) }

fn notes(tab: BrowserTab) -> List<Text> {
  List.filled_by(tab.count(css(".plan")), at => tab.value("Note on page {at + 1}"))
}

test "a double click on Remove takes one page, and a later click takes the next" {
  set_time_limit(120s)
  tab = open_written(three_pages)
  tab.resize(1280, 900)
  await_verdicts(tab)
  tab.double_click("Remove page 1")
  expect notes(tab) == ["2", "3"] and stored_manuscript(tab).pages == three_pages.pages[1..]
  if each(true, false) {
    tab.reload()
    open_manuscript(tab)
    expect notes(tab) == ["2", "3"]
  }

  wait(2s)
  tab.click("Remove page 1")
  expect notes(tab) == ["3"]
}

test "a double tap on Remove takes one page" {
  set_time_limit(120s)
  tab = open_written(three_pages)
  tab.resize(360, 800)
  await_verdicts(tab)
  tab.tap("Remove page 2")
  wait(150ms)
  tab.tap("Remove page 2")
  await_verdicts(tab)
  expect notes(tab) == ["1", "3"]
  expect tab.texts(css(".plan:nth-of-type(2) .hands li"))
    == ["THE SILVER RINGS COLD 1 answer: THE COLD SILVER RINGS"]
}

// The second tap is at the same point of the screen, whatever is there by then.
fn double_tap(tab: BrowserTab, target: Str) {
  tab.hover(target)
  button = tab.bounding_box(target)
  for _ in 0..2 {
    study = tab.bounding_box(css(".study"))
    tab.finger_down(css(".study"), button.x + 20.0 - study.x, button.y + 10.0 - study.y)
    tab.finger_up()
    wait(150ms)
  }
}

const tall_page = plan("THE OLD MAN DRY GOLD IRON PAST NEAR SLOW WILD TAME SALT ROSE FELT", "", "")

// The pages' heights and the window's size decide what moves under the pointer. It may be another
// Remove, a mark, a field, Bind, or the backdrop, which closes the manuscript.
test "a double click or tap on any page's Remove takes that page, and does nothing else" {
  set_time_limit(120s)
  pages = numbered(each(bells_pages, [tall_page, bells.pages[0]]))
  at = each(0..pages.size)
  (width, height, is_touch) =
    each((1280, 900, false), (1920, 1080, false), (360, 800, true), (800, 1100, true))

  tab = open_written(Manuscript { ..bells, pages })
  tab.resize(width, height)
  await_verdicts(tab)
  button = "Remove page {at + 1}"
  if is_touch { double_tap(tab, button) } else { tab.double_click(button) }
  wait(1s)
  expect stored_manuscript(tab).pages == pages[..at] + pages[at + 1..]
  expect tab.count(css(".study")) == 1 and tab.stored(:local, shelf_key) is none
  expect tab.is_focused(css("#plan-{min(at, pages.size - 2)}"))
}

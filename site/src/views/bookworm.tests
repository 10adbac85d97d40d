import test_tabs { BrowserTab, css, open_tab, wait }
import ../playing { arrange, win_with }
import ../rules/library { books }
import ../storing { open_at }

with test_tabs

test "the worm looks doubtful when the words aren't a sentence" {
  tab = open_tab("/")
  expect tab.count(css(".worm.waiting")) == 1
  arrange(tab, "FALLS THE LIGHT STONE")
  expect tab.count(css(".worm.doubtful")) == 1
}

fn position(tab: BrowserTab) -> F64 {
  style = tab.attribute(css(".bookworm"), "style") else ""
  style.cut_text("--x: ").1?.cut(';').0.to_float() else panic("no position in {style}")
}

test "the worm stops under each word, chews or doubts it, and shows the reading that spares it" {
  tab = open_tab("/")
  win_with(tab, "THE STONE LIGHT FALLS")

  // These tiles are 5, 6, 7, 7 and 6 letters wide, which is 31 in all.
  arrange(tab, "THE COLD LIGHT FALLS FAST")
  tab.click("Let the worm dine")
  expect tab.count(css(".worm.crawling .segment")) == 7
  wait(1s)
  expect (position(tab) - 100.0 * 8.0 / 31.0).abs() < 0.01
  expect tab.count(css(".worm.chewing .segment")) == 8
  wait(1700ms)
  expect (position(tab) - 100.0 * 14.5 / 31.0).abs() < 0.01
  expect tab.count(css(".worm.doubtful")) == 1
  expect tab.texts(css(".bud .long"))[2] == "noun"
  wait(3s)
  expect tab.count(css(".worm.pleased")) == 1
}

fn is_whole(tab: BrowserTab, within: Str) -> Bool {
  room = tab.bounding_box(css(within))
  parts = tab.bounding_boxes(css(".worm circle, .worm ellipse"))
  parts.all(part => room.x <= part.x and part.x + part.width <= room.x + room.width)
}

test "a well-fed worm is all in sight on a phone, at rest, at the first word and at the end" {
  set_time_limit(120s)
  tab = open_at(books[3], 4)
  tab.resize(each(320, 360), 800)
  tab.set_reduced_motion(true)
  expect tab.count(css(".segment")) >= 11 and is_whole(tab, ".lane")
  arrange(tab, "DRY LEAVES LEFT THE SECRET ROSE TURNS")
  tab.click("Let the worm dine")
  wait(1s)
  (head, word) = (tab.bounding_box(css(".face")), tab.bounding_boxes(css(".slot"))[0])
  expect head.x < word.x + word.width and is_whole(tab, ".lane")
  tab.click("Skip to the end")
  expect is_whole(tab, ".lane")
  tab.click("Put the words back")
  win_with(tab, "THE LEFT SECRET ROSE TURNS DRY LEAVES")
  expect tab.count(css(".segment")) >= 13 and is_whole(tab, ".right-leaf")
}

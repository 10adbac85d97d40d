import test_tabs { BrowserTab, css, open_tab, wait }
import ../playing { arrange, win_with }

with test_tabs

test "the worm looks doubtful when the words aren't a sentence" {
  tab = open_tab("/")
  expect tab.count(css(".worm.waiting")) == 1
  arrange(tab, "FALLS THE LIGHT STONE")
  expect tab.count(css(".worm.doubtful")) == 1
}

fn position(tab: BrowserTab) -> F64 {
  style = tab.attribute(css(".crawler"), "style") else ""
  style.replace("left: ", "").replace("%;", "").to_float() else panic("no position in {style}")
}

test "the worm stops under each word, chews or doubts it, and shows the reading that spares it" {
  tab = open_tab("/")
  win_with(tab, "THE STONE LIGHT FALLS")

  // These tiles are 5, 6, 7, 7 and 6 letters wide, which is 31 in all.
  arrange(tab, "THE COLD LIGHT FALLS FAST")
  tab.click("Let the worm dine")
  expect tab.count(css(".worm.crawling .segment")) == 7
  wait(1s)
  expect (position(tab) - 100.0 * 8.0 / 31.0).abs() < 0.01
  expect tab.count(css(".worm.chewing .segment")) == 8
  wait(1700ms)
  expect (position(tab) - 100.0 * 14.5 / 31.0).abs() < 0.01
  expect tab.count(css(".worm.doubtful")) == 1
  expect tab.texts(css(".bud .long"))[2] == "noun"
  wait(3s)
  expect tab.count(css(".worm.pleased")) == 1
}

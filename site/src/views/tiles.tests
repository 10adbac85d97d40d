import test_tabs { css, open_blank_tab, open_tab, wait }
import ../playing { arrange, open_book, sentence, win_with }

with test_tabs

test "the first page shows its tiles, their jobs and its goal" {
  tab = open_tab("/")
  expect sentence(tab) == "THE LIGHT STONE FALLS"
  expect tab.texts(css(".tile.precious .word")) == ["LIGHT"]
  expect tab.texts(css(".tile.unwanted .word")) == ["STONE"]
  expect tab.texts(css(".tile.precious .jobs span")) == ["adj", "noun", "verb"]
  expect tab.texts(css(".to-save dd")) == ["LIGHT"] and tab.texts(css(".to-lose dd")) == ["STONE"]
}

test "the keys move a tile, and Escape puts it back" {
  tab = open_tab("/")
  arrange(tab, "THE STONE LIGHT FALLS")
  expect sentence(tab) == "THE STONE LIGHT FALLS"
  tab.press_in("Move THE", "space")
  tab.press("right")
  tab.press("escape")
  expect sentence(tab) == "THE STONE LIGHT FALLS"
}

test "a tile can be dragged, and the tree follows before it's dropped" {
  tab = open_tab("/")
  tab.point_at("Move STONE", 60.0, 40.0)
  tab.pointer_down()
  tab.point_at("Move LIGHT", 20.0, 40.0)
  wait(500ms)
  expect tab.name_of(css(".tree")) == "[sentence: [subject: THE STONE LIGHT] [predicate: FALLS]]"
  tab.pointer_up()
  expect sentence(tab) == "THE STONE LIGHT FALLS"
}

test "a tap on a tile and then on its new place moves it" {
  tab = open_tab("/")
  tab.click("Move LIGHT")
  tab.click("Move STONE")
  expect sentence(tab) == "THE STONE LIGHT FALLS"
}

test "each job hangs over the middle of its tile" {
  tab = open_tab("/")
  expect tab.texts(css(".bud .long")) == ["determiner", "adjective", "noun", "verb"]
  buds = tab.bounding_boxes(css(".bud text"))
  for at, tile in tab.bounding_boxes(css(".tile")) {
    expect (buds[at].x + buds[at].width / 2.0 - tile.x - tile.width / 2.0).abs() < 1.0
  }
}

test "a page of seven tiles fits a phone, and a finger can drag them" {
  set_time_limit(120s)
  tab = open_blank_tab()
  tab.add_touch_screen()
  tab.resize(360, 800)
  tab.visit("/")
  open_book(tab, "The Giant's Doubt")
  win_with(tab, "THE OLD GIANT WAVES CALM")
  win_with(tab, "THE COLD GIANT WAVES CALM SHIPS")
  win_with(tab, "THE CALM GIANT WAVES PAST SHIPS")
  wait(1s)
  expect not tab.overflows_horizontally(css("html"))
  words = tab.bounding_boxes(css(".tile .word"))
  for at, tile in tab.bounding_boxes(css(".tile")) { expect words[at].width < tile.width }
  tab.finger_down("Move SALT", 20.0, 40.0)
  tab.finger_move("Move GIANT", 10.0, 40.0)
  wait(500ms)
  tab.finger_up()
  expect sentence(tab) == "THE SALT GIANT WAVES PAST SHIPS BRAVE"
}

import test_tabs { css, open_tab, wait }
import ./playing { place, sentence, speech }

with test_tabs

test "the sound can be turned off, and stays off" {
  tab = open_tab("/")
  expect tab.attribute("Sound", "aria-pressed") == "true"
  tab.click("Sound")
  tab.reload()
  expect tab.attribute("Sound", "aria-pressed") == "false"
}

test "pressing things at random breaks nothing, and loses no tile" {
  set_time_limit(120s)
  tab = open_tab("/")
  tab.run_random_steps(150)
  tab.reload()
  words = tab.texts(css(".tile .word"))
  expect words.size >= 4 and Set.of(words).size == words.size
}

test "the first page is won as README.md shows" {
  tab = open_tab("/")
  expect place(tab) == "Keep the Light, Page 1 of 4" and sentence(tab) == "THE LIGHT STONE FALLS"
  tab.point_at("Move STONE", 60.0, 40.0)
  tab.pointer_down()
  tab.point_at("Move LIGHT", 20.0, 40.0)
  wait(500ms)
  tab.pointer_up()
  tab.click("Let the worm dine")
  for remark in [
    "STONE is an adjective. Delicious!",
    "LIGHT is a noun here. Not for me.",
    "Just as you ordered! That leaves THE LIGHT FALLS.",
  ] {
    expect speech(tab) == remark
    wait(2s)
  }

  tab.click("Turn the page")
  expect sentence(tab) == "THE LIGHT FALLS FAST COLD"
}

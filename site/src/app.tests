import test_tabs { css, open_tab }

with test_tabs

test "the sound can be turned off, and stays off" {
  tab = open_tab("/")
  expect tab.attribute("Sound", "aria-pressed") == "true"
  tab.click("Sound")
  tab.reload()
  expect tab.attribute("Sound", "aria-pressed") == "false"
}

test "pressing things at random breaks nothing, and loses no tile" {
  set_time_limit(120s)
  tab = open_tab("/")
  tab.run_random_steps(150)
  tab.reload()
  words = tab.texts(css(".tile .word"))
  expect words.size >= 4 and Set.of(words).size == words.size
}

import test_tabs { css, open_tab, role }
import ../authoring { open_manuscript, open_written }
import ../rules/manuscript { Manuscript }

with test_tabs

test "the dictionary is offered with its jobs" {
  set_time_limit(120s)
  tab = open_written(Manuscript {})
  tab.type("New words on page 1", "Gl")
  expect tab.texts(role(:option)) == ["GLASS adjective noun (singular)"]
  tab.click(role(:option))
  expect tab.texts(css(".marks .word span")) == ["adj", "noun"]
}

test "all 64 words are offered, whether or not the press deals them" {
  set_time_limit(120s)
  tab = open_tab("/")
  open_manuscript(tab)
  tab.press_in("New words on page 1", "down")
  offered = tab.texts(css("[role=option] strong"))
  expect offered.size == 64 and offered[..5] == ["THE", "MY", "HER", "AMBER", "BEARS"]
  entries = tab.texts(role(:option))
  for entry in [
    "HER determiner",
    "AMBER adjective noun (singular)",
    "MOON noun (singular, needs a determiner)",
    "PLAIN adjective noun (singular, needs a determiner)",
    "SHADOWS noun (plural) verb (singular subject, needs an object)",
    "SINGS verb (singular subject, may have an object)",
    "SMOOTH adjective verb (plural subject, needs an object)",
    "UNDER preposition",
  ] {
    expect entries.has(entry)
  }

  tab.type("New words on page 1", "sh")
  expect tab.texts(css("[role=option] strong")) == ["SHADOWS", "SHIPS"]
}

test "no word that's offered runs into its jobs on a phone" {
  set_time_limit(120s)
  tab = open_written(Manuscript {})
  tab.resize(320, 800)
  tab.press_in("New words on page 1", "down")
  expect tab.texts(css(".entry strong")).has("SHADOWS")
  expect not tab.overflows_horizontally(css(".entry, .entry strong"))
}

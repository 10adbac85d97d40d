// Two tabs play Keep the Light in any order, and are compared with a plain model after each step.
import random
import test_tabs { BrowserTab, css, open_tab }
import ./playing { dine_on, first_book, open_book, sentence, stars, start_over, win_with }
import ./rules/library { books }
import ./storing { open_at }

with test_tabs

const losing_sentences: List<Text> = [
  "THE LIGHT STONE FALLS",
  "THE FAST COLD LIGHT FALLS",
  "GOLD STARS LIGHT THE FALLS FAST",
  "NEAR DARK STARS LIGHT THE FALLS",
]

type Step = shuffle | hint | spoil_dinner | win | reload | visit_another_book
type Who = first | second

// `order` is the one that was last made in either tab.
data Model { stars: List<Bool>, order: Text, has_hint: Bool = false, has_slipped: Bool = false }

// Wins the page, and starts the book again if that finishes it.
fn win_page(tab: BrowserTab, edit model: Model) {
  win_with(tab, first_book[model.stars.size])
  var won = model.stars + [not model.has_slipped]
  expect stars(tab) == won
  if won.size == first_book.size {
    start_over(tab)
    won = []
  }

  model = Model { stars: won, order: sentence(tab) }
}

fn take_step(tab: BrowserTab, step: Step, edit model: Model) {
  match step {
    :shuffle => tab.click("Shuffle")
    :hint => tab.click("Hint")
    :spoil_dinner => {
      dine_on(tab, losing_sentences[model.stars.size])
      tab.click("Put the words back")
    }
    :win => win_page(tab, edit model)
    :reload => tab.reload()
    :visit_another_book => {
      open_book(tab, "The Garden Path")
      tab.click("Hint")
      open_book(tab, "Keep the Light")
    }
  }

  if step is :hint { model.has_hint = true }
  if step is :hint | :spoil_dinner { model.has_slipped = true }
  if step is :reload | :visit_another_book {
    expect sentence(tab) == model.order
  } else {
    model.order = sentence(tab)
  }
}

// Each tab takes each step once. A run needs Chromium, and so is too slow for generated inputs.
fn deal_steps(seed: Int) -> List<(Who, Step)> {
  var steps = Who.all.flat_map(who => Step.all.map(step => (who, step)))
  var dice = random.new(seed)
  dice.shuffle(edit steps)
  steps
}

test "no reload, book or tab changes a page's order, its hints or its star" {
  set_time_limit(120s)
  seed = each(0..8)
  pages = seed % 4
  tabs = [open_at(books[0], pages), open_tab("/")]
  var model = Model { stars: List.filled(pages, true), order: sentence(tabs[0]) }

  // The last win shows whether the star was still to be had.
  for (who, step) in deal_steps(seed) + [(Who.first, Step.reload), (Who.second, Step.win)] {
    (tab, other) = (tabs[Int(who)], tabs[1 - Int(who)])
    others_order = sentence(other)
    take_step(tab, step, edit model)
    expect sentence(other) == if step == :win { model.order } else { others_order }
    expect tab.texts(css(".hint")).join("").is_empty() == not model.has_hint
    expect stars(tab) == model.stars and stars(other) == model.stars
  }
}

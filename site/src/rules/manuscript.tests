import ./hand_model { deal_pages, model_hands, with_undealt_words }
import ./model { tiles }
import ./samples { bells, bells_ending_with, dark_pages, long_pages, plan, unwinnable_page }

test "Bells binds, but not with a last page that's faulty for one of its hands" {
  expect bells.checked_book()?.title == "Bells"
  page = each(
    unwinnable_page,
    plan("COLD", "SILVER", "CLEAR"),
    plan("CLEAR COLD", "SILVER", "COLD"),
    plan("COLD DARK OLD WILD", "SILVER", "COLD"),
  )
  expect bells_ending_with(page).checked_book() is none
}

test "a title has 1 to 40 characters, once it's trimmed" {
  (title, bound) =
    each(("Dark", some("Dark")), (" \u{a0}a\t", some("a")), ("", none), ("  \u{3000} ", none))
  expect Manuscript { title, pages: dark_pages }.checked_book()?.title == bound
  expect Manuscript { ..bells, title: " {"🐛".repeat(40)} " }.checked_book() is not none
  expect Manuscript { ..bells, title: "a".repeat(41) }.first_broken_limit() == :long_title
}

test "a note has up to 200 characters" {
  var written = bells
  written.pages[1].note = "é".repeat(200)
  expect written.checked_book()?.drafts[1].note == "é".repeat(200)
  written.pages[1].note.add(" ")
  expect written.first_broken_limit() == :long_note(1) and written.checked_book() is none
}

test "a book has 1 to 8 pages" {
  set_time_limit(120s)
  count = each(0, 1, 8, 9)
  pages = (long_pages + [plan("OLD", "TURNS", "OLD")])[..count]
  expect (Manuscript { ..bells, pages }.checked_book() is not none) == (1 <= count <= 8)
}

test "a page needs no new words, and no word has both marks, even if it's absent" {
  first = plan("THE COLD LIGHT STONE FALLS", "LIGHT STONE", "COLD")
  expect Manuscript { ..bells, pages: [first, plan("", "LIGHT", "STONE OLD")] }.checked_book()
    is not none
  marked = Manuscript { ..bells, pages: [first, plan("", "LIGHT OLD", "STONE OLD")] }
  expect marked.first_broken_limit() == :marked_twice(1) and marked.checked_book() is none
}

test "the order of the marks and the spaces round the title don't make another book" {
  var same = bells_ending_with(plan("COLD", "CLEAR SILVER CLEAR", "COLD"))
  same.title = " Bells "
  expect same.checked_book() == bells.checked_book()
}

test "any other difference does" {
  var books = List.filled(7, bells)
  books[1].title = "bells"
  books[2].pages[0].note = " "
  books[3].pages[1].fresh = tiles("WARM CLEAR")
  books[4].pages[0].goal.to_save.push(:the)
  books[5].pages[0].goal.to_lose.push(:old)
  books[6].pages.truncate(2)
  expect Set.of(books.filter_map(book => book.checked_book()?.id)).size == 7
}

test "a manuscript binds just when the model finds no fault, and then no win is a dead end" (
  seed: Int,
) {
  set_time_limit(120s)
  pages = each(deal_pages(seed), with_undealt_words(deal_pages(seed)))
  modeled = model_hands(pages)
  is_sound = modeled.all(hands => hands.all((_, found) => found.to_int() is not none))
  bound = Manuscript { title: "Dealt", pages }.checked_book()
  expect (bound is not none) == is_sound
  for at, draft in bound?.drafts else [] {
    for hand, _ in modeled[at] {
      expect draft.lay_out(hand.filter(word => not draft.fresh.has(word))) is not none
    }
  }
}

test "every word that can be on a page is offered for marking" (seed: Int) {
  set_time_limit(120s)
  written = Manuscript { pages: deal_pages(seed) }
  for at, hands in model_hands(written.pages) {
    offered = written.words_for(at)
    for hand, _ in hands { expect hand.all(word => offered.has(word)) }
  }
}

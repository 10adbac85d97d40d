import ./samples { awkward_title, bells, first_link, first_link_id, moonrise }

const undealt_words_link: Str = embed "../golden/undealt_words_link.txt"

// If this fails, the change would break links that have been sent, or lose the places saved in
// their books. Don't just write the new answers into golden/.
test "the first link opens the book that it always has, under the same id" {
  var written = Manuscript { ..bells, title: awkward_title }
  written.pages[0].note = "\"Ding\"\n\\ / \t\u{1}🔔"
  expect manuscript_in(first_link) == written.fair_copy()
  expect fragment_for(written.fair_copy()) == first_link
  expect written.checked_book()?.id == first_link_id
}

// An id depends on the order of the marks, so each undealt word is marked with its neighbors.
test "so does a link with the words that the press doesn't deal" {
  var written = moonrise
  written.pages[0].goal.to_lose.push(:bears)
  written.pages[0].goal.to_save.extend([
    :her, :plain, :shadows, :sings, :smooth, :under, :my, :man, :near, :past, :quiet, :secret,
    :ships, :silver, :slow, :stars, :turns, :warm,
  ])
  [link, id] = undealt_words_link.lines() else panic("there's a link and an id")
  expect manuscript_in(link) == written.fair_copy() and fragment_for(written.fair_copy()) == link
  expect written.checked_book()?.id == id
}

test "a link reads back, and has only letters and digits at its end" (written: Manuscript) {
  fragment = fragment_for(written)
  expect is_link(fragment) and manuscript_in(fragment) == written
  expect fragment[fragment.size - 1] is 'a'..='z' | 'A'..='Z' | '0'..='9'
}

test "a link that's cut short anywhere is known for one, and holds no book" {
  fragment = fragment_for(Manuscript { ..bells, title: each("B", "Be", "Bel") })
  for size in 1..fragment.size {
    expect is_link(fragment[..size]) and manuscript_in(fragment[..size]) is none
  }
}

test "other fragments aren't links" { expect not is_link(each("", "folio", "books")) }

test "a link with a word that isn't in the dictionary holds no book" {
  text = json.encode(bells).replace("glass", "zebra")
  expect manuscript_in(key + codec.base64_url(text)) is none
}

import ./arrangement { Arrangement }
import ./page { Page }
import ./routes { ways_onto_each_page }

test "every page can be won, whichever winning sentences came before it" {
  set_time_limit(120s)
  ways = books.map(book => ways_onto_each_page(book))
  for page in ways.flat_map(it => it).flat_map(it => it) {
    expect Set.of(page.tiles).size == page.tiles.size and page.tiles.size <= 7
    expect not page.goal.is_met_by(Arrangement(page).words)
  }

  counts = ways.map(book => book.map(pages => count_hands(pages)))
  expect counts == [[1, 1, 1, 1], [1, 1, 1, 2, 1], [1, 1, 1, 1], [1, 1, 1, 1, 2]]
}

fn count_hands(pages: [Page]) -> Int {
  Set.of(pages.map(page => page.tiles.sorted_by(word => Int(word)))).size
}

// A page leaves out a word that isn't among its tiles, so a mistake in a draft would go unseen.
test "a word drops out of a goal only if the page before left it to the player" {
  set_time_limit(120s)
  var dropped = List<Text>()
  for book in books {
    for at, pages in ways_onto_each_page(book) {
      goal = book.drafts[at].goal
      expect pages.all(page => page.goal.to_save == goal.to_save)
      expect pages.any(page => page.goal.to_lose == goal.to_lose)
      for word in goal.to_lose {
        if pages.any(page => not page.goal.to_lose.has(word)) {
          dropped.push("{word.caps()} on page {at + 1} of {book.id}")
        }
      }
    }
  }

  expect dropped == ["PAST on page 4 of giant", "LEFT on page 5 of rose"]
}

test "no book's first page is solved before the player has touched it" {
  for book in books {
    page = book.drafts[0].lay_out([]) else panic("no answer")
    expect not page.goal.is_met_by(page.tiles)
  }
}

import ./arrangement { Arrangement }
import ./model { every_order }
import ./words { Word }
import ./worm { survivors }

// Lays out each page for every row of survivors that can reach it, and checks that it has an answer
// and isn't solved already. Returns how many different sets of words reach each page.
fn ways_onto_each_page(book: Book) -> List<Int> {
  var hands: List<List<Word>> = [[]], counts = List<Int>()
  for draft in book.drafts {
    counts.push(Set.of(hands.map(hand => hand.sorted_by(word => Int(word)))).size)
    var next = Set<List<Word>>()
    for hand in hands {
      page = draft.lay_out(hand) else panic("no answer to: {draft.note}")
      expect Set.of(page.tiles).size == page.tiles.size and page.tiles.size <= 7
      expect not page.goal.is_met_by(Arrangement(page).words)
      for order in every_order(page.tiles) {
        if page.goal.is_met_by(order) { next.add(survivors(order)) }
      }
    }

    hands = []
    for hand in next { hands.push(hand) }
  }

  counts
}

test "every page can be won, whichever winning sentences came before it" {
  set_time_limit(120s)
  ways = books.map(book => ways_onto_each_page(book))
  expect ways == [[1, 1, 1, 1], [1, 1, 1, 2, 1], [1, 1, 1, 1], [1, 1, 1, 1, 2]]
}

test "no book's first page is solved before the player has touched it" {
  for book in books {
    page = book.drafts[0].lay_out([]) else panic("no answer")
    expect not page.goal.is_met_by(page.tiles)
  }
}

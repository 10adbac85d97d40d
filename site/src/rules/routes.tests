// A slow, plain way to go through a book, which the tests of the library and the press share.
import ./book { Book }
import ./model { every_order }
import ./page { Page }
import ./words { Word }
import ./worm { survivors }

// Lays out a page for every row of survivors that can reach it, by trying every order of the tiles
// on the page before. The result has a list for each draft.
pub fn ways_onto_each_page(book: Book) -> List<List<Page>> {
  var arrivals: List<List<Word>> = [[]], ways = List<List<Page>>()
  for draft in book.drafts {
    pages = arrivals.map(carried => draft.lay_out(carried) else panic("no answer to: {draft.note}"))
    var next = Set<List<Word>>()
    for page in pages {
      for order in every_order(page.tiles) {
        if page.goal.is_met_by(order) { next.add(survivors(order)) }
      }
    }

    ways.push(pages)
    arrivals = []
    for carried in next { arrivals.push(carried) }
  }

  ways
}

// The address that a private book is sent by.
import browser
import router
import ./rules/link { fragment_for }
import ./rules/manuscript { Manuscript }

pub fn link_to(book: Manuscript) -> Text {
  "{window.origin}{router.url.cut('#').0.cut('?').0}#{fragment_for(book)}"
}

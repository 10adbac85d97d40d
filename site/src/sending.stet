// Links to private books, going out and coming in.
import browser
import router
import ./game
import ./notices
import ./rules/link { fragment_for, is_link, manuscript_in }
import ./rules/manuscript { Manuscript }

pub fn link_to(book: Manuscript) -> Text {
  "{window.origin}{router.url.cut('#').0.cut('?').0}#{fragment_for(book)}"
}

pub live has_link = is_link(router.fragment())

pub fn follow_link() {
  if manuscript_in(router.fragment()) is some(book) {
    game.open_linked(book)
  } else {
    notices.error("That link is cut short or damaged, so there's no book in it. Ask for it again.")
  }

  // The link is taken out of the address, so that a reload doesn't follow it again. That waits if
  // the address is all that would bring its book through a reload.
  await until not game.is_link_unsaved
  router.replace(Href.on_this_site(router.url.cut('#').0) else "/")
}

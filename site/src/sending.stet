// Links to private books, going out and coming in.
import browser
import router
import widgets/toasts
import ./game
import ./rules/link { fragment_for, is_link, manuscript_in }
import ./rules/manuscript { Manuscript }

pub fn link_to(book: Manuscript) -> Text {
  "{window.origin}{router.url.cut('#').0.cut('?').0}#{fragment_for(book)}"
}

pub live has_link = is_link(router.fragment())

// The link is taken out of the address, so that a reload doesn't follow it again.
pub fn follow_link() {
  sent = manuscript_in(router.fragment())
  router.replace(Href.on_this_site(router.url.cut('#').0) else "/")
  if sent is some(book) { return game.publish(book) }
  notice = "That link is cut short or damaged, so there's no book in it. Ask for it again."
  toasts.show(notice, kind: :error, duration: 12s)
}

// The part of the shelf that's for the books that players write. A book isn't checked until it's
// opened.
import icons { Icon }
import widgets/dialog
import widgets/toasts
import ../game
import ../opening
import ../places
import ../rules/manuscript { Manuscript }
import ../sending { link_to }
import ../shelving
import ../writing
import ./standing { standing }

pub view PrivatePress(on.open: Manuscript, on.write) {
  // The id of a book whose link the browser wouldn't copy, and which is shown instead.
  var uncopied: Text? = none

  fn copy_link(id: Text, book: Manuscript) {
    if await Clipboard.write(link_to(book)) {
      toasts.show("The link is copied.", kind: :success)
    } else {
      @uncopied = id
    }
  }

  fn edit_a_copy(book: Manuscript) {
    detail = "What's written there now will be replaced by a copy of “{book.title}”."
    if writing.would_lose_work(book) {
      if not await dialog.confirm(
        "Overwrite the manuscript?",
        detail: detail,
        accept: "Overwrite",
        is_destructive: true,
      ) {
        return
      }
    }

    writing.start_from(book)
    await on.write()
  }

  <header>
    <h3 id="private-press-heading">"Private press"</h3>
    <button id="write-a-book" class="paper" on.click={on.write()}>
      <Icon name={icons.feather}/>"Write a book"
    </button>
  </header>
  if shelving.books.is_empty() {
    <p>"The books that you bind, and those that you're sent, are kept here."</p>
    return
  }
  <ul class="private-books" aria-labelledby="private-press-heading">
    for id, book in shelving.books {
      <li>
        <button
          id="book-{id}"
          class="plain private-book"
          aria-current={if game.is_open(id) { "true" }}
          on.click={on.open(book)}
        >
          <strong>{book.title}</strong>
          " "
          <small>{standing(places.saved.stars_in(id), book.pages.size)}</small>
        </button>
        <div role="group" aria-labelledby="book-{id}">
          <button class="ghost small" on.click={await copy_link(copy id, copy book)}>
            "Copy the link"
          </button>
          <button class="ghost small" on.click={await edit_a_copy(copy book)}>"Edit a copy"</button>
          <button class="ghost small" on.click={await remove(copy id, copy book.title)}>
            "Remove"
          </button>
        </div>
        if @uncopied == id {
          <label>
            "This browser wouldn't copy the link, so copy it from here."
            <input readonly autofocus value={link_to(book)}/>
          </label>
        }
      </li>
    }
  </ul>
}

fn remove(id: Text, title: Text) {
  detail = "“{title}” will leave the shelf, and your place in it and its stars will be rubbed out."
  if await dialog.confirm(
    "Remove this book?",
    detail: detail,
    accept: "Remove it",
    is_destructive: true,
  ) {
    opening.remove(id)
    Window.focus("write-a-book")
  }
}

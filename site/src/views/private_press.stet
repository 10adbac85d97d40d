// The part of the shelf that's for the books that players write. A book isn't bound again until
// it's opened.
import icons { Icon }
import ../game
import ../rules/manuscript { Manuscript }
import ./standing { standing }

pub view PrivatePress(on.open: Manuscript, on.write) {
  <header>
    <h3 id="private-press-heading">"Private press"</h3>
    <button class="paper" on.click={on.write()}><Icon name={icons.feather}/>"Write a book"</button>
  </header>
  if game.private_books.is_empty() {
    <p>"The books that you bind, and those that you're sent, are kept here."</p>
    return
  }
  <ul class="private-books" aria-labelledby="private-press-heading">
    for id, book in game.private_books {
      <li>
        <button
          class="plain private-book"
          aria-current={if game.progress.book.id == id { "true" }}
          on.click={on.open(book)}
        >
          <strong>{book.title}</strong>
          " "
          <small>{standing(game.stars_in(id), book.pages.size)}</small>
        </button>
      </li>
    }
  </ul>
}

// The shelf, where the player chooses a book.
import widgets/dialog
import ../game
import ../opening
import ../places
import ../rules/book { Book }
import ../rules/library { books }
import ./back_numbers { BackNumbers }
import ./private_press { PrivatePress }
import ./standing { standing }

pub view Shelf(on.close, on.write) {
  <dialog.Dialog class="shelf" aria-label="The shelf" on.close={on.close()}>
    <header>
      <h2>"The shelf"</h2>
      <button class="ghost" on.click={on.close()}>"Close"</button>
    </header>
    <div class="covers">
      for index, book in books + [places.newest_edition] key book.id {
        <Cover
          book={book}
          index={index}
          on.open={
            opening.open(book)
            on.close()
          }
        />
      }
    </div>
    <p>"The last book is fresh from the press. When you reach its end, the next is a new one."</p>
    <PrivatePress
      on.open={
        opening.open_private(value)
        on.close()
      }
      on.write={
        on.write()
        on.close()
      }
    />
    <BackNumbers
      on.open={
        opening.open(value)
        on.close()
      }
    />
  </dialog.Dialog>
}

view Cover(book: Book, index: Int, on.open) {
  stars = places.saved.progress_in(book).lines.map(line => line.has_star)

  <button
    class="plain cover binding-{index}"
    aria-current={if game.is_open(book.id) { "true" }}
    on.click={on.open()}
  >
    <strong>{book.title}</strong>
    <span class="ornament" aria-hidden="true">"❦"</span>
    <small>{standing(stars, book.drafts.size)}</small>
  </button>
}

// The editions that the player has moved on from. There may be thousands, so only the rows in sight
// are drawn, and an edition isn't printed until it's opened.
import widgets/list_keys { Move }
import ../game
import ../places
import ../rules/book { Book }
import ../rules/press { edition_id, edition_pages, edition_title, print_edition }
import ./standing { standing }

pub view BackNumbers(on.open: Book) {
  live numbers = places.saved.back_numbers()

  fn move_focus(move: Move, from: Size) {
    to = list_keys.item_after(move, from, @numbers.size, :stop, _ => true) else return
    Window.reveal_row("back-numbers", "{@numbers[to]}")
    Window.focus("back-number-{@numbers[to]}")
  }

  if @numbers.is_empty() { return }
  <h3 id="back-numbers-heading">"Back numbers"</h3>
  <ul id="back-numbers" class="back-numbers" aria-labelledby="back-numbers-heading">
    for at, number in @numbers key number row_height 45 {
      <li>
        <button
          id="back-number-{number}"
          class="plain back-number"
          aria-current={if game.is_open(edition_id(number)) { "true" }}
          on.click={on.open(print_edition(number))}
          on.keydown={
            move = list_keys.move_for(event.key, :column) else return
            event.prevent_default()
            move_focus(move, at)
          }
        >
          <strong>{edition_title(number)}</strong>
          <small>{standing(places.saved.stars_in(edition_id(number)), edition_pages)}</small>
        </button>
      </li>
    }
  </ul>
}

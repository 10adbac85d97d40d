// The last leaf of a finished book.
import widgets/dialog
import widgets/toasts
import ../game
import ../opening
import ../rules/book { Progress }
import ./bookworm { Figure }
import ./poem { Poem }

pub view Ending(progress: Progress) {
  <section class="ending">
    <h2>"The End"</h2>
    <Poem lines={progress.lines} class="verses"/>
    <div class="portrait"><Figure mood={:pleased} meals={progress.meals()}/></div>
    <p class="tally">
      "The worm ate {progress.meals().with_noun("adjective", "adjectives")}, and you earned "
      "{progress.stars()} of {progress.lines.size.with_noun("star", "stars")}."
    </p>
    <div class="row">
      <button class="primary" on.click={opening.open_next()}>"Open the next book"</button>
      <button class="paper" on.click={await copy_poem(progress)}>"Copy the poem"</button>
      <button class="paper" on.click={await start_again(copy progress.book.id)}>
        "Start this book again"
      </button>
    </div>
  </section>
}

fn copy_poem(progress: Progress) {
  verses = progress.lines.map(line => line.words.map(word => word.name).join(" "))
  text = "{progress.book.title}\n\n{verses.join("\n")}\n\n(from The Adjective Eater)"
  if await Clipboard.write(text) {
    toasts.show("The poem is copied.", kind: :success)
  } else {
    toasts.show("This browser wouldn't copy it.", kind: :error)
  }
}

fn start_again(id: Text) {
  detail = "Its poem and its stars will be rubbed out."
  if await dialog.confirm("Start this book again?", detail: detail, accept: "Start again") {
    game.start_again(id)
  }
}

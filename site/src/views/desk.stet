// One page being played.
import extra/sortable
import ../rules/arrangement { Arrangement }
import ../rules/grammar { readings }
import ../rules/page { Page }
import ./layout { row_letters }
import ./tiles { Tiles }
import ./tree { TreeDrawing }

pub view Desk(page: Page) {
  var arrangement = Arrangement(page)

  live board = sortable.board(
    [@arrangement.words],
    word => word,
    word => word.caps(),
    flow: :across,
    on.move: @arrangement.move(value.id, value.to.index),
  )

  // While a tile is held, the grammar reads the sentence that dropping it would make.
  live words = {
    var shown = copy @arrangement
    if @board.planned is some(move) { shown.move(move.id, move.to.index) }
    shown.words
  }

  live found = readings(@words)

  <section class="desk" aria-label="This page">
    <div class="sentence" style.--letters={row_letters(page.tiles)}>
      if @found.first() is some(jobs) { <TreeDrawing words={@words} jobs={jobs}/> }
      <Tiles board={@board} page={page}/>
    </div>
  </section>
}

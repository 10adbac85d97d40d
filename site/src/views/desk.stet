// One page being played.
import extra/sortable
import widgets/tabs
import ../remarks
import ../rules/arrangement { Arrangement }
import ../rules/grammar { Reading, readings }
import ../rules/page { Page }
import ../rules/snag { find_snag }
import ./bookworm { Bookworm }
import ./layout { row_letters }
import ./reading_list { ReadingList }
import ./tiles { Tiles }
import ./tree { Stump, TreeDrawing }

const resting_x = 30.0

pub view Desk(page: Page) {
  var arrangement = Arrangement(page)
  var chosen: Reading = []

  live board = sortable.board(
    [@arrangement.words],
    word => word,
    word => word.caps(),
    flow: :across,
    on.move: @arrangement.move(value.id, value.to.index),
  )

  // While a tile is held, the grammar reads the sentence that dropping it would make.
  live words = {
    var planned = copy @arrangement
    if @board.planned is some(move) { planned.move(move.id, move.to.index) }
    planned.words
  }

  live found = readings(@words)
  live shown = if @found.has(@chosen) { some(@chosen) } else { @found.first() }

  <section class="desk" aria-label="This page">
    <div class="sentence" style.--letters={row_letters(page.tiles)}>
      if @shown is some(jobs) {
        <tabs.Panel id="readings" class="canopy">
          <TreeDrawing words={@words} jobs={jobs}/>
        </tabs.Panel>
      } else if find_snag(@words) is some(snag) {
        <Stump words={@words} snag={snag}/>
      }
      <Tiles board={@board} page={page}/>
      <Bookworm
        x={resting_x}
        mood={if @found.is_empty() { :doubtful } else { :waiting }}
        meals={0}
        speech={remarks.before_dinner(@words)}
      />
      if @shown is some(jobs) {
        <ReadingList words={@words} found={@found} shown={jobs} on.select={@chosen = value}/>
      }
    </div>
  </section>
}

// One page being played: the player arranges the tiles, and then the worm dines.
import icons { Icon }
import extra/sortable
import ../attempt { Attempt, Deed, Play }
import ../dinner { Phase }
import ../remarks
import ../rules/grammar { Reading, readings }
import ../rules/page { Page }
import ../rules/words { Word }
import ../sound
import ./diner { Diner }
import ./layout { row_letters }
import ./reading_list { ReadingList }
import ./stake { Stake }
import ./tiles { Tiles }
import ./tree { Canopy }

// `on.win` comes as soon as a winning dinner begins, so that nothing is lost if it's interrupted.
pub view Desk(
  page: Page,
  attempt: Attempt,
  nudge: Str,
  meals: Int,
  on.play: Play,
  on.win: List<Word>,
  on.turn,
) {
  // The saved order is read just once, so that another tab never moves these tiles.
  var arrangement = attempt.arrangement(page)
  var phase = Phase.arranging
  var chosen: Reading = []

  live board = sortable.board(
    [@arrangement.words],
    word => word,
    word => word.caps(),
    flow: :across,
    on.move: move_tile(value.id, value.to.index),
  )

  // While a tile is held, the grammar reads the sentence that dropping it would make.
  live words = {
    var planned = copy @arrangement
    if @board.planned is some(move) { planned.move(move.id, move.to.index) }
    planned.words
  }

  live found = readings(@words)
  live shown = if @found.has(@chosen) { some(@chosen) } else { @found.first() }
  live is_won = page.goal.is_met_by(@words)
  live is_busy = @phase != :arranging or @board.holding is not none
  live eaten = @phase.eaten(@words)

  // The worm judges the words that it was served, so no tile is in the air during dinner.
  tested claim @phase == :arranging or @board.holding is none

  task keep_dining {
    restart on @phase

    pause = @phase.pause() else return
    await sleep(pause)
    enter(@phase.next(@words))
  }

  fn enter(next: Phase) {
    @phase = next
    if next.cue(@words, @is_won) is some(cue) { sound.play(cue) }

    // If some reading spares the word that the worm is going to, that's the one to show.
    :crawling(at) = next else return
    if @found.first_where(jobs => jobs[at] != :adjective) is some(jobs) { @chosen = jobs }
  }

  fn report(deed: Deed) { on.play(Play { deed, order: @arrangement.words }) }

  fn move_tile(word: Word, to: Int) {
    @arrangement.move(word, to)
    report(:rearranged)
  }

  fn shuffle() {
    @arrangement.shuffle(Random.below(1_000_000))
    report(:rearranged)
  }

  fn begin_dinner() {
    // Locking the tiles doesn't end a press that's begun, which could still become a drag.
    if @board.is_pressed { return }
    enter(@phase.next(@words))
    if @is_won { on.win(@words) } else { report(:spoiled_dinner) }
  }

  // The first hint is the author's nudge, and each one after that puts a word in its place.
  fn give_hint() {
    given = if attempt.given is none or @is_won { 0 } else { @arrangement.follow_answer() }
    report(:took_hint(given))
  }

  fn go_on(is_repeat: Bool) {
    // One button takes every step, so a double click would take the next one unseen.
    if is_repeat { return }

    match @phase {
      :arranging => begin_dinner()
      :crawling(_) | :tasting(_) => enter(:dined)
      :dined if @is_won => on.turn()
      :dined => enter(:arranging)
    }
  }

  <section class="desk" aria-label="This page" style.--letters={row_letters(page.tiles)}>
    <Canopy words={@words} shown={@shown}/>
    <Tiles board={@board} page={page} eaten={@eaten} is_locked={@phase != :arranging}/>
    <Diner phase={@phase} words={@words} page={page} meals={meals + @eaten.size}/>
    <Stake attempt={attempt}/>
    <div class="actions">
      <button class="paper" disabled={@is_busy} on.click={shuffle()}>
        <Icon name={icons.shuffle}/><span>"Shuffle"</span>
      </button>
      <button
        class="primary"
        disabled={@found.is_empty() or @board.holding is not none}
        on.click={go_on(event.click_count > 1)}
      >
        {next_step(@phase, @is_won)}
      </button>
      <button class="paper" disabled={@is_busy} on.click={give_hint()}>
        <Icon name={icons.lightbulb}/><span>"Hint"</span>
      </button>
    </div>
    <p class="hint" aria-live="polite">
      if @board.planned is some(move) and not @board.is_pressed {
        "Choose a place for {move.id.caps()}, or choose it again to put it down."
      } else if attempt.opening(page) is some(opening) {
        {remarks.hint(nudge, opening, @is_won)}
      }
    </p>
    if @shown is some(jobs) {
      <ReadingList words={@words} found={@found} shown={jobs} on.select={@chosen = value}/>
    }
  </section>
}

table next_step(phase: Phase, is_won: Bool) -> Str {
  :arranging | _     => "Let the worm dine"
  :dined     | true  => "Turn the page"
  :dined     | false => "Put the words back"
  _          | _     => "Skip to the end"
}

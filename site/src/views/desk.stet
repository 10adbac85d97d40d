// One page being played: the player arranges the tiles, and then the worm dines.
import icons { Icon }
import extra/sortable
import widgets/tabs
import ../dinner { Phase, stops }
import ../remarks
import ../rules/arrangement { Arrangement }
import ../rules/book { Line }
import ../rules/grammar { Reading, readings }
import ../rules/page { Page }
import ../rules/snag { find_snag }
import ../rules/words { Word }
import ../rules/worm { eats }
import ./bookworm { Bookworm, Mood }
import ./layout { center, row_letters }
import ./reading_list { ReadingList }
import ./tiles { Tiles }
import ./tree { Stump, TreeDrawing }

const resting_x = 30.0

// These match the animations in bookworm.css and tiles.css.
const crawl_time = 500ms
const taste_time = 1200ms

// `on.win` comes as soon as a winning dinner begins, so that nothing is lost if it's interrupted.
pub view Desk(page: Page, nudge: Str, meals: Int, on.win: Line, on.turn) {
  var arrangement = Arrangement(page)
  var phase = Phase.arranging
  var chosen: Reading = []
  var can_earn_star = true

  // How many words of the answer the last hint gave away. It's none until a hint is asked for.
  var given: Int? = none

  live board = sortable.board(
    [@arrangement.words],
    word => word,
    word => word.caps(),
    flow: :across,
    on.move: @arrangement.move(value.id, value.to.index),
  )

  // While a tile is held, the grammar reads the sentence that dropping it would make.
  live words = {
    var planned = copy @arrangement
    if @board.planned is some(move) { planned.move(move.id, move.to.index) }
    planned.words
  }

  live found = readings(@words)
  live shown = if @found.has(@chosen) { some(@chosen) } else { @found.first() }
  live is_won = page.goal.is_met_by(@words)
  live is_busy = @phase != :arranging or @board.holding is not none
  live eaten = @phase.eaten(@words)

  task dine {
    run while @phase is :crawling(_) | :tasting(_)

    for at in stops(@words) {
      @phase = :crawling(at)

      // If some reading spares this word, that's the one to show.
      if @found.first_where(jobs => jobs[at] != :adjective) is some(jobs) { @chosen = jobs }
      await sleep(crawl_time)
      @phase = :tasting(at)
      await sleep(taste_time)
    }

    @phase = :dined
  }

  fn begin_dinner() {
    @phase = :crawling(stops(@words)[0])
    if @is_won {
      on.win(Line { words: @words, has_star: @can_earn_star })
    } else {
      @can_earn_star = false
    }
  }

  // The first hint is the author's nudge, and each one after that puts a word in its place.
  fn give_hint() {
    @can_earn_star = false
    if @given is none or @is_won { @given = 0 } else { @given = @arrangement.follow_answer() }
  }

  fn go_on() {
    match @phase {
      :arranging => begin_dinner()
      :crawling(_) | :tasting(_) => @phase = :dined
      :dined if @is_won => on.turn()
      :dined => @phase = :arranging
    }
  }

  <section class="desk" aria-label="This page" style.--letters={row_letters(page.tiles)}>
    <Canopy words={@words} shown={@shown}/>
    <Tiles board={@board} page={page} eaten={@eaten} is_locked={@phase != :arranging}/>
    <Diner phase={@phase} words={@words} page={page} meals={meals + @eaten.size}/>
    <div class="actions">
      <button
        class="paper"
        disabled={@is_busy}
        on.click={@arrangement.shuffle(Random.below(1_000_000))}
      >
        <Icon name={icons.shuffle}/><span>"Shuffle"</span>
      </button>
      <button
        class="primary"
        disabled={@found.is_empty() or @board.holding is not none}
        on.click={go_on()}
      >
        {next_step(@phase, @is_won)}
      </button>
      <button class="paper" disabled={@is_busy} on.click={give_hint()}>
        <Icon name={icons.lightbulb}/><span>"Hint"</span>
      </button>
    </div>
    <p class="hint" aria-live="polite">
      if @given is some(count) { {remarks.hint(nudge, page.answer[..count], @is_won)} }
    </p>
    if @shown is some(jobs) {
      <ReadingList words={@words} found={@found} shown={jobs} on.select={@chosen = value}/>
    }
  </section>
}

table next_step(phase: Phase, is_won: Bool) -> Str {
  :arranging | _     => "Let the worm dine"
  :dined     | true  => "Turn the page"
  :dined     | false => "Put the words back"
  _          | _     => "Skip to the end"
}

view Canopy(words: [Word], shown: Reading?) {
  if shown is some(jobs) {
    <tabs.Panel id="readings" class="canopy"><TreeDrawing words={words} jobs={jobs}/></tabs.Panel>
  } else if find_snag(words) is some(snag) {
    <Stump words={words} snag={snag}/>
  }
}

view Diner(phase: Phase, words: [Word], page: Page, meals: Int) {
  (x, speech) = match phase {
    :arranging => (resting_x, remarks.before_dinner(words))
    :crawling(at) | :tasting(at) => (center(words, at), remarks.on_tasting(words, at))
    :dined => (center(words, words.size - 1), remarks.after_dinner(words, page.goal))
  }

  mood: Mood = match phase {
    :arranging => if readings(words).is_empty() { :doubtful } else { :waiting }
    :crawling(_) => :crawling
    :tasting(at) => if eats(words, at) { :chewing } else { :doubtful }
    :dined => if page.goal.is_met_by(words) { :pleased } else { :sorry }
  }

  <Bookworm x={x} mood={mood} meals={meals} speech={speech}/>
}

import icons { Icon }
import router
import widgets/dialog
import widgets/toasts
import ./binding
import ./game
import ./opening
import ./sound
import ./views/desk { Desk }
import ./views/ending { Ending }
import ./views/guide { Guide }
import ./views/margin { Margin }
import ./views/shelf { Shelf }
import ./views/study { Study }

view Page() {
  var is_at_shelf = false
  var is_reading_guide = false
  var is_writing = false

  // A link may also be pasted into a tab that's already open.
  task follow_links {
    run while opening.has_link
    restart on router.fragment()

    @is_at_shelf = false
    @is_reading_guide = false
    @is_writing = false
    await opening.follow_link()
  }

  live binder = binding.binder(@is_writing, on.bound: @is_writing = false)

  <div class="table light">
    <header>
      <hgroup>
        <h1>"The Adjective Eater"</h1>
        <p>"It eats a word only if that's an adjective in every reading."</p>
      </hgroup>
      <nav>
        <button on.click={@is_at_shelf = true}>
          <Icon name={icons.library}/><span>"Books"</span>
        </button>
        <button on.click={@is_reading_guide = true}>
          <Icon name={icons.circle_question_mark}/><span>"Rules"</span>
        </button>
        <button aria-pressed={sound.is_on} on.click={sound.toggle()}>
          <Icon name={if sound.is_on { icons.volume_2 } else { icons.volume_x }}/>
          <span>"Sound"</span>
        </button>
      </nav>
    </header>
    <main class="book" class.opening={opening.is_checking}>
      <p class="wait" role="status">
        if opening.is_checking { "The worm is checking every page…" }
      </p>
      <div class="left-leaf"><Margin progress={game.progress}/></div>
      <div class="right-leaf">
        if game.progress.page is some(page) {
          <Desk
            key={game.sitting}
            page={page}
            attempt={game.attempt}
            nudge={game.progress.book.drafts[game.progress.lines.size].nudge_on(page)}
            meals={game.progress.meals()}
            on.play={game.record(value)}
            on.win={game.win(value)}
            on.turn={game.turn_page()}
          />
        } else {
          <Ending progress={game.progress}/>
        }
      </div>
    </main>
    if @is_at_shelf {
      <Shelf on.close={@is_at_shelf = false} on.write={@is_writing = true}/>
    }
    if @is_writing { <Study binder={@binder} on.close={@is_writing = false}/> }
    if @is_reading_guide {
      <Guide words={game.progress.page?.tiles else []} on.close={@is_reading_guide = false}/>
    }
    <dialog.ConfirmDialog/>
    <toasts.ToastList class.over-manuscript={@is_writing}/>
  </div>
}

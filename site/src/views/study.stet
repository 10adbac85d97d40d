// Where a book is written.
import icons { Icon }
import widgets/dialog
import ../binding
import ../rules/manuscript { BrokenLimit, longest_note, longest_title, most_pages }
import ../writing
import ./hands { Hands }
import ./marks { Marks }
import ./remove_page { RemovePage, double_press_guard }
import ./word_picker { WordPicker }

pub view Study(binder: binding.binder, on.close) {
  live pages = writing.manuscript.pages
  live guard = double_press_guard()

  live obstacle = if writing.manuscript.first_broken_limit() is some(broken) {
    some(complaint(broken))
  } else {
    binder.faulty_page.map(at => "Page {at + 1} has a faulty hand.")
  }

  fn add_page() {
    writing.add_page()
    Window.focus("plan-{@pages.size - 1}")
  }

  <dialog.Dialog
    class="study"
    aria-label="The manuscript"
    on.close={on.close()}
    on.mousedown={@guard.hear(event)}
  >
    <header>
      <h2>"The manuscript"</h2>
      <button class="ghost" on.click={on.close()}>"Close"</button>
    </header>
    <p class="advice">
      "Choose each page's new words, and mark what's to be saved and lost. Whatever survives goes on "
      "to the next page. The worm finds the answers."
    </p>
    <label class="title">
      "Title"
      <input
        aria-label="Title"
        aria-describedby="title-length"
        autocomplete="off"
        value={writing.manuscript.title}
        on.input={writing.set_title(value)}
      />
      <Length id="title-length" text={writing.manuscript.trimmed_title()} most={longest_title}/>
    </label>
    for at, page in @pages key at {
      <section class="plan" aria-labelledby="plan-{at}">
        <header>
          <h3 id="plan-{at}" tabindex="-1">"Page {at + 1}"</h3>
          <RemovePage at={at} guard={@guard}/>
        </header>
        <div class="stack">
          <WordPicker at={at} words={page.fresh}/>
          <Marks at={at} words={writing.manuscript.words_for(at)} goal={page.goal}/>
          <label>
            "Note (optional)"
            <textarea
              aria-label="Note on page {at + 1}"
              aria-describedby="note-length-{at}"
              value={page.note}
              on.input={writing.set_note(at, value)}
            ></textarea>
            <Length id="note-length-{at}" text={page.note} most={longest_note}/>
          </label>
        </div>
        <div class="verdict">
          if binder.hands.get(at) is some(hands) {
            <Hands at={at} hands={hands}/>
          } else if binder.faulty_page is some(faulty) {
            <p>"This page isn't judged until page {faulty + 1} is mended."</p>
          } else {
            <p class="pending">"The worm is trying every sentence…"</p>
          }
        </div>
      </section>
    }
    <footer>
      <button class="paper" disabled={@pages.size >= most_pages} on.click={add_page()}>
        <Icon name={icons.plus}/>"Add a page"
      </button>
      <p class="readiness" role="status">
        {
          @obstacle
            else if binder.is_judged {
              "Every hand can be won."
            } else {
              "The worm is still at work…"
            }
        }
      </p>
      <button
        class="primary"
        disabled={@obstacle is not none}
        aria-busy={binder.is_waiting}
        on.click={binder.bind()}
      >
        "Bind"
      </button>
    </footer>
  </dialog.Dialog>
}

fn complaint(broken: BrokenLimit) -> Text {
  match broken {
    :no_title => "The book needs a title."
    :long_title => "The title is too long."
    :page_count => "A book has 1 to {most_pages} pages."
    :long_note(at) => "The note on page {at + 1} is too long."
    :marked_twice(at) => "A word on page {at + 1} is marked both Save and Lose."
  }
}

// A field takes more than its limit, so that nothing that's typed or pasted is cut off unseen.
view Length(text: Str, most: Int, ...small) {
  count = text.char_count()

  <small class.danger={count > most} ...>
    "{count} of {most} characters"
    if count > most { ", which is {count - most} too many" }
  </small>
}

import ./rules/book { Progress }
import ./rules/library { books }
import ./views/desk { Desk }
import ./views/margin { Margin }

var progress = Progress(books[0])

view Page() {
  <div class="table light">
    <header>
      <hgroup>
        <h1>"The Adjective Eater"</h1>
        <p>"It eats a word only if that's an adjective in every reading."</p>
      </hgroup>
    </header>
    <main class="book">
      <div class="left-leaf"><Margin progress={@progress}/></div>
      <div class="right-leaf">
        if @progress.page is some(page) { <Desk page={page}/> }
      </div>
    </main>
  </div>
}

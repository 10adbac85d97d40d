import ./game
import ./views/desk { Desk }
import ./views/margin { Margin }

view Page() {
  <div class="table light">
    <header>
      <hgroup>
        <h1>"The Adjective Eater"</h1>
        <p>"It eats a word only if that's an adjective in every reading."</p>
      </hgroup>
    </header>
    <main class="book">
      <div class="left-leaf"><Margin progress={game.progress}/></div>
      <div class="right-leaf">
        if game.progress.page is some(page) {
          <Desk
            key={game.sitting}
            page={page}
            meals={game.progress.meals()}
            on.win={game.win(value)}
            on.turn={game.turn_page()}
          />
        }
      </div>
    </main>
  </div>
}

# The Adjective Eater

This is a word puzzle that you play in a browser. A bookworm eats a word only when it's being used as an adjective, and you rearrange each sentence so that it eats the right ones. It's a way to practice seeing how many jobs one English word can do.

## Start it

You need Stet, and Node 22.15 or later. Run this in the project's folder, and then open http://127.0.0.1:8080.

    stet run --watch

Stet's pages are experimental, and the game has only been tried in Chromium.

## Win your first page

The game opens at page 1 of Keep the Light, whose tiles read THE LIGHT STONE FALLS. You have to save the gold tile, LIGHT, and lose the gray one, STONE. The tree over the tiles shows that LIGHT is an adjective here, so the worm would eat the wrong word.

1. Drag STONE in front of LIGHT, to make THE STONE LIGHT FALLS. You can also tap a tile and then its new place, or use Space and the arrow keys.
2. Choose "Let the worm dine". The worm says "STONE is an adjective. Delicious!", then "LIGHT is a noun here. Not for me.", and then "Just as you ordered! That leaves THE LIGHT FALLS."
3. Choose "Turn the page". The survivors come with you and two new words join them, so page 2 begins as THE LIGHT FALLS FAST COLD.

If the worm eats the wrong words, the dinner is *spoiled*, and you can put them back and try again. If you're stuck, choose "Hint".

Later sentences can be read in several ways. Those *readings* are listed under the tiles, and choosing one draws its tree. The worm spares a word that has another job in any of them, so ambiguity is your best shield. "Rules" has the whole grammar and the jobs of the page's words. "Books" opens the shelf, which has four written books, 18 pages in all, and a press that keeps printing new *editions*.

## Write a book and send it

1. Choose "Books" and then "Write a book", which opens the *manuscript*. Give it a title.
2. Add the new words THE, MOON, AMBER and SINGS, and mark MOON "Save" and AMBER "Lose". The worm finds the answers for you, and shows "1 answer: THE AMBER MOON SINGS". You can add more pages in the same way.
3. Choose "Bind". The book opens, and goes on the shelf as a *private book*.
4. On the shelf, choose "Copy the link" and send that address. It works for anyone who can reach the site where you're playing.

## What is proved, and what is only tested

Stet proves the heart of the game for every input: which readings a sentence has, what the worm eats, when a page is won, and that a book has no dead end. It also proves that Bind shelves only a book that can be finished, and that saving a move or a win loses no page that you've won.

In the rules below, a sentence is proved if it ends with the files that prove it, as in (`worm.stet`). The others are only tested, and so are these three things throughout:

- **The screen.** No proof covers what's drawn or said, or which rule a button calls on.
- **The browser's storage.** The proofs cover each change to a save. They don't cover writing it or reading it back, or that the game changes it in no other way. They count a page as won only if its saved sentence reads back.
- **That the work ever ends,** whether that's a dinner, printing an edition or checking a book.

Tests check which sound is chosen, and not how it sounds. Showing a link that the browser won't copy was only tried by hand. Nothing checks that the dictionary is good English, or that the press's pages are hard.

## The rules

Those in bold must always hold.

### Sentences and the worm

- The grammar knows agreement, but not meaning. It has no commands, questions or conjunctions, and the dictionary gives only a word's commoner jobs. A separate model tests that it's the grammar that "Rules" describes.
- **Every valid reading is found once, and no other is** (`grammar.stet`). A tree has every word once, in order (`structure.stet`). That each reading has a tree with the right phrases is tested up to eight words.
- **The worm eats a word exactly when the tiles make a sentence and the word is an adjective in every reading** (`worm.stet`). If they don't make one, it won't dine, and says where the grammar got stuck.
- The worm stops at each word that it eats, and bites just those that don't survive (`dinner.stet`). The player may skip to the end. The tiles don't move during dinner, and a double click takes one step of it.

### Pages, hints and stars

- A page's tiles are the last page's survivors and its own new words, and each book starts afresh (`book.stet`).
- **Its words all differ, and every tile is used exactly once, whatever was saved** (`page.stet`, `arrangement.stet`, `attempt.stet`). It doesn't begin solved.
- It asks you to save and lose the words that its author marked, less any that aren't among its tiles (`draft.stet`, `book.stet`). An unmarked word follows you only if it's spared. In the written books, only PAST and LEFT can drop out of a goal that way.
- It's won exactly when all its tiles make a sentence from which every word to save survives, and no word to lose does (`page.stet`, `book.stet`).
- **Every page can be won, whichever winning sentences came before it.** The build checks each written book, the press checks each edition, and a private book is checked whenever it's opened. That check covers every way of winning, no book skips it, and turning a page can't crash, short of running out of stack (`draft.stet`, `manuscript.stet`, `book.stet`).
- A move puts its word in place and keeps the others in order, and a hint that moves a word puts more of the answer's opening right (`arrangement.stet`).
- A page earns a star if it's won with no hint and no spoiled dinner since its book was last started, whatever reloads, books or tabs came between. A line above the buttons says whether it's still to be had. A hint is recorded as it's given, and a spoiled dinner as it begins.
- Once either is recorded, no move or win in any tab gives the star back (`saved.stet`, `attempt.stet`). Moves cost nothing, each new page has its star to be had, and a tab in another book or on another page can't cost it (`saved.stet`, `attempt.stet`).

### Editions

- An edition has five pages (`press.stet`). The newest is the shelf's fifth cover.
- The press prints another only when its newest is finished, and the earlier ones are listed as *back numbers*, newest first (`saved.stet`). The arrow keys, Page Up, Page Down, Home and End move through that list.
- A back number stays listed if it's started again. At the end of one, or of a private book, "Open the next book" opens the newest edition at its saved place.
- After Edition No. 1000000 the press goes back to No. 1. Every edition that has a saved place stays on the shelf (`saved.stet`).
- The press deals 56 of the dictionary's 64 words. HER, AMBER, MOON, PLAIN, SHADOWS, SINGS, SMOOTH and UNDER appear only in private books.

### The manuscript

- There's one manuscript, and it's saved at every change. It has a title of 1 to 40 characters, once trimmed, and 1 to 8 pages. Characters are Unicode code points, so a flag counts as two. A field takes more than its limit, and says so.
- A page may have new words, marks, and a note of up to 200 characters, which isn't trimmed. No word has both marks. The book shows a note's lines as they were written, with blank ones and indents.
- All 64 words are offered: THE, MY and HER, and then the rest alphabetically. The author can mark a page's own words, and every earlier one that hasn't been marked Lose since.
- Taking a word off its page takes its mark there too. Any other mark on a word that has gone stays in sight, and stays a part of the book, until it's cleared.
- A *hand* is a set of tiles that a page can really have: its new words, with the survivors of some way of winning the pages before. Each page shows its hands, each with its number of answers and one of them.
- A hand is faulty if it has a word twice, more than seven tiles, nothing to save, nothing to lose, or no winning arrangement. A page is found faulty just when one of its hands is, and it passes on just the words that its wins can leave (`hand.stet`).
- Each faulty hand shows the first of those reasons that applies, and the page's first also shows a way to get there. Later pages aren't judged.
- Removing a page doesn't ask first. **One click, double click or tap removes one page at most,** and the rest of it does nothing, whatever has moved under the pointer.

### Bind

- **A manuscript binds exactly when it keeps its limits and no hand is faulty,** and the book has its title, notes, marks and new words (`manuscript.stet`, `hand.stet`, `search.stet`).
- Bind goes by the verdicts on the pages, and doesn't judge them again. Once they're all in, they approve a manuscript just when it binds, and Bind can shelve no other (`verdicts.stet`, `shelving.stet`). The book is on the shelf by the time that the manuscript closes, and then it opens. The manuscript keeps what was written.
- **A bound book is exactly the manuscript on which Bind was chosen.** Bind waits if the last page hasn't been judged. If the manuscript changes in any tab meanwhile, or is closed, even by a reload, that Bind is canceled with a notice. After a change, the manuscript stays open. If a hand turns out to be faulty, the manuscript shows the fault, with no notice.

### Private books and links

- A private book never changes. It plays like any other, with an edition's hints, and lists its marks in the dictionary's order.
- The same title, notes, marks and new words in the same order are the same book, whatever order the marks were made in. A new book goes first under "Private press", and shelving one that's there already changes nothing (`private_shelf.stet`). A place is saved under its book's SHA-256, so this relies on no two books sharing one.
- **Every book on the shelf can be finished, wherever it came from,** so a linked one is checked before it's shelved. While a book is being checked the leaves are blank, and choosing another book or following a link gives up on it.
- "Edit a copy" puts a book into the manuscript. It asks first, unless the manuscript is blank or is that same book.
- "Remove" asks, and then discards a book and its saved place. Any tab that had it open goes to Keep the Light.
- A link holds the whole book, with no answers or progress. If the browser won't copy one, the shelf shows it. Opening it, or pasting it into an open tab, shelves the book if it's new and opens it at its saved place.
- A link that's cut short, or whose book fails the check, gets a notice and changes nothing. One that's cut short gives up on no other book.
- **A new book is never lost without a notice.** A reload while a linked book is being checked goes on to open it. Giving up on it, which removing the open book also does, gets a notice that names it if it's new.
- Once a link has been opened, refused or given up on, a reload doesn't follow it again. It leaves the address as soon as it's read, unless the browser can't keep its book meanwhile.

### What's saved

- The browser keeps your place in each book, from the moment that a winning dinner begins. It keeps the page in progress too: the order of the tiles, the hints and the star. A reload opens the book that was last opened or played in any tab, and during a spoiled dinner it comes back to the served order, uneaten.
- A book reopens by playing its saved sentences again, up to the first that doesn't win (`book.stet`). Any later ones stay saved until a page of that book is won. The row of a back number or a private book counts its saved sentences without playing them.
- A saved order that isn't exactly the page's tiles is laid out afresh, and keeps its hints and its star.
- Two tabs on one page share its star and its hints, but neither moves the other's tiles, and the order that was saved last is kept. A tab on an earlier page changes nothing about the later one.
- **Only "Start this book again" and "Remove" take away a won page or its star, or put it out of reach.** Neither touches another book, and "Remove" forgets all of its own (`saved.stet`, `private_shelf.stet`). Saving a win or a move loses no won page, even from a tab that's behind, and winning the next page adds a sentence (`saved.stet`). That it's the right sentence is only tested.
- If the browser can't save, the player gets a notice, and a reload forgets what wasn't saved.
- If the saved places, the shelf or the manuscript can't be read, a notice names it at each visit until it's saved over. The game goes on without it, and the others are untouched. A tab that was open already keeps what it last read, and saves that with its next change.

### Other versions

- **Saves made by earlier versions still open.** `stet check` compares the saved types with those in `saved/`.
- **An edition is the same book for good, and no later version may cost a player a won page.** An edition is printed again from its number each time, so a change to the dictionary, the grammar or the press has to leave every number's book as it is, even one that nobody has opened.
- **A link opens the very book that was bound, in this version and every later one.** So a later version has to read today's links, give their books the same ids, and still pass them. This version reads its own link back as the same manuscript (`link.stet`).
- If an older version's tab saves over a shelf that it can't read, this version takes back what was there, even a book that the older tab removed. Taking back keeps every book of both shelves (`private_shelf.stet`).

### Settled limits

- Reading a book's answers by "Edit a copy" costs no star.
- A contrived book may take about a minute to open, each time.
- Two tabs that save at the same instant may lose a change.
- An older version needn't read a shelf, a manuscript or a link that has a word that the press doesn't deal, and its tab may replace the manuscript.

## The code

    stet prove      # proves the claims
    stet test       # runs the tests, many of them in Chromium
    stet release    # writes the site to site/dist

It's all in `site/src/`, and `app.stet` puts the page together.

| Where | What it holds |
|-|-|
| `rules/` | The dictionary, the grammar, the worm, the books, the press, and manuscripts with their hands, verdicts and links. It has no vars or views. |
| `game.stet` | The open book and its page in progress. |
| `opening.stet` | Which book opens, checking a private one in a worker, and following a link. `sending.stet` makes a link. |
| `binding.stet` | Judging the manuscript in a worker, and all of Bind. |
| `places.stet`, `shelving.stet`, `writing.stet` | The places, the private shelf and the manuscript, as the browser keeps them. `saved.stet`, `attempt.stet` and `private_shelf.stet` have the types and claims of the first two. |
| `dinner.stet`, `remarks.stet`, `glossary.stet`, `sound.stet`, `notices.stet` | The course of a dinner, and what the player is told and hears. |
| `views/` | The views, each with its styles beside it. |
| `golden/` | What no version may change: the jobs of all 64 words, the order of the press's 56, the written books, 24 editions and two links. |

A file's tests are beside it. Rules that cross several files have `stars.tests`, `other_tabs.tests`, `interruptions.tests` and `damage.tests`. The steps that tests share are in `playing.tests`, `authoring.tests` and `storing.tests`, and their books are in `rules/samples.tests`.

Of Stet's own parts, it uses the look, icons, extra/sortable for the tiles, tabs for the readings, list_keys for the back numbers, combobox's MultiSelect for a page's new words, worker, dialog and toasts. It leaves extra/data_table, since the back numbers, the private books and a page's hands are lists in one fixed order, with no columns to sort or filter. It leaves extra/tree_view, which draws an outline of rows, where this tree has to hang over its words. It leaves tooltips too, since a word's jobs are needed on a touch screen, and so are printed on its tile.

# The Adjective Eater

A word puzzle. A bookworm eats a word only when it's being used as an adjective, so it eats LIGHT from THE LIGHT STONE FALLS and leaves it alone in THE STONE LIGHT FALLS. Rearrange each page's tiles to save the gold words and lose the gray ones.

- **Move a tile** by dragging it, by tapping it and then its new place, or with Space and the arrow keys.
- **Read the tree** that grows over the tiles. If the sentence has several readings, they're all listed below, and choosing one draws it. Ambiguity is your best shield.
- **Let the worm dine.** If it eats the right words, the survivors go on to the next page. If not, put the words back and try again.
- **Earn the page's star** by winning with no hint and no spoiled dinner. A line above the buttons says whether it's still to be had.
- **Books** has four written books, 18 pages in all, a press that keeps printing new ones, the books that you've written or been sent, and the back numbers that you've moved on from. In that last list, the arrow keys, Page Up, Page Down, Home and End work as well as Tab. **Rules** has the whole grammar, and what the dictionary says of the words on the page.

It's written in Stet, whose pages are experimental, and it has only been tried in Chromium.

    stet run --watch    # serves it at http://127.0.0.1:8080 (needs Node 22.15 or later)
    stet prove          # proves the claims
    stet test           # runs the tests, many of them in Chromium
    stet release        # writes the site to site/dist

## The rules that it keeps

Each rule says which part of it is proved, and in which files. Three gaps are shared:

- **The screen is only tested.** No proof covers what's drawn or said, or what a button does. That includes the trees, the list of readings, the worm's remarks, hints, stars, the shelf, asking first, notices, double clicks, Bind and the phone's layout.
- **The browser's storage is only tested.** The proofs cover each change to a save. They don't cover writing it or reading it back, or that the game changes it in no other way. They count a page as won only if its saved sentence reads back. If the browser can't save, the player gets a notice, and a reload forgets what wasn't saved.
- **That the work ever ends is only tested,** whether that's a dinner, printing an edition or checking a book.

### Sentences and the worm

| Rule | How we know |
|-|-|
| Every valid reading is found, once, and no other. | Proved of the grammar in `grammar.stet`. That this is the grammar that Rules describes is only tested, against a separate model. |
| The worm eats a word exactly when the tiles make a sentence, and the word is an adjective in every reading. It never eats a word that can't be one. | Proved, in `worm.stet`. |
| By the end of dinner, just the words that don't survive have been bitten. No survivor is bitten along the way, and the worm stops at each word that it eats, unless the player skips ahead. | Proved, in `dinner.stet`. |
| A tree has every word once, in order. | Proved, in `structure.stet`. That every reading has a tree, with the right phrases, is only tested, for every reading of up to eight words. |
| The tiles don't move during dinner. | Only tested. |

### Pages and books

| Rule | How we know |
|-|-|
| A page's words are all different, and every tile is used exactly once, even after a reload, whatever was saved. | Proved, in `page.stet`, `arrangement.stet` and `attempt.stet`. |
| A move puts its word in place, and keeps the others in order. A hint that moves a word puts more of the answer's opening right. | Proved, in `arrangement.stet`. |
| A page's tiles are the last page's survivors and its own new words. | Proved, in `book.stet`. |
| A page asks you to save and lose the words that its author chose, less any that aren't among its tiles. | Proved, in `draft.stet` and `book.stet`. That only PAST and LEFT can drop out in the four written books is tested, for every way of winning. |
| A page is won exactly when all its tiles make a sentence from which every word to save survives, and no word to lose does. | Proved, in `page.stet` and `book.stet`. |
| Every page can be won, whichever winning sentences came before it. | Checked for each book: the written books by the build, an edition as it's printed, and a private book whenever it's opened. It's proved that the check covers every way of winning, that no book skips it, and that turning a page can't crash, short of running out of stack (`draft.stet`, `manuscript.stet`, `book.stet`). |
| A page doesn't begin solved. | Only tested. |
| An edition has five pages. | Proved, in `press.stet`. |

### Private books

"Books of your own", below, gives the limits and the faults. A *hand* is a set of tiles that a page can really have.

| Rule | How we know |
|-|-|
| A manuscript binds exactly when it keeps the limits and no hand is faulty. The book has its title, notes, marks and new words. | Proved, in `manuscript.stet`, `hand.stet` and `search.stet`. |
| A bound book is exactly the manuscript on which Bind was chosen, and a new book isn't lost without a notice. | Only tested, against changes, other tabs, closing, reloads, other books and other links during the wait. |
| Every book on the shelf can be finished. | A linked book is checked before it's shelved. Bind shelves on the verdicts that the manuscript shows, and that those are up to date is only tested. Either way, the proved check is made again before the book opens. |
| Each page of the manuscript shows its real hands. | It's proved, in `hand.stet`, that a page is found faulty just when one of its hands is, and that it passes on just the words that its wins can leave. What the author sees is only tested: the list of hands, their answers and counts, the reason for a fault, the way there, the words that can be marked, and that it all stays up to date. |
| A link opens the very book that was bound, in this version and every later one. | It's proved, in `link.stet`, that this version reads its own link back as the same manuscript. Taking it from the address, and refusing one that's cut short, are only tested. For later versions, tests pin two links. Showing a link that the browser won't copy was only tried by hand. |
| The same book is listed once and keeps its place, and any difference makes another. | It's proved, in `private_shelf.stet`, that a new book goes first on the shelf, and that one that's there already changes nothing. Which differences count is only tested. A place is saved under its book's SHA-256, so this relies on no two books sharing one. |

### What's saved

| Rule | How we know |
|-|-|
| A book reopens after the last page that you won. | It's proved, in `book.stet`, that the saved sentences are played again, up to the first that doesn't win. That the tiles come back in your order, with your hints, is only tested. |
| Saving a win or a move never loses a won page, in any book, even from a tab that's behind. | Proved, in `saved.stet`. So is that winning the next page adds a sentence to the save. That it's the right sentence is only tested. |
| Only "Start this book again" and "Remove" take away a won page or its star, or put it out of reach. | Only tested as a whole. These parts are proved, in `saved.stet` and `private_shelf.stet`: neither button touches another book, "Remove" forgets all of its own, every edition that has a saved place is on the shelf, and taking back a shelf that an older version saved over keeps every book. |
| The press prints another edition only when its newest is finished. The earlier ones are listed, newest first. | Proved, in `saved.stet`. |
| A page earns its star only if it's won with no hint and no spoiled dinner since the book was last started, whatever reloads, books or tabs came between. | Proved once the hint or the dinner is recorded, in `saved.stet` and `attempt.stet`. That each one is recorded is only tested. It's also proved that moves cost nothing, that each new page has its star to be had, and that a tab in another book, or on another page, can't cost the star or give it back. |
| Saved places, a shelf or a manuscript that can't be read get a notice. | Only tested. |
| Saves made by earlier versions still open. | `stet check` compares the saved types with those in `saved/`, and tests open old saves. |
| An edition, once printed, is the same book for good, and no later version may cost a player a page that they've won. The dictionary may change, but only in a way that keeps this. | Only tested. `site/src/golden/` pins the press's 56 words and their order, the jobs of all 64, the written books and 24 editions. |

Tests check which sound is chosen, and not how it sounds. Nothing checks that the dictionary is good English, or that the press's pages are hard.

## Books of your own

"Write a book", on the shelf, opens the manuscript. There's one, and it's saved at every change.

- It has a title of 1 to 40 characters, once trimmed, and 1 to 8 pages. A page has new words, a note of up to 200 characters, and marks on the words to save or to lose. No word has both marks, and a mark on an absent word is ignored. The book shows a note's lines as they were written, with blank ones and indents.
- Its words come from the dictionary's 64, which are offered in this order: THE, MY and HER, and then the rest alphabetically. Any of them can be marked, carried, hinted at, saved and sent.
- A *hand* is a set of tiles that a page can really have: its new words, with the survivors of some way of winning the pages before. Each page shows its hands, each with its number of answers and one of them.
- A hand is faulty if it has a word twice, more than seven tiles, nothing to save, nothing to lose, or no winning arrangement. The first page with a faulty hand shows it, the first of those reasons that applies, and a way to get there. Later pages aren't judged.
- "Bind" works exactly when the limits are kept and no hand is faulty. It opens the book, and leaves the manuscript as it is. Once it has closed the manuscript, the book is on the shelf. The shelf lists bound books under "Private press", newest first. They play like any other, with an edition's hints, and lead on to the newest edition.
- Bind may be chosen before the last page is judged, and then waits. If the manuscript changes in any tab meanwhile, or is closed, that Bind is canceled, and a notice says that the book wasn't bound. After a change, the manuscript stays open.
- A bound book never changes. The same title, notes, marks and new words in the same order are the same book, which is listed once and keeps its place.
- "Edit a copy" puts a book into the manuscript, and asks before it overwrites different work. "Remove" asks, and then discards a book and its saved place. If it was open, Keep the Light opens.
- "Copy the link" gives an address that holds the whole book, with no answers or progress. Opening it shelves the book if it's new, and opens it at its saved place. A link that's cut short, or whose book couldn't be bound, gets a notice and changes nothing.
- A reload while a linked book is being checked goes on to open it. Once it has been opened, refused or given up on, a reload doesn't follow the link again. Choosing another book, or following another link, gives up on it. If it's new, a notice then names it, and says to open its link again.

These must always hold:

- Every book on the shelf can be finished, whichever winning sentences are played and wherever it came from. No manuscript that keeps the rules above is refused.
- A bound book is exactly the manuscript on which Bind was chosen.
- One click, double click or tap removes one page of the manuscript at most.
- A link opens the very book that was bound, in this version and every later one.
- Only "Start this book again" and "Remove" take away a won page or its star, and only in their own book.

## Limits

- Reading a book's answers by "Edit a copy" costs no star.
- A contrived book may take about a minute to open, each time.
- Two tabs that save at the same instant may lose a change.
- An older version needn't read a shelf, a manuscript or a link that has the newer words, and its tab may replace the manuscript.

## Where the brief was silent

- Words that aren't a sentence have no readings, and the worm won't dine on them. It says where the grammar got stuck.
- The grammar knows agreement, but not meaning. It has no commands, questions or conjunctions, and the dictionary gives only a word's commoner jobs.
- Survivors are carried from page to page within a book, and each book starts afresh. A few words are neither precious nor unwanted, and follow you only if you spare them.
- A double click takes one step of a dinner, and not two.
- A page earns a star if it's won with no hint and no spoiled dinner. The star is lost, and that's saved, as soon as a hint is given or a spoiled dinner begins. Moving and shuffling cost nothing. Every new page has its star to be had, and so does every page of a book that's started again.
- Your place in each book is kept in the browser, from the moment that a winning dinner begins. So is its page in progress: the order of the tiles, the hints and the star. A reload during a spoiled dinner comes back to the served order, uneaten.
- Two tabs on one page share its star and its hints, but neither moves the other's tiles. A reload opens the book that was last opened or played in any tab, with the order that was saved last. A tab that's on an earlier page changes nothing about the later one.
- A saved order that isn't exactly the page's tiles is laid out afresh. The hints and the star stay as they were.
- The shelf's fifth cover is the newest edition, and under the covers are the back numbers, newest first. A back number opens like any book, and stays listed if it's started again. "Open the next book" at its end opens the newest edition at its saved place, and prints no further one.
- A back number's row is worked out from its saved lines without playing them again, so that the shelf needn't print it.
- After Edition No. 1000000 the press goes back to No. 1. Higher editions that have a saved place stay listed.
- An edition is printed again from its number each time. So whoever changes the dictionary, the grammar or the press has to see that every number still prints the same book.
- So the press deals only the 56 words that it began with, even in editions that nobody has opened yet. HER, AMBER, MOON, PLAIN, SHADOWS, SINGS, SMOOTH and UNDER appear only in private books.
- A title's or a note's characters are Unicode code points, so a flag counts as two. A field takes more than its limit, says so, and holds up Bind. A note isn't trimmed, and a page needn't have new words.
- The order that marks were made in doesn't make another book. A private page lists them in the dictionary's order.
- The author is offered a page's own words, and every earlier one that hasn't been marked Lose since. Taking a word off its page takes its mark there too. Any other mark on a word that has gone stays in sight, and stays a part of the book, until it's cleared.
- If several of a page's hands are faulty, each shows its reason, and the first shows the way there.
- Removing a page doesn't ask first. The rest of a double click or tap on its "Remove" does nothing, whatever has moved under the pointer.
- A reload closes the manuscript, so it cancels a waiting Bind too, with the notice. If a hand turns out to be faulty while Bind waits, the manuscript shows the fault, and there's no notice.
- "Edit a copy" doesn't ask if the manuscript is blank, or is that same book. Binding a book again doesn't move it up the shelf.
- A link is taken out of the address as soon as it's read, and the tab keeps its book while that's checked. If the browser can't keep it, the link stays in the address until then. A link also works if it's pasted into an open tab. If the browser won't copy one, the shelf shows it.
- Removing the open book opens Keep the Light, so it gives up on a linked book too, with the notice. A link that's cut short gives up on nothing.
- If a tab from before the eight later words saves over a shelf that it can't read, this version takes back every book that was there, even one that the older tab removed.
- If another tab removes the book that's open, Keep the Light opens here too.
- Hands are judged, and a private book is checked as it opens, in a worker. Meanwhile the leaves are blank, and choosing another book gives up on it. With 99 hands that took about 0.3 s in Chromium on a desktop.
- A private book's row, like a back number's, is worked out from its saved lines without playing them again.
- A later version has to read today's links, give their books the same ids, and still bind them. That limits changes to the dictionary and the grammar, as the editions do.
- If the saved places, the shelf or the manuscript can't be read, a notice names it as the game opens, at each visit until it's saved over. The game goes on without it, and the others are untouched. A tab that was open already keeps what it last read, and saves that with its next change.
- If a saved line doesn't win its page, the place falls back to the last line that does. The later lines stay saved until the player wins a page of that book.

## The code

- `site/src/rules/` has the dictionary, the grammar, the worm, the books, the press, and manuscripts with their hands and links, with no vars or views.
- `site/src/` has the game's state, what's saved, the judging and binding of the manuscript, the course of a dinner, and the worm's words and noises.
- `site/src/views/` has the views, each with its styles beside it.

Of Stet's own parts, it uses the look, icons, extra/sortable for the tiles, tabs for the readings, list_keys for the back numbers, combobox's MultiSelect for a page's new words, worker, dialog and toasts. It leaves extra/data_table, since the back numbers, the private books and a page's hands are lists in one fixed order, with no columns to sort or filter. It leaves extra/tree_view, which draws an outline of rows, where this tree has to hang over its words. It leaves tooltips too, since a word's jobs are needed on a touch screen, and so are printed on its tile.

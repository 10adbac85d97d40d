# The Adjective Eater

A word puzzle. A bookworm eats a word only when it's being used as an adjective, so it eats LIGHT from THE LIGHT STONE FALLS and leaves it alone in THE STONE LIGHT FALLS. Rearrange each page's tiles to save the gold words and lose the gray ones.

- **Move a tile** by dragging it, by tapping it and then its new place, or with Space and the arrow keys.
- **Read the tree** that grows over the tiles. If the sentence has several readings, they're all listed below, and choosing one draws it. Ambiguity is your best shield.
- **Let the worm dine.** If it eats the right words, the survivors go on to the next page. If not, put the words back and try again.
- **Books** has four written books, 18 pages in all, and a press that keeps printing new ones. **Rules** has the whole grammar, and what the dictionary says of the words on the page.

It's written in Stet, whose pages are experimental, and it has only been tried in Chromium.

    stet run --watch    # serves it at http://127.0.0.1:8080 (needs Node 22.15 or later)
    stet prove          # proves the claims
    stet test           # runs the tests, many of them in Chromium
    stet release        # writes the site to site/dist

## The rules that it keeps

| Rule | How we know |
|-|-|
| The readings that are found are all the valid ones, and no others. | Proved, in `grammar.stet`. "Valid" means accepted by that file's `step`. That `step` is the grammar that the Rules dialog describes is only tested, against a separate model. |
| The worm eats a word exactly when the words have a reading, and it's an adjective in every one. | Proved, in `worm.stet`. So is that it never eats a word that can't be an adjective. |
| Every tile is used exactly once. | Proved of every arrangement, in `arrangement.stet`. |
| A page is won exactly when all its tiles make a sentence from which every word to save survives, and no word to lose does. | Proved, in `page.stet` and `book.stet`. |
| A page's tiles are the last page's survivors and its own new words. | Proved, in `book.stet`. |
| Each page has an arrangement that saves and loses the required words. | Checked whenever a page is laid out, and it's proved that no page can exist without passing. That the check never fails is only tested: for every way of winning the four written books, and for the press's first 40 editions. |

The claims are about calls that return, and none is about what's drawn. These are only tested: the trees, the list of readings, which tiles are seen to be eaten, the worm's remarks, hints, stars, saving, and the phone's layout. Tests check which sound is chosen, and not how it sounds. Nothing checks that the dictionary is good English.

## Where the brief was silent

- Words that aren't a sentence have no readings, and the worm won't dine on them. It says where the grammar got stuck.
- The grammar knows agreement, but not meaning. It has no commands, questions or conjunctions, and the dictionary gives only a word's commoner jobs.
- Survivors are carried from page to page within a book, and each book starts afresh. A few words are neither precious nor unwanted, and follow you only if you spare them.
- A page earns a star if it's won with no hint and no spoiled dinner.
- Your place in each book is kept in the browser, from the moment that a winning dinner begins. A page in progress isn't kept, so a reload resets its tiles and forgives its hints.

## The code

- `site/src/rules/` has the dictionary, the grammar, the worm, the books and the press, with no vars or views.
- `site/src/` has the game's state, what's saved, the course of a dinner, and the worm's words and noises.
- `site/src/views/` has the views, each with its styles beside it.

Of Stet's own parts, it uses the look, icons, extra/sortable for the tiles, tabs for the readings, dialog and toasts. It leaves extra/tree_view, which draws an outline of rows, where this tree has to hang over its words. It leaves tooltips too, since a word's jobs are needed on a touch screen, and so are printed on its tile.

# Reviews

## 2027-01-08, a second review, of efa7751

I played the built site in Chromium, looking where the review below didn't, and found no new bug. Its bug is still there: a double click on page 1's "Remove" left one page of three.

### For the owner to decide

I saw each of these. They need a wait, from a slow book or a slow network, and none plainly breaks a stated rule.

1. **Which manuscript should an early Bind bind?** I wrote the first four pages of the slow book below, chose Bind while the worm was still at work, and began a note. About 2.5 s later the manuscript closed as I typed, and the book was bound with the note "The last pag". A bound book never changes, so the author has to bind it again and remove the first.
2. **Should closing the manuscript cancel an early Bind?** With the same four pages, I chose Bind and then pressed Escape. No book was bound, and there was no notice.
3. **Should choosing another book drop a linked one?** With the worker's script held up for 3 s, I opened a link to Moonrise, and chose Books. Moonrise wasn't listed yet. I chose Keep the Light, and Moonrise was then neither on the shelf nor in the address, with no notice. README.md says that this gives up on opening a book, but not that a new one is lost. It's the loss in the first question below, without a reload.

### What I tried

- **What the author sees,** which is only tested, against a model of my own. I made random changes to marks, words and pages, earlier ones too, and put work back from another tab. In 320 states the model agreed about Bind and the 847 hands that were drawn, with their counts and answers, 307 reasons for a fault and 76 ways there.
- **The four written books, and editions** 2, 3, 24 and 4242, won by the model's own sentences and not by hints, with a reload in each. All 38 pages gave their star, and none began solved. After shuffles, the number of readings was right, and each one's tree showed its jobs.
- **A double click or tap that lands on something else,** at desktop, tablet and phone sizes. "Write a book" can lie over a page's "Remove", and a cover or a back number over Hint, but the second press of a double click was dropped each time. So was the second on a word's ×.
- **Typing:** in the middle of a title, undo, an input method, half an emoji, a NUL, odd spaces, and 40 and 41 emoji. Each book that bound kept its title after a reload, and its id through its link.
- **Addresses:** both pinned links, a link after a query string or with its = escaped, Back and Forward, and coming back to a cached tab after another had played and written.
- **Interruptions:** a canceled touch, a right click on a tile, resizing during a drag, and Rules with a tile held. Giving up on a slow book six times didn't hold up the next. Also a worker that can't load, storage that's forbidden, and storage that another tab clears.
- **Screens:** all 128 hands of a page can be reached at 320 wide. I also looked at a phone on its side, the longest title and note, dark mode and forced colors. Other browsers, a real phone and a screen reader weren't tried.

## 2027-01-08, of 6d1d862

I played the built site in Chromium, and found one bug.

### Bug: a double click on a page's "Remove" also removes the next page, for good

- **Input.** With nothing saved, in a window of 1280 by 900, choose Books and then "Write a book". Write these three pages, scroll to the top, and double-click "Remove" on page 1.
  1. THE SILVER GLASS RINGS, save SILVER, lose GLASS, note "1".
  2. CLEAR WARM, save SILVER, lose WARM, note "2".
  3. COLD, save CLEAR and SILVER, lose COLD, note "3".
- **Right answer.** Page 1 goes, and the other two stay. The author chose one page, and isn't asked first and can't undo it. Elsewhere a double click takes one step, as README.md says of a dinner.
- **What it did.** Only the COLD page was left, even after a reload. Page 2's words, marks and note were lost, with no notice.
- **Also seen** on page 2's button, which takes pages 2 and 3, with 50 to 450 ms between the clicks, at 1366 by 768, and with a double tap on a phone of 360 by 800. It didn't happen at 1920 by 1080, where what's left of this short manuscript fits the window.

### For the owner to decide

I saw each of these, and none breaks a stated rule.

1. **Should a link outlast a reload while its book is being checked?** I opened a link to the book below, and reloaded after 3 s of blank leaves. Keep the Light opened, with no notice. The book wasn't on the shelf or in the address, so the player has to find the link again.
2. **The longest wait is longer than README.md's 30 s.** This book has 3,983 hands, and took 52 s at every opening, and 56 s to judge in the manuscript. It played smoothly once it was open. It's contrived, and the ticket accepts such a wait. Each page saves LEAVES, and loses the word in brackets: BRAVE CLEAR DRY LEAVES [OLD] OPEN SALT / GLASS LIGHT SILVER [WILD] / CALM FELT [ROUND] / IRON [PLAIN] STONE / COLD [DARK] GREEN / [AMBER] NEAR SLOW / [TAME] / [STILL].
3. **Should reading the answers cost the star?** Whoever is sent a book can choose "Edit a copy", read an answer to each page, and win with it for a star. A teacher may not expect that.
4. **Should a damaged save get a notice?** With the last three characters cut off the saved places, the game began at the first page and said nothing. The next move saved over it, and the old text is kept only under a key that the player can't reach.
5. **A rollback hides the whole private shelf** once one book on it has one of the eight later words. The version before them (2122ba5) listed neither Moonrise nor a half-played book of older words, and gave no notice.
6. **Two tabs that save at the same instant lose a win,** as README.md warns: 4 times of 4, and none of 4 when they were 10 ms apart. It took a script to do it.
7. **Should a note keep its line breaks?** The manuscript takes them, but the book shows the note as one paragraph.

README.md says that an older version's tab can save over the shelf or the manuscript. I couldn't make it. With 2122ba5 in one tab and this version opened after it, the older tab's typing, Bind and Remove each got "Your changes couldn't be saved on this device", and the newer work stayed.

### What else I tried

- **The proved rules,** against a model of my own that tries every order, with the grammar taken from the Rules dialog. On 59 random manuscripts, 15 of them faulty, it agreed about 263 hands, their answers and Bind. On the 119 pages that I then played, it agreed about the readings, what was eaten and what was carried. None began solved.
- **Editions** 1, 77, 999999 and 1000000, played to the end by hints.
- **Links** with something added at the end, with broken limits, and pasted into an open tab or over a question. A title with markup, a flag, a right-to-left override or only a zero-width space.
- **Doing things twice:** double clicks on the shelf, the ending, Bind and the questions, and holding Enter or Backspace.
- **Saved work:** two tabs in one book and in the manuscript, removing a book and getting it back by its link, and full storage.
- **Phones:** SHADOWS in a row of seven, and a deep tree, at 360 wide. Other browsers and fonts weren't tried.

# Notes

## Rules that must always hold
These hold however the book was made, whether by importing, editing, moving or arranging.

1. Nobody turns a page during a hymn that fits on two facing pages.
2. A tune is left out only when that same setting of it is printed on the same spread as the whole hymn.
3. Hymn numbers run 1, 2, 3 without gaps, and the index lists every hymn once, under its number.
4. Nothing is printed on top of anything else or before the first page, and the waste that's shown is the space that's really blank.
5. Moving or arranging never loses, repeats or alters a piece, removing one leaves the rest as they were, and the hymns of a theme stay together.
6. Arranging never makes the book end later, changes a pinned hymn's number, or takes a piece out of its section.
7. With Keep tunes whole at yes, every printed tune that's no taller than a page is wholly on one page. Changing that field never changes the order of the pieces, or a hymn's number.
8. Work that was saved is never lost: if the folder can be written, the program ends with our book in a file there. We're told when it couldn't be saved.
9. Saving our book never erases a different one that it finds in book.json.
10. Every book that an earlier version could open still opens, with the same order, names and numbers.
11. A key that arrives in parts within a second never runs another key's command, apart from Esc's, and none of its later bytes is typed into a field. This doesn't cover a key with Alt, which a terminal sends just as it sends Esc and then the plain key.

## Other rules
- A new book has 40 lines on a page and starts on page 1. Odd pages are on the right, so page 1 faces nothing, and stays blank if the first piece needs two pages.
- A height is 1 to 999 lines, a page has 10 to 999, and the first page is 1 to 9999.
- A hymn's height includes its tune. Tune lines says how many of its lines the tune takes, and that's what sharing saves.
- Keep tunes whole takes yes or no, in any case, and refuses anything else, even a blank. It's no for a new book, and for a book.json that doesn't have it.
- A hymn may run from a left-hand page onto the right, at any line, unless that would cut a tune that's kept whole.
- A hymn's tune is its first lines. With Keep tunes whole at yes, a hymn starts at the top of the next page if too few lines are left for its tune, and an exact fit is enough. That doesn't apply if the tune is left out, or is taller than a page. The blank lines are a gap like any other, and the hymn can still lend its tune.
- If starting on that next page would give the hymn a page turn that it needn't have, that page is left blank too, and the hymn starts the next spread. Rule 1 comes first.
- A hymn that's taller than two pages has as few turns as it can, and is flagged. A hymn that crosses a turn neither borrows a tune nor lends one.
- Sections run on, with no heading or new page. Their themes are running heads that take no lines.
- Readings are kept from crossing a turn too. They have no number and no theme, and aren't in the index.
- The space after the last piece isn't waste.
- Two hymns share a tune only if its name and its Tune lines are both the same. Of those on a spread, the first prints it, even if they're on the same page.
- The status line names all of a tune's other hymns, and adds the height of any setting that differs from the selected hymn's. It wraps onto three rows at most, and so does a message there.
- A blank Tune lines takes the height of the tune's first use, not counting the hymn that's being edited.
- A theme or a tune that's typed or imported takes the spelling that the book already has. Matching ignores case, extra spaces, full stops, apostrophes (' ‘ ’ ʼ) and the invisible characters that the index ignores, such as a zero-width space or a soft hyphen. A name with a control character, or a mark that changes the direction of text, is refused. Accents and other signs tell names apart, and so does a missing space, as in "St.Anne".
- A saved book that spells one name in two ways has two names. There, a name that's typed exactly as one of them keeps that spelling, and any other match takes the first in the running order. The hymn that's being edited counts for both. If no other hymn has a matching name, it's spelled as it's typed.
- A hymn moves only within its section. Editing its theme takes it to the nearer end of that section, or starts a new one. If it lands just before a reading, that reading then moves with its section.
- When a section moves, a reading goes with the hymn before it, whatever Theme it was imported with. Readings at the very front stay there.
- Pinning or unpinning is one step of undo. A pin is saved with its piece, and stays with it through edits and moves. A piece that's added is unpinned. Pins bind only o and O, and aren't in the plan.
- A section runs from its first hymn up to the next section's first hymn. Arranging changes only the order inside a section, which still begins with a hymn. Readings at the very front stay as they are, and on one of them o says "This reading isn't in a section."
- In arranging, a pinned reading keeps the same count of hymns before it, and pinned pieces keep their order among themselves.
- An order is shorter if the book ends earlier, by page and then by line. For o, it's also shorter if the book ends at the same place and the section ends earlier.
- For o on a section of up to seven pieces, or O on a book of up to seven, the order is the shortest, and of those it renumbers the fewest hymns. With more pieces it may be neither, and pressing the key again may find a shorter one. The same book and key give the same order on any machine.
- O ends by going through the sections once, and putting back each one whose new order doesn't help the book to end earlier.
- A shorter order is one step of undo, keeps the same piece selected, and is reported for the whole book, as in "Arranged. Pages: 5 to 4. Wasted lines: 50 to 0. Renumbered: 2." Otherwise it says "No shorter order was found.", and undo and redo are left as they were.
- o and O take under 2 seconds on 650 hymns, and under 15 on 5,000. They and * do nothing in an empty book, or while a piece is being carried.
- An import puts sections in the order that their themes first appear. It's refused whole if a row is wrong or short, if a line ends in CR alone, if a column that's read is there twice, or if the folder's book has anything in it.
- A list's Pinned column holds yes, no or blank, in any case. Anything else makes the row wrong.
- An imported reading whose Theme matches that of any hymn in the list is grouped with that theme's hymns, in the list's order. Its row counts for the order of sections, but not for the theme's spelling. Any other reading goes after the last section so far.
- The index goes word by word, ignores case, accents, punctuation and invisible characters, and counts "A" and "The". Letters such as ø and æ come after z. Only a space or a dash parts two words.
- A range of five-digit pages is cut short on the screen, but not in the plan. So is a pinned hymn's five-digit number.
- A blank first page is a gap, which g finds at the first piece. A hymn fits a gap if its words do and its setting is printed before the gap on that spread. Any lines that it would skip to keep its own tune whole count as part of it.
- f passes over any place that would leave the order as it is, because the piece would pass only identical ones. A pinned piece isn't identical to an unpinned one.
- The second that's allowed for a slow key starts again at each of its parts, and doesn't count time that's spent saving or searching.
- No key waits for its own save. A change is in book.json within a second, whatever keys follow it. Changes are saved twice a second, before o or O begins a search, before Ctrl-Z suspends the program, and at exit. Quitting leaves a piece that's being carried where it is. Undo doesn't outlast the run.
- SIGTERM or a closed terminal ends a search at once, and leaves the order as it was. Keys that haven't been handled by then are dropped. The last save comes before the terminal is put back, and has until five seconds after the first signal to finish.
- If the last save fails, the exit code is 1, unless a signal ended the run. If book.json doesn't have our book by then, or can't be read, the book is kept as book-ours-N.json, with the lowest free N from 1, and the message names that file. The book is printed instead if that file can't be written, or if book.json does have it, as when only the plan couldn't be saved.
- Only one copy of the program can have a folder open. A book.json that can't be read, or in which a theme's hymns aren't together, is refused and left alone.
- Before a save replaces a book.json that holds anything but the book that was last read or saved, its bytes are kept as book-other-N.json, with the lowest free N from 1. If it can't be read or kept, it's left alone and the save has failed. The latest copy is named on the screen for the rest of the run, and in a message at exit.
- No copy is made of a missing book.json, of the same book with other spacing, or of what a failed save of ours left there. Trying a failed save again doesn't make a second copy.
- An altered page-plan.txt is saved over at the next change. At exit, a missing book.json and a missing or altered page-plan.txt are written again. If book.json holds something else by then, and there's no change left to save, it's left alone and the last save counts as failed.

# Notes

## Rules that must always hold
These hold however the book was made, whether by importing, editing, moving or arranging.

1. Nobody turns a page during a hymn that fits on two facing pages.
2. A tune is left out only when that same setting of it is printed on the same spread as the whole hymn.
3. Hymn numbers run 1, 2, 3 without gaps, and the index lists every hymn once, under its number.
4. Nothing is printed on top of anything else or before the first page, and the waste that's shown is the space that's really blank.
5. Moving or arranging never loses, repeats or alters a piece, removing one leaves the rest as they were, and the hymns of a theme stay together.
6. Arranging never makes the book end later, changes a pinned hymn's number, or takes a piece out of its section.
7. With Keep tunes whole at yes, every printed tune that's no taller than a page is wholly on one page. Changing that field never changes the order of the pieces, or a hymn's number.
8. Work that was saved is never lost: if the folder can be written, the program ends with our book in a file there. We're told when it couldn't be saved.
9. Saving our book never erases a different one that it finds in book.json.
10. Every book that an earlier version could open still opens, with the same order, names and numbers.
11. A key that arrives in parts within a second never runs another key's command, apart from Esc's, and none of its later bytes is typed into a field. This doesn't cover a key with Alt, which a terminal sends just as it sends Esc and then the plain key.

## Other rules
These are the ones that SPEC.md and README.md don't give.

### Pages and tunes
- A height is 1 to 999 lines, a page has 10 to 999, and the first page is 1 to 9999.
- A first page that's on the right stays blank if the first piece needs two pages.
- Readings are kept from crossing a turn, as hymns are.
- Sections run on, with no heading or new page. Their themes are running heads that take no lines.
- Of the hymns on a spread that share a tune, the first prints it, even if they're on the same page.
- Keep tunes whole takes yes or no, in any case, and refuses anything else, even a blank. It's no for a book.json that doesn't have it.
- A tune that exactly fits the rest of a page counts as whole. A hymn that's moved down for its tune can still lend it.

### Names
- A theme or a tune that's typed or imported takes the spelling that the book already has. Matching ignores case, extra spaces, full stops, apostrophes (' ‘ ’ ʼ) and the invisible characters that the index ignores, such as a zero-width space or a soft hyphen. Accents and other signs tell names apart, and so does a missing space, as in "St.Anne".
- A name with a control character, or a mark that changes the direction of text, is refused.
- A saved book that spells one name in two ways has two names. There, a name that's typed exactly as one of them keeps that spelling, and any other match takes the first in the running order. The hymn that's being edited counts for both. If no other hymn has a matching name, it's spelled as it's typed.
- A blank Tune lines takes the height of the tune's first use, not counting the hymn that's being edited.

### Moving and editing
- A section runs from its first hymn up to the next section's first hymn, whatever Theme its readings were imported with. Readings at the very front are in no section, and stay as they are when sections are moved or arranged.
- A hymn moves only within its section. Editing its theme takes it to the nearer end of that section, or starts a new one. If it lands just before a reading, that reading joins its section.
- Pinning or unpinning is one step of undo. A pin is saved with its piece, stays with it through edits and moves, and isn't in the plan. A piece that's added is unpinned.
- A blank first page is a gap, which g finds at the first piece. A hymn fits a gap if its words do and its setting is printed before the gap on that spread. Any lines that it would skip to keep its own tune whole count as part of it.
- f passes over any place that would leave the order as it is, because the piece would pass only identical ones. A pinned piece isn't identical to an unpinned one.
- Undo doesn't outlast the run.

### Arranging
- An arranged section still begins with a hymn. On a reading at the very front, o says "This reading isn't in a section."
- An order is shorter if the book ends earlier, by page and then by line. For o, it's also shorter if the book ends at the same place and the section ends earlier.
- The same book and key give the same order on any machine. With more than seven pieces, pressing the key again may find a shorter one.
- O ends by going through the sections once, and putting back each one whose new order doesn't help the book to end earlier.
- A shorter order keeps the same piece selected, and its figures are reported for the whole book. If there's none, the message is "No shorter order was found.", and undo and redo are left as they were.
- o and O take under 2 seconds on 650 hymns, and under 15 on 5,000. They and * do nothing in an empty book, or while a piece is being carried.

### Importing
- Sections come in the order that their themes first appear, and keep the list's order inside. The row of a reading whose Theme matches any hymn's counts for the order of sections, but not for the theme's spelling. Any other reading goes after the last section so far.
- A list is refused whole if a row is wrong or short, if a line ends in CR alone, or if a column that's read is there twice. Pinned may be in any case, and anything but yes, no or blank makes the row wrong.

### The index, the screen and the keys
- The index goes word by word, ignores case, accents, punctuation and invisible characters, and counts "A" and "The". Letters such as ø and æ come after z. Only a space or a dash parts two words.
- The status line names all of a tune's other hymns, and adds the height of any setting that differs from the selected hymn's. It wraps onto three rows at most, and so does a message there.
- A range of five-digit pages is cut short on the screen, but not in the plan. So is a pinned hymn's five-digit number.
- The second that's allowed for a slow key starts again at each of its parts, and doesn't count time that's spent saving or searching.

### Saving
- Only one run of the program can have a folder open. A book.json that can't be read, or in which a theme's hymns aren't together, is refused and left alone.
- No key waits for its own save, but a change is in book.json within a second, whatever keys follow it, and before Ctrl-Z suspends the program. An altered page-plan.txt is saved over at the next change.
- A backup has the bytes of whatever is in book.json, unless that's the book that was last read or saved, in any spacing, or what a failed save of ours left there. If the file can't be read or backed up, it's left alone and the save has failed. Trying again doesn't make a second backup. The latest is named on the screen for the rest of the run, and in a message at exit.
- A backup or a rescue takes the lowest free number from 1.
- The last save writes a missing book.json, and a missing or altered page-plan.txt, again. If book.json holds something else by then, and there's no change left to save, it's left alone and the last save has failed.
- If the last save fails, the exit code is 1, unless a signal ended the run. The book is rescued if book.json doesn't have it or can't be read, and the message names the new file. If book.json does have it, as when only the plan couldn't be saved, the book is printed instead.
- SIGTERM or a closed terminal ends a search at once, and leaves the order as it was. Keys that haven't been handled by then are dropped. The last save comes before the terminal is put back, and has until five seconds after the first signal to finish.

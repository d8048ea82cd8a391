# Reviews

## 2027-01-07, of 82d9abb
I found three bugs. None breaks the spec's three rules, or the rules for keeping tunes whole.

### What I tried
All of it was in the built program, on a terminal.

- About 5,000 random books, most with tunes kept whole, against a model written from NOTES.md. It checked every line of the page plan, the index's numbers and pages, g, f, and undo after random keys. For up to seven pieces, it held o and O against every order. Nothing differed, and nothing panicked.
- O on 650 and 5,000 hymns, in 13 shapes of book each. The slowest took 0.8 and 6.8 seconds, which are inside the limits.
- A book.json that's cut short, replaced or linked, a folder that's renamed or swapped, a second copy of the program, signals, and a closed or frozen terminal.
- About 25 odd lists, the same piece twice, pasting, the mouse and small screens.

### Bugs, worst first
**1. A change that's made just before O isn't saved until the search ends, and can be lost.** This needs a very large book.

- Input: import hymns n = 1 to 5,000, in sections of 25. Hymn n has 22 + (n³ mod 29) lines and the 10-line tune "Tune k", where k is n mod 18. After each hymn is a reading of 1 + (n mod 9) lines. Open the book, press D, press O 0.15 seconds later, and close the terminal half a second after that.
- Right: hymn 1 is gone from book.json. NOTES.md says that changes are saved twice a second and at exit, and that we're told when work couldn't be saved. README.md allows this loss only for a frozen terminal.
- Seen: the screen said "Removed", but hymn 1 is still in book.json. SIGTERM loses it too, and prints "stopped: the grace period after a signal ran out", with nothing about the book. If the program is left alone, the removal reaches the disk after 6 seconds. Without the readings it takes 3 seconds, and survives closing the terminal. With 650 hymns it takes 0.6.

**2. An invisible character splits a section, and stops a tune from being shared.**

- Input: import A, Advent, 20 lines, Slane 8; B, Easter, 20; and C, Advent, 20, Slane 8. C's theme and tune each end in a zero-width space, U+200B, as text pasted from a web page may.
- Right: one Advent section, so the order is A, C, B, and C is sung to the tune at 1. A theme's hymns stay together, and matching ignores extra spaces. NOTES.md lets "other signs" tell names apart, but nobody can see this one, and the index already ignores it.
- Seen: the order is A, B, C, with no warning. The screen and the plan have two sections that both read "Advent", and Slane isn't shared. A soft hyphen, U+00AD, inside a theme also makes a new section.

**3. f says "Moved into a gap" and moves nothing, if the next piece is an identical one.**

- Input: import the hymn A, 30 lines; the reading Amen, 5; the same reading again; and the hymns B, 60, and C, 60. The hymns have one theme. Select the first Amen, and press f three times.
- Right: by the second press, Amen is in the 20-line gap after B. That's what happens if the other reading is called Gloria.
- Seen: it says "Moved into a gap. The waste was 20, and is now 20." The order and the selection stay as they were, so it never reaches that gap, and u says "There's nothing to undo."

### For the owner to decide
README.md or NOTES.md allows each of these. I tried them, and they could hurt.

- **Corrections to page-plan.txt are erased, with no copy or warning.** Just opening the book does it, within a second, which is sooner than NOTES.md says. The last ticket speaks of correcting the plan by hand. And if book.json is missing, opening the folder replaces the plan, which may be the last record of the order, with an empty one.
- **Closing the window can lose a meeting's work unseen.** Make a change and let it be saved, have something else replace book.json, and close the terminal. Our book is printed where nobody can read it, and the folder has no copy. Should it be kept in a file?
- **Someone else's book.json is erased if it arrives during a save.** I timed it to land there, and no copy was kept in 10 tries of 10.
- **A frozen terminal loses the last change if the program is stopped at once.** If it was stopped 1.5 seconds after it froze, the change was saved.
- **O can put a Christmas reading among the Advent hymns.** Import A 30 and B 70, on Advent; and then the reading Luke 2, of 10 lines, C 10 and D 70, all on Christmas. O gives A, Luke 2, B, C, D, since a reading before its theme's first hymn is in the section before. For the same reason, ] takes it along with Advent.
- **Full stops are ignored between digits too.** The themes "1.11" and "11.1" become one section, and the tunes "Tone 1.1" and "Tone 11" become one tune, so singers could be sent to the wrong music.
- **Keeping a tune whole can leave a whole page blank.** For A 30; B 50, Slane, the ticket's words put B on page 3. The program puts it on page 4 and wastes 50 lines, so that it has no page turn. I think that's right, since the spec's rule comes first.

# Reviews

## 2027-01-07, of 82d9abb
I found three bugs. None breaks the spec's three rules, or the rules for keeping tunes whole.

### What I tried
All of it was in the built program, on a terminal.

- About 5,000 random books, most with tunes kept whole, against a model written from NOTES.md. It checked every line of the page plan, the index's numbers and pages, g, f, and undo after random keys. For up to seven pieces, it held o and O against every order. Nothing differed, and nothing panicked.
- O on 650 and 5,000 hymns, in 13 shapes of book each. The slowest took 0.8 and 6.8 seconds, which are inside the limits.
- A book.json that's cut short, replaced or linked, a folder that's renamed or swapped, a second copy of the program, signals, and a closed or frozen terminal.
- About 25 odd lists, the same piece twice, pasting, the mouse and small screens.

### Bugs, worst first
**1. A change that's made just before O isn't saved until the search ends, and can be lost.** This needs a very large book.

- Input: import hymns n = 1 to 5,000, in sections of 25. Hymn n has 22 + (n³ mod 29) lines and the 10-line tune "Tune k", where k is n mod 18. After each hymn is a reading of 1 + (n mod 9) lines. Open the book, press D, press O 0.15 seconds later, and close the terminal half a second after that.
- Right: hymn 1 is gone from book.json. NOTES.md says that changes are saved twice a second and at exit, and that we're told when work couldn't be saved. README.md allows this loss only for a frozen terminal.
- Seen: the screen said "Removed", but hymn 1 is still in book.json. SIGTERM loses it too, and prints "stopped: the grace period after a signal ran out", with nothing about the book. If the program is left alone, the removal reaches the disk after 6 seconds. Without the readings it takes 3 seconds, and survives closing the terminal. With 650 hymns it takes 0.6.

**2. An invisible character splits a section, and stops a tune from being shared.**

- Input: import A, Advent, 20 lines, Slane 8; B, Easter, 20; and C, Advent, 20, Slane 8. C's theme and tune each end in a zero-width space, U+200B, as text pasted from a web page may.
- Right: one Advent section, so the order is A, C, B, and C is sung to the tune at 1. A theme's hymns stay together, and matching ignores extra spaces. NOTES.md lets "other signs" tell names apart, but nobody can see this one, and the index already ignores it.
- Seen: the order is A, B, C, with no warning. The screen and the plan have two sections that both read "Advent", and Slane isn't shared. A soft hyphen, U+00AD, inside a theme also makes a new section.

**3. f says "Moved into a gap" and moves nothing, if the next piece is an identical one.**

- Input: import the hymn A, 30 lines; the reading Amen, 5; the same reading again; and the hymns B, 60, and C, 60. The hymns have one theme. Select the first Amen, and press f three times.
- Right: by the second press, Amen is in the 20-line gap after B. That's what happens if the other reading is called Gloria.
- Seen: it says "Moved into a gap. The waste was 20, and is now 20." The order and the selection stay as they were, so it never reaches that gap, and u says "There's nothing to undo."

### For the owner to decide
README.md or NOTES.md allows each of these. I tried them, and they could hurt.

- **Corrections to page-plan.txt are erased, with no copy or warning.** Just opening the book does it, within a second, which is sooner than NOTES.md says. The last ticket speaks of correcting the plan by hand. And if book.json is missing, opening the folder replaces the plan, which may be the last record of the order, with an empty one.
- **Closing the window can lose a meeting's work unseen.** Make a change and let it be saved, have something else replace book.json, and close the terminal. Our book is printed where nobody can read it, and the folder has no copy. Should it be kept in a file?
- **Someone else's book.json is erased if it arrives during a save.** I timed it to land there, and no copy was kept in 10 tries of 10.
- **A frozen terminal loses the last change if the program is stopped at once.** If it was stopped 1.5 seconds after it froze, the change was saved.
- **O can put a Christmas reading among the Advent hymns.** Import A 30 and B 70, on Advent; and then the reading Luke 2, of 10 lines, C 10 and D 70, all on Christmas. O gives A, Luke 2, B, C, D, since a reading before its theme's first hymn is in the section before. For the same reason, ] takes it along with Advent.
- **Full stops are ignored between digits too.** The themes "1.11" and "11.1" become one section, and the tunes "Tone 1.1" and "Tone 11" become one tune, so singers could be sent to the wrong music.
- **Keeping a tune whole can leave a whole page blank.** For A 30; B 50, Slane, the ticket's words put B on page 3. The program puts it on page 4 and wastes 50 lines, so that it has no page turn. I think that's right, since the spec's rule comes first.

## 2027-01-07, a second review, of 5b156a6
I found one more bug, which needs a slow connection. The code is the same as in the review above, so its three bugs are still open. Nothing that I tried broke the spec's three rules.

### What I tried
All of it was in the built program, on a terminal. I looked mostly at the screens, the keys and editing.

- 600 random sessions of 80 commands, against a model: carrying, the brackets, the three forms, removing, pins, the index, undo and redo. After each command it checked the summary, every row of the running order, and the strip's captions and waste. Nothing differed.
- o or O on 1,600 random books of 8 to 60 pieces, with pins, tall hymns and tunes kept whole. The pins, the sections, the selection and the reported figures were right, and nothing panicked.
- 400 books that had been saved by each of two earlier builds, c934bb4 and 2805f0a. All kept their order and numbers, and those from 2805f0a kept their whole plan.
- Hand edits to book.json, such as unknown or repeated fields, and first lines in other scripts. Odd command lines, pipes, Ctrl-Z in a real shell, and resizing during a carry or a form.
- Keys that are held down, typed ahead or delayed. In 5,000 hymns, holding ↓ for 6 seconds in a search leaves the index 10 seconds behind. Esc and then a letter, typed while O is searching, are both ignored. Neither lost any work.

### Bug
**1. If ← reaches the program in two parts, it moves a section and removes a hymn.** The key is three bytes, Esc [ D, and a poor remote connection can hold some of them up. That should be rare, and I made the delay myself.

- Input: import examples/hymns.csv, and select hymn 6, "Of the Father's love begotten". Send the byte Esc, and 0.1 seconds later the bytes `[D`. A delay of 0.06 seconds is enough, and 0.03 isn't.
- Right: the selection goes back a spread, or at worst nothing happens. Nobody asked to change the book.
- Seen: Christmas is now before Advent, the hymn is removed, and the book is saved that way. The status line says "Removed" until the next key, and says nothing of the section. The u that it offers brings back only the hymn, so it takes a second u to mend the order. After quitting, neither can be undone.

### For the owner to decide
README.md or NOTES.md allows each of these. I tried them, and they could hurt.

- **A real book is too long to be kept by printing it.** Arrange 650 hymns with O and let that be saved, have something else replace book.json, and press q. There's no warning before it quits. It prints 6,508 lines, and tmux, with its usual 2,000 lines of history, kept only the last 190 hymns. Output can't be sent to a file, since the program then won't start. Our order is left only in page-plan.txt, which is replaced the next time that the folder is opened. So this can lose work even if the window stays open.
- **Adding a hymn can take a reading from the section before.** In examples/hymns.csv, with hymn 1 selected, add "Silent night", Christmas, 24 lines. It lands before "Isaiah 40", which closed Advent and is now in Christmas. o then puts that reading after two Christmas hymns. NOTES.md gives this rule for editing a theme, but not for adding a hymn.
- **Correcting a theme's capitals or apostrophe does nothing, with no message.** Import two hymns on "lords supper", and edit each one's theme to "Lord's Supper". The form closes as if it had worked, and both are still on "lords supper", which is the running head.
- **Ditto marks in a list that's typed by hand drop a hymn, with no warning.** Under `First line,Theme,Lines,Author`, take the rows `A,Praise,20,Watts`, `B,Praise,20,"`, `C,Praise,20,"` and `D,Praise,20,Wesley`. The book has A, B and D. That's how CSV is read, as C's row is inside the quotes, and a spreadsheet wouldn't write it.
- **A search finds words only if they're next to each other.** The hint says "words of a first line", but `amazing sweet` doesn't find "Amazing grace! how sweet the sound". A member could think that the hymn is missing, and add it again.
- **Ctrl-C keeps a trial move.** Pick up hymn 1, press ↓ twice, and then Ctrl-C. It's saved as hymn 3, though it was never put down, and there's no undo in the next run.

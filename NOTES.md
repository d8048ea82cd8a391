# Notes

## Open questions
The spec is silent on these. Each says what the program does for now.

- **Does a hymn's height include its tune?** Yes. A hymn with a tune also says how many of its lines the tune takes, and that's what sharing saves.
- **Must hymns that share a tune be on opposite pages?** No. The same spread is enough, even the same page.
- **May a hymn run from a left-hand page onto the right?** Yes, at any line, since nobody has to turn a page.
- **Does a section need a heading or a new page?** No. Sections run on, and their themes are running heads that take no lines.
- **What about a hymn that's taller than two pages?** It's laid out with as few turns as it can have, and flagged. A hymn that crosses a turn neither borrows a tune nor lends one.

## Rules that must always hold
1. Nobody turns a page during a hymn that fits on two facing pages.
2. A tune is left out only when it's printed on the same spread as the whole hymn.
3. Hymn numbers run 1, 2, 3 without gaps, and the index lists every hymn once, under its number.
4. Nothing is printed on top of anything else, and the waste that's shown is the space that's really blank.
5. Moving things never loses, repeats or alters a hymn, and the hymns of a theme stay together.
6. Work that was saved is never lost, and we're told when it couldn't be saved.

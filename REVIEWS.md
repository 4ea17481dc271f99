# Reviews

## 2027-01-06, at 07ed22f

### Bug: a book that's copied over during a game is written over, without a word
    echo eeneesseesnenesneee | tmp/main --week 42 --book backup     # a gold star for Monday
    { sleep 1; cp backup mine; echo look; } | tmp/main --week 7 --book mine
    echo book | tmp/main --book mine

- **Right:** the second game stops at `look` with `can't use` and exit 1, and `mine` keeps week 42 and its gold star. NOTES.md says that a book that's "replaced during a game" stops it, "rather than write over what's there". That does happen if the book is put there with `mv`.
- **Seen:** the second game answers `look` and exits 0. The third opens week 7, and says `Nothing in the book yet.` The book that was put back is gone from `mine`, with its best and its unfinished week. With `echo 'Dear diary' > mine` in place of the `cp`, that text is lost in the same way.

### For the owner to decide
- **A game that carries on can put Mother in two places.** Type `s`, `stool`, `s` with `--week 42 --book mine`, and start again. The opening says "Your mother is upstairs", and the Mother line "just outside the door". NOTES.md rules that out, but the twelfth case in examples.jsonl asks for such an opening, so one of them has to give. Wednesday's opening likewise has the cat "asleep" while he's playing.
- **Maud and the warnings ignore a chalk mark,** as NOTES.md says. On Friday of week 42, after `eneeess`, `chalk` and `e`, both the shout and the hint say to go back to the stool, though `back` has a quiet way on. A player who obeys walks it all again, which is what chalk was meant to save.
- **`--afresh` turns Maud's answer into a gold star,** as NOTES.md says. On Monday of week 42, take a hint and a wrong note, start again with `--afresh`, and type `eeneesseesnenesneee`: gold star. It's also a way to make Mother forget, at the cost of the week.
- **A book that's cut down to nothing opens as a new one,** as README.md says, so that loss of every best goes unreported. Any other cut is refused.
- **The build from before chalk calls today's book "cut short or damaged".** It leaves the file alone, but a player might throw a good book away.

### Tried, with nothing wrong
- 170 random games (30,000 lines, 628 ways out) against a separate model in Python. It checked the place, the coming notes, the calls, Mother, the warnings, hints, `undo`, `chalk`, `back`, scores and bests. Each game was killed and taken up from its book about every tenth line, and still answered as one that never stopped.
- The book: every cut, a doubled file, links (chained, dangling and looping), odd and 255-byte names, its mode and owner, the book as the game's own input or output, 400 signals while saving, four games starting at once on a missing book, and a book from before chalk.
- CR LF, tabs, NUL and other odd text, near misses of `back` and `undo N`, options out of range, the game piped into itself, and a chalk mark ten million steps from the stool (4 seconds to open, go back and get a hint).
- Not tried: a file or folder without permission, since the review ran as root, and a failing disk.

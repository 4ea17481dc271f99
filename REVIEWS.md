# Reviews

## 2027-01-06, at 07ed22f

### Bug: a book that's copied over during a game is written over, without a word
    echo eeneesseesnenesneee | tmp/main --week 42 --book backup     # a gold star for Monday
    { sleep 1; cp backup mine; echo look; } | tmp/main --week 7 --book mine
    echo book | tmp/main --book mine

- **Right:** the second game stops at `look` with `can't use` and exit 1, and `mine` keeps week 42 and its gold star. NOTES.md says that a book that's "replaced during a game" stops it, "rather than write over what's there". That does happen if the book is put there with `mv`.
- **Seen:** the second game answers `look` and exits 0. The third opens week 7, and says `Nothing in the book yet.` The book that was put back is gone from `mine`, with its best and its unfinished week. With `echo 'Dear diary' > mine` in place of the `cp`, that text is lost in the same way.

### For the owner to decide
- **A game that carries on can put Mother in two places.** Type `s`, `stool`, `s` with `--week 42 --book mine`, and start again. The opening says "Your mother is upstairs", and the Mother line "just outside the door". NOTES.md rules that out, but the twelfth case in examples.jsonl asks for such an opening, so one of them has to give. Wednesday's opening likewise has the cat "asleep" while he's playing.
- **Maud and the warnings ignore a chalk mark,** as NOTES.md says. On Friday of week 42, after `eneeess`, `chalk` and `e`, both the shout and the hint say to go back to the stool, though `back` has a quiet way on. A player who obeys walks it all again, which is what chalk was meant to save.
- **`--afresh` turns Maud's answer into a gold star,** as NOTES.md says. On Monday of week 42, take a hint and a wrong note, start again with `--afresh`, and type `eeneesseesnenesneee`: gold star. It's also a way to make Mother forget, at the cost of the week.
- **A book that's cut down to nothing opens as a new one,** as README.md says, so that loss of every best goes unreported. Any other cut is refused.
- **The build from before chalk calls today's book "cut short or damaged".** It leaves the file alone, but a player might throw a good book away.

### Tried, with nothing wrong
- 170 random games (30,000 lines, 628 ways out) against a separate model in Python. It checked the place, the coming notes, the calls, Mother, the warnings, hints, `undo`, `chalk`, `back`, scores and bests. Each game was killed and taken up from its book about every tenth line, and still answered as one that never stopped.
- The book: every cut, a doubled file, links (chained, dangling and looping), odd and 255-byte names, its mode and owner, the book as the game's own input or output, 400 signals while saving, four games starting at once on a missing book, and a book from before chalk.
- CR LF, tabs, NUL and other odd text, near misses of `back` and `undo N`, options out of range, the game piped into itself, and a chalk mark ten million steps from the stool (4 seconds to open, go back and get a hint).
- Not tried: a file or folder without permission, since the review ran as root, and a failing disk.

## 2027-01-06, second review, at accf5ba
This one looked where the first didn't. The bug above is still there.

### Bug, minor: a start that fails can leave an empty book where there was none
With no file called `mine`, make the lock fail, as on a network disk that has no locks:

    strace -o /dev/null -e inject=flock:error=ENOLCK tmp/main --book mine < /dev/null

- **Right:** `can't use`, exit 1, and still no `mine`. Rule 14 in NOTES.md says that a failure "leaves the file as it was", and this isn't its one exception. test/practice_book.sh asks the same of a missing book whose first write fails.
- **Seen:** `can't use` and exit 1, but `mine` now exists, with 0 bytes. One failed `fstat` or `newfstatat` while the book is being opened can do it too. Nothing is lost, and the empty file opens as a new book.

### For the owner to decide
- **Some houses can be left without getting past the first bar,** as NOTES.md allows, though SPEC.md has you "stepping out your piece". That's 66 of the 999 Mondays, week 1 among them, and the Wednesdays of weeks 37 and 457. It can earn a gold star: `eeeeseeseenneee` on Monday of week 97.
- **Looking at your bests starts a week.** After Saturday's report, `echo book | tmp/main --book mine` begins a random week, which NOTES.md counts as unfinished. `--book mine --week 42` is then refused until you add `--afresh`, though no step was taken.
- **Saturday's report can be lost.** If the game is killed between saving Friday's way out and printing it, the next start begins a new week, and the report is never shown. The bests are kept.
- **Only one kind of hint can be typed back with its full stop.** `Undo 3 steps.` works, but `e e n e.` isn't understood. It moves nothing.

### Tried, with nothing else wrong
- All 4,995 houses, each read from its printed map and solved by a separate search in Python. Every such way earned a gold star, which was still in the book after Saturday's report and a new start. No two maps are alike, no house with a cat can be left quietly without him, and no line was over 79 columns when every week was walked a step at a time.
- A failing disk, in the built game: 1,444 runs with an error (once, or from then on) or a kill at each open, stat, read, write, lock, sync, rename and close, for a used, an empty and a missing book. No book was damaged, a failure only kept the new save in rule 14's exception, and the next start cleared away a killed game's draft.
- Permissions, with root's override dropped: a read-only or unreadable book or folder, and a book or folder that's made read-only during a game.
- A folder renamed and a link moved or removed during a game, closed standard streams, output to a full disk, and 3,000 saves with only 20 files allowed open.
- A terminal (Ctrl-D in mid-line, erase, an arrow key, closing it), and the 22 given cases.
- Not tried: a real power cut, or a real network disk.

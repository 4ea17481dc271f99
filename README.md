# The Floorboards Know the Tune

This is a puzzle game for the terminal. You're meant to be practicing the piano, your friends are under the window, and your mother will notice the moment the music stops. Luckily, every floorboard creaks a note, so you can sneak out by walking your piece. A week has five houses, from Monday to Friday, and each is stranger than the last.

## Starting the game
The game reads and prints whole lines, and needs 80 columns and UTF-8. Build it with the Stet toolchain, and start it in one of these ways:

    stet build                             # writes tmp/main
    tmp/main                               # plays a random week
    tmp/main --week 42 --day wednesday     # weeks 1 to 999 always get the same houses
    tmp/main --book mine                   # keeps your place and your bests in the file mine

## Getting out of your first house
Run `tmp/main --week 42`. After a few lines of welcome, you'll see Monday's house:

     ┌───────────┬───────────┐   [ ] you
     │ ♫ C G E E │ D D C C D │    ♫  the keys
     │[D]G E G G │ D F D C D >    >  the way out
     │ F E G G F E E E D D A │
     │ G D D F D F G E G A G │
     │ E F A F E │ E E A G D │
     └───────────┴───────────┘
    Coming  G E E | F D D * | C D E F | G G * G | G E E | F D * D
    Again   G E E  (bar 1 from its start)
    Call    * on step 7 from here, then every 7 steps
    Mother  upstairs, suspecting nothing

You step north, east, south and west with `n`, `e`, `s` and `w`, as many to a line as you like. **Coming** shows the notes that you have to step on, so type `ee` to play G and E.

The tune wants a second E, and there's none beside you. But you may always go back to the start of the bar, which **Again** shows. Type `nee` to play G E E from the beginning:

    Mother: "That's it, dear. Slowly, and get it right."
     ┌───────────┬───────────┐   [ ] you
     │ ♫ C G E[E]│ D D C C D │    ♫  the keys
     │ D G E G G │ D F D C D >    >  the way out
     │ F E G G F E E E D D A │
     │ G D D F D F G E G A G │
     │ E F A F E │ E E A G D │
     └───────────┴───────────┘
    Coming  | F * D D | C D E F * | G G G | G E E * | F D D | C D E
    Again   G E E  (bar 1 from its start)
    Call    * on step 2 from here, then every 7 steps
    Mother  upstairs, suspecting nothing

If you can't see how to go on, type `hint`:

    Great-Aunt Maud's portrait murmurs: "I always went s s e e."

Type `s s e e.` just as she gives it. That plays the bar once more, and your friends' call hides the F on the way. Then type `snenesneee` to cross the hall:

    You slip out by the front door, and are picked second from last.
    Upstairs, your mother sighs happily at the pause. Nobody suspects a thing.

Tuesday's house comes next, and `quit` ends the game.

## The rules
- Each step has to land on the first note of Coming, or on the first note of Again. If they're the same note, the step carries on with the tune, unless you put `r` before it to go back.
- On a step marked `*`, your friends are calling. You can tread anywhere, and the tune waits.
- Any other note sends the tune back to the top and brings Mother nearer. You stay where you stand after the first two, and are told if that leaves no quiet way on. The third brings her in, so you begin the house again, and she remembers it for the rest of the day.
- Later days bring silent rugs (`~`), a cat (`&`) who buys five steps of anything once he's shoved onto the keys, loose boards that sound twice (small letters), and wardrobes that lead to each other (digits).

A *quiet way out* is a series of steps that gets outside with no wrong note. Every house has one.

| Command | What it does |
|-|-|
| `undo` | It takes back a step, but not a wrong note. `undo 3`, `undo 3 steps` and `uuu` take back three. |
| `stool` | It takes you back to the piano to begin again. |
| `chalk` | It marks the place where you are, instead of any earlier mark. The mark isn't drawn on the map. |
| `back` | It returns you to your chalk mark as often as you like, even after `undo`, `stool` or a wrong note. |
| `hint` | Maud gives the next few steps, or says how far to go back. |
| `book` | It lists your best go at each house, if you have a practice book. |
| `look` | It shows the house again. |
| `help` | It lists the commands and the rules. |
| `quit` | It ends the game, as the end of the input does. |

After `back`, the tune, the calls, the cat and what you can undo are as they were when you chalked. None of these commands moves Mother or makes her forget. The mark is rubbed out only when you get out of the house, or are caught. If there's a quiet way out from it, Maud and the warnings of a dead end send you there in place of the stool.

## The practice book
Without `--book FILE`, nothing is saved or scored. With it, the game is saved before the opening and each reply are printed, so you can stop however you like. A missing or empty FILE is a new book.

If the book has an unfinished week, you carry on just where you were, with your chalk mark, and Mother remembers everything. The opening then has only the title, the day's heading and "You find your place in the practice book." above the screen. `--week` may name only that week, and `--day` only the day that you began on or are on now. `--afresh` drops the unfinished week, and keeps your bests. After Saturday's report, the next start begins a week as usual.

Each way out gets a score:

    Today: 21 steps (Maud 19), 0 wrong notes, 1 hint

Steps run from the stool through the way out. Wrong ones count, but bumps, undone steps and those before your last `stool` or catch don't. `back` puts the count back to what it was when you chalked. Maud's number is the length of the shortest quiet way out. Wrong notes and hints are the whole day's, and if you match Maud with neither, you get a gold star. The book keeps your best go at each house, which is the one with the fewest wrong notes, then the fewest hints, and then the fewest steps.

### If the book can't be used
| Exit code | On standard error | Why |
|-|-|-|
| 2 | `unfinished` | `--week` or `--day` doesn't fit the unfinished week. |
| 2 | `--afresh needs --book` | There's no book to begin afresh in. |
| 1 | `not a practice book` | FILE is something else, or is cut short or damaged. |
| 1 | `can't use` | FILE can't be read or written, or its folder can't be written, or it was changed during the game. |
| 1 | `in use` | Another running game has it open. A killed game doesn't count. |

Each of these leaves FILE as it was, or missing if it was missing. Only a disk that fails again while the game clears up can leave an empty FILE where there was none, or the save that failed (rule 14 in NOTES.md). A kill or a failing disk can also leave a hidden draft beside FILE, which the next save removes.

If you copy over FILE, edit it, empty it or remove it while the game waits, the game stops at your next line with no reply, and FILE stays as you left it. Each save compares every byte just before it puts a new file in the old one's place. So a change can still be lost if it's made in the instant between those two steps, or by a program that opened FILE before a save and only writes to it afterward.

## What's proved
The proofs hold in every house, and begin once a line has been read as a command. They don't say that the game can't crash or hang. `stet prove --list-claims` gives their exact words.

- **Steps.** A step lands where the rules say. The step outside is never wrong. Any other is wrong exactly when no call or cat hides it, and it's silent or sounds something other than the next note or the first of the bar. The tune, the calls and the cat's music move on as they should, and the list of notes that Coming is written from is right.
- **Mother.** Each wrong note brings her one stage nearer and adds one to the day's count, and the third starts the house again. Once she has heard one, the Mother line doesn't have her "suspecting nothing" that day. The way out and Saturday's report are given the same count.
- **Commands.** A question or a bump moves nothing. `undo` takes back just the steps asked for, as far as the last wrong note or `stool`. `stool` puts back the start of the house, and `back` puts you exactly where you chalked. None of those three moves Mother or changes the day's counts. A chalk mark lasts until you make another, get out or are caught.
- **Advice.** A hint gives steps exactly when there's still a quiet way out. If it says to undo, that many steps lead back to such a way, and one fewer wouldn't. After a shout, you're told that there's no quiet way on exactly when Mother hasn't come in and there's none. A warning follows the screen exactly when no step is safe. When a hint or one of those warnings has to choose between the stool and your chalk mark, it chooses the mark exactly when that has a quiet way out.
- **Scores.** Maud's number is the length of a shortest quiet way out. A score earns a gold star exactly when its steps are such a way, and it counts no hint and no wrong note. While a game runs, no best is lost or replaced by a worse one.
- **Stopping.** A game that has a book's file prints no opening or reply until it has saved. In an unfinished week, a game that's taken up from its book's bytes is just as it was left.

## What's checked as the game runs
Some rules hold because the game checks its own answer each time, and it's proved that only an answer that passes is used. Before a house is offered, a quiet way out of it is found and replayed. The house is also retuned or thrown away until every quiet way out goes back over a bar, and has at least as many steps as the piece has notes. Likewise, a hint's steps begin a shortest quiet way out that has been replayed first.

## What's only tested
- **The houses.** A script builds all 4,995, to see that the builder always finishes and that no map has changed. Examples check that each plan is read as it's drawn, that each day has a longer piece and a new oddity that can't be avoided, and that the cat's music lasts five steps.
- **The words.** Reading commands and options is only tested, and so is nearly all the wording: the map, the shouts, the hints, the scores, the report and the story. Coming, Again and Call are compared with a separate version at every note of every piece. In generated games, a player who reads only the screen checks that each step does what was shown, that hints can be typed back, and that advice names the right place. Those games also check that "no quiet way on" comes only after a shout, and that nothing misplaces Mother, nor an opening the cat.
- **What goes in the book.** Examples check that `--book` gives the game its file, and that it carries on just when it should. They also check that a score gets the day's real counts and is kept under its own house, that bests outlast Saturday and `--afresh`, and that older books still open.
- **The book's file.** No proof reaches writing, reading or locking it. Simulations try a kill, a power cut, a failing disk and a rival game at each file operation. Other tests cut or damage a book at every byte, and change it during a game. A script tries kills, rivals and changes on a real disk, but nobody has tried a real power cut or a network disk.
- **Speed.** A script opens a book with a million steps to undo, and goes back to a chalk mark that far away. slow/full_book.sh opens a book that has all 4,995 houses.

## Working on the code
Before a change lands, it has to pass `stet prove --thorough` and `stet test --thorough --scripts`. Those don't run slow/full_book.sh. SPEC.md is the brief, and NOTES.md has the rules that must always hold.

| In src/ | What's there |
|-|-|
| music, house, walk, attempt | These are the rules of the tune, of a step and of one try at a house. |
| solver, builder, days | The solver finds ways out, and the builder tunes each day's floor plan. |
| command | It reads what the player types. |
| screen, story, diary, remarks, wording | These make the text. |
| game, game_walk, game_score, game_book | The game answers each command. Its parts walk a line of steps, score a way out, and turn a game into a book and back. |
| score, book | These are what's saved. The folder saved/ records their layout, so that later builds can still read it. |
| main, book_file | Only these do any input or output. |
| game_spec, route, solver_proof | These are only for the proofs. |

A module's tests are beside it, and the files named main_*.tests run the whole program on a simulated machine. player.tests is the generated player, week_42.tests has the routes that the examples share, and fair_play.tests reads the screen without the game's code. The scripts in test/ run the built game.

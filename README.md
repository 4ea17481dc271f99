# The Floorboards Know the Tune

Sneak out of piano practice by walking your piece on the floorboards, so that your mother thinks you're still playing. It's a puzzle for the terminal, in five houses from Monday to Friday.

    stet build                             # writes tmp/main
    tmp/main                               # a random week
    tmp/main --week 42 --day wednesday     # weeks 1 to 999 always get the same houses
    tmp/main --book mine                   # keeps your place and your bests in the file mine

It reads and prints whole lines, and needs 80 columns and UTF-8.

## How to play
This is Monday of week 42:

     ┌───────────┬───────────┐   [ ] you
     │ ♫ C G E E │ D D C C D │    ♫  the keys
     │[D]G E G G │ D F D C D >    >  the way out
     │ F E G G F E E E D D A │
     │ G D D F D F G E G A G │
     │ E F A F E │ E E A G D │
     └───────────┴───────────┘
    Coming  G E E | F D D * | C D E F | G G * G | G E E | F D * D
    Again   G E E  (bar 1 from its start)
    Call    * on step 7 from here, then every 7 steps
    Mother  upstairs, suspecting nothing

Step with `n`, `e`, `s` and `w`, as many to a line as you like. Here `ee` plays G and E. There's no second E nearby, so `nee` goes back to the start of the bar, and plays G E E. A line of steps may end in one full stop, so Maud's hint can be typed as she gives it.

- Each step has to land on the first note of **Coming**, or on the first note of **Again**. If they're the same, put `r` before the step to go back.
- On a step marked `*`, your friends are calling. It can be anything, and the tune waits.
- Any other note sends the tune back to the top and brings Mother nearer. The third brings her in, and she remembers it for the rest of the day. You stay where you stand after the first two, and are told if that leaves no quiet way on.
- Later days bring silent rugs (`~`), a cat (`&`) who buys five steps of anything once he's shoved onto the keys, loose boards that sound twice (small letters), and wardrobes that lead to each other (digits).

The other commands are `undo`, `stool`, `chalk`, `back`, `hint`, `book`, `look`, `help` and `quit`. `undo 3` takes back three steps, as do `undo 3 steps` and `uuu`. It may end in a full stop, as Maud's hint does.

Before you try a turning, type `chalk` to mark the place where you are. It replaces any earlier mark, and isn't drawn on the map. `back` returns you there as often as you like, even after `undo`, `stool` or a wrong note. The tune, the calls, the cat and what you can undo are as they were when you chalked, but Mother stays where she is and forgets nothing. The mark is rubbed out when you get out of the house, or are caught. If there's a quiet way out from your mark, Maud and the warnings of a dead end send you there in place of the stool.

## The practice book
Without `--book FILE`, nothing is saved or scored. With it, the game is saved before the opening and each reply are printed, so you can stop however you like. A missing or empty FILE is a new book.

- If the book has an unfinished week, you carry on just where you were, with your chalk mark, and Mother remembers everything. The opening then has only the title, the day's heading and "You find your place in the practice book." above the screen. `--week` may then name only that week, and `--day` only the day that you began on or are on now.
- `--afresh` drops the unfinished week, and keeps your bests. After Saturday's report, the next start begins a week as usual.

Each way out gets a score:

    Today: 21 steps (Maud 19), 0 wrong notes, 1 hint

Steps run from the stool through the way out. Wrong ones count, but bumps, undone steps and those before your last `stool` or catch don't. `back` puts the count back to what it was when you chalked. Maud's number is the length of the shortest quiet way out. Wrong notes and hints are the whole day's. Match Maud with neither, and you get a gold star.

The book keeps your best go at each house: fewest wrong notes, then fewest hints, then fewest steps. The command `book` lists them.

| Exit code | On standard error | Why |
|-|-|-|
| 2 | `unfinished` | `--week` or `--day` doesn't fit the unfinished week |
| 2 | `--afresh needs --book` | There's no book to begin afresh in |
| 1 | `not a practice book` | FILE is something else, or is cut short or damaged |
| 1 | `can't use` | FILE can't be read or written, or its folder can't be written, or it was changed during the game |
| 1 | `in use` | Another running game has it open. A killed game doesn't count |

Each of these leaves FILE as it was, or missing if it was missing. Only a disk that fails again while the game clears up can leave an empty FILE where there was none, or the save that failed (rule 14 in NOTES.md). A kill or a failing disk can also leave a hidden draft beside FILE, which the next save removes.

If you copy over FILE, edit it, empty it or remove it while the game waits, the game stops at your next line with no reply, and FILE stays as you left it. Each save compares every byte just before it puts a new file in the old one's place. So a change can still be lost if it's made in the instant between those two steps, or by a program that opened FILE before a save and only writes to it afterward.

## What's proved, and what isn't
The proofs cover calls that return. None says that the game can't panic or hang. A *quiet way out* is a series of steps that gets outside with no wrong note, and without `undo`, `stool` or `back`.

### Proved
One step, in any house:
- It lands on the next tile, or just beyond a wardrobe's twin, and only on floor. Nothing keeps you off that floor but a cat with no keys behind him.
- The step outside is never wrong. Any other counts as wrong exactly when no call or cat hides it, and it's silent or sounds something other than the next note or the first of the bar. The tune then goes to the top.
- A right note moves the tune on by one note, or back to the start of the bar, and a loose board does that twice. Such a step counts as a second try exactly when it doesn't carry straight on. A hidden step leaves the tune where it was.
- Each step counts down to the next call, which hides that one step and starts the count again. Only a shove starts the cat's music, which runs down a step at a time.

The game, once a line has been read as a command:
- `look`, `book`, `help` and a line that isn't understood change nothing, and `hint` only adds one to the day's hints. A line of steps stops at a wall, a wrong note or the way out, and the bump itself changes nothing.
- Each wrong note brings Mother one stage nearer, and adds one to the day's count. The third starts the same house again. The way out records that count for Saturday's report, and starts the next day's house or ends the week.
- Once Mother has heard a wrong note, the Mother line doesn't have her "suspecting nothing" again that day. The line at the way out is made from the same count that's recorded for the report. Putting that count into words is only tested.
- After a wrong note, the line above the map is "There's no quiet way on from here…" exactly when Mother hasn't come in and there's no quiet way out. That no other reply says so is only tested.
- `undo` takes back just the steps asked for, as far as the last wrong note or `stool`. `stool` puts back the start of the house. Neither moves Mother or changes the day's counts of wrong notes and hints.
- `chalk` changes nothing but the chalk mark. `back` puts you exactly where you last chalked, with the same tune, call, cat, steps to undo and steps to score. It doesn't change Mother, the day's counts, which remarks come next or which rooms you've seen. With no chalk mark it changes nothing.
- Being caught rubs out the chalk mark, and each morning begins with none. Nothing else changes it but a new `chalk`.
- Until the game is over, every reply ends with the screen and the Mother line for how things then stand. A warning follows exactly when no step is safe. What else those lines say is only tested.
- The list of notes and hidden steps that **Coming** is written from is right. If it begins with a note, a step onto an ordinary board with that note is never wrong. If it begins with a hidden step, no step is wrong. After such a step the rest of the list moves up by one, unless you shoved the cat, went outside or typed `r`.

The practice book:
- After any reply in an unfinished week, `quit` included, the book holds the whole game: taken up again, it's just as it was, chalk mark and bests too. Choosing whether to carry on is only tested.
- While a game runs, no reply loses a best or replaces it with a worse one. Recording a go keeps the better of it and the old best, and leaves the other houses alone. That the bests are still in the book after Saturday's report, in a new week and after `--afresh` is only tested.
- A score earns a gold star exactly when the steps that it counts are a shortest quiet way out, and it counts no hint and no wrong note. Maud's number is the length of such a way. That a score gets the day's real counts, is recorded under its own house and is printed rightly is only tested.
- If the game has a book's file, it prints no opening or reply until it has saved. That `--book` gives it that file is only tested.
- A book's bytes read back as that book.

None of these proofs reaches the file itself: writing it, reading it and locking it are only tested.

The search and the houses:
- The search finds a quiet way out whenever there is one, and it's a shortest one. So a hint gives steps exactly when there's still a quiet way out.
- If a hint says to undo some steps, undoing them leaves you at a place with a quiet way out, and one step fewer wouldn't do. That its words can be typed back as that number is only tested.
- A hint sends you to the stool or your chalk mark only if undoing all that you can wouldn't help.
- Such a hint, and "There's no quiet way on from here…", choose your chalk mark exactly when there's a quiet way out from it. So does the warning that no step is safe, if there's nothing to undo. `back` then leaves you at a place with a quiet way out. That the first two put their choice into the right words is only tested.
- The builder changes nothing in a day's planned house but the notes of its boards. Calls come every 7 steps, or every 9 from Thursday.

### Checked at run time
These are proved of every house and hint that you're given, but only because the game checks each one first.
- Before a house is offered, a way out with no wrong note is found and replayed.
- A house is also searched for easy ways, and is retuned or thrown away until it has none. So in every week, each quiet way out goes back over a bar, and has at least as many steps as the piece has notes. It may still play only part of the piece.
- A hint's steps begin a shortest quiet way out, which is replayed first.

### Only tested
- That the builder always does return a house, and that no week's maps have changed: all 4,995 houses.
- The text of the Coming, Again and Call lines: at every note of the five pieces, with every timing of the call and the cat, against a version that's worked out from the score alone.
- The map, that a player who reads only the screen can tell what a step will do, that the reason for a shout names the note that was missed, and that nothing said puts Mother in the wrong place: examples, generated games and a few whole weeks.
- That no opening puts Mother or the cat in the wrong place: generated games.
- That each plan is read as it's drawn, that each piece is longer, and that each day adds an oddity: all five days. That a quiet way out can't avoid the new oddity: two weeks.
- That the Mother line, the way out and the report agree with the shouts that a player has counted: generated weeks, with up to seven wrong notes a day.
- That the file is left whole by a kill, a power cut or a failing disk, and as it was by a refusal or a failure, and that two games can't share it: simulated at each file operation, and examples on a real disk. That damage is noticed: every cut and every change of one byte in one book.
- That what's put in the book's place isn't written over: generated changes that keep the file's date, and examples on a real disk.
- That a failed start leaves no book where there was none, and removes nobody else's: simulated with a failure at each file operation, and on a disk with no locks.
- That a book from before there was chalk still opens: one example.
- What `chalk` and `back` say: examples. That the screen after `back` is the one that you chalked at, and that the words of each hint and warning send you there just when they should: generated games too.
- That a book with a million steps to undo opens quickly, and that `back` to a mark that far is quick: test/practice_book.sh. slow/full_book.sh, which the gate doesn't run, does the same for a book of all 4,995 houses.
- That a hint's steps can be typed back as they're given: generated hints.
- That the cat's music lasts five steps: examples.
- Reading commands and options, printing the replies, the words of the Mother line, the shouts, hints and report, and the story: examples.

## The code
In src/, music, house, walk and attempt are the rules. solver finds ways out, and builder tunes the floor plans in days. screen, story, diary and remarks make the text, and game ties them together. score rates a go, book is what's saved, and game_book turns a game into that and back. Only main and book_file do any input or output. saved/ records the book's layout, so that later builds can still read it. route and solver_proof are only for the proofs.

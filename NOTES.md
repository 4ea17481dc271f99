# Notes

## Open questions about the spec
None.

## Rules that must always hold
1. Every house has a way out that arouses no suspicion.
2. I'm never shouted at for the next note of the tune, or for going back to the start of the bar.
3. Any other note that Mother hears brings "From the top!" and brings her nearer.
4. My friends call at regular intervals. A call drowns out exactly one step, whatever I step on.
5. The coming notes and the next call are always shown, and what's shown is true.
6. Nothing moves until I do: a line that isn't understood, a question, a chalk mark or a bump into a wall moves nothing. Only a hint costs anything, and only in the practice book's score.
7. Each weekday's piece is longer than the last, and its house is stranger.
8. After a shout, I'm told that there's no quiet way on exactly when there's none.
9. Once Mother has heard a wrong note, nothing that day says that she suspects nothing, and the number at the way out is the one in Saturday's report.
10. If I type a hint's "Undo N steps" back, I'm at a place with a quiet way out.
11. With a practice book, stopping makes no difference: wherever I stop and carry on, every later reply is what it would have been. So I can't make Mother forget by quitting.
12. A best is never lost or replaced by a worse one.
13. A gold star is only given for a shortest quiet way out with no hint.
14. With a practice book, no opening or reply is printed until it has been saved. A refusal or a failure leaves the file as it was. It makes none where there was none, and removes none that was there before or that another game has open. There are two exceptions. If the disk fails at the very end of a save, and again while the old book is being put back, the game stops with `can't use` and prints nothing more, but the file has that last save. If it fails at a missing book's first save, and again while that's being cleared up, an empty file may stay.
15. `back` always puts me exactly where I chalked, with the same coming notes, call and cat.
16. The game never writes over what I put in its book's place while it waited for my line.
17. Nothing that's said puts Mother anywhere but where the Mother line has her, and no opening puts the cat anywhere but where he is.
18. Whenever I'm advised to go back to my chalk mark, there's a quiet way out from it.

## Other rules
These are the ones that neither SPEC.md nor README.md gives.

### The tune and the house
- The piece needn't be finished before you leave, even if you never get past its first bar. It goes round again after its last note. The way out is open at any time, and makes no sound.
- A bar that's just been finished is still the one that you go back to, until the next bar has begun.
- An `r` never makes a right note wrong. On a loose board, it applies to the first of the two notes.
- Calls come every 7 steps, or every 9 from Thursday. Wrong notes and the cat don't shift them, so a call during the cat's music is wasted.
- The step that shoves the cat is safe. The cat then goes for good, and leaves the rug that it sat on.

### Typing
- A line with a typing mistake takes no steps at all, unless it still spells steps: `wes` and `new` are steps. Steps left on a line after a wall, a wrong note or the way out are dropped.
- `undo N` gives the same reply as N letters `u`. N is written in the digits 0 to 9 alone, as a hint writes it, and is 1 or more, however large. `step` or `steps` may follow, whatever N is.
- A line of steps, or `undo N`, may end in one full stop. `chalk` and `back` have to be alone on their line. Capitals, and extra spaces around words, don't matter.

### What's said
- The reason for a shout names the note that was missed, even if it was a loose board's second.
- "There's no quiet way on from here" comes straight after the shout, and only in that reply. The warning that no step is safe may follow the screen of the same reply.
- After you're caught, it takes three more wrong notes to bring Mother in again. For the rest of that day, whenever she's upstairs, it's "with her door open". Next morning she suspects nothing.
- The line at the way out and Saturday's report count all of the day's wrong notes, and nothing else.
- `undo`, `stool` and `back` put back the calls and the cat, but not the household's remarks, which carry on in their turn. They bring no remarks themselves, and no room is described twice in a day.
- Advice to undo comes before advice to go to the chalk mark, and that comes before the stool even if the way from the stool is shorter. "There's no more to take back" always names the stool.

### The practice book
- A week is unfinished from its opening until Saturday's report, even if you quit or take no step. So a start that only looks at `book` begins a week too.
- If the game is killed between saving Friday's way out and printing it, Saturday's report is never shown. The bests are kept.
- A score counts every hint, whatever Maud answered.
- `--afresh` forgets the chalk mark, hints and wrong notes of the week that it drops, so a way out that was learned from Maud can earn a gold star on a later go.
- A book that's in use or damaged is reported as that, before `--week` and `--day` are compared with it.
- A book from before there was chalk opens with no mark. A build from that time refuses today's books as damaged, and leaves them alone.
- A folder, a pipe or a device gets `can't use`. So does a book that's replaced by `mv` during a game, even with an exact copy. Copying the same bytes into it, or changing only its date, doesn't stop the game.
- The end of the input saves nothing, so it exits with 0 even if the book has been changed.
- If two games start together on a missing book, one waits up to five seconds for the other to make the file or fail, and only then says `in use`.
- A save follows a symbolic link, and a second hard link keeps the old book.

# The Floorboards Know the Tune

Sneak out of piano practice by walking your piece on the floorboards, so that your mother thinks you're still playing. It's a puzzle for the terminal, in five houses from Monday to Friday.

    stet build                             # writes tmp/main
    tmp/main                               # a random week
    tmp/main --week 42 --day wednesday     # weeks 1 to 999 always get the same houses

It reads and prints whole lines, and needs 80 columns and UTF-8.

## How to play
This is Monday of week 42:

     ┌───────────┬───────────┐   [ ] you
     │ ♫ C G E E │ D D C C D │    ♫  the keys
     │[D]G E G G │ D F D C D >    >  the way out
     │ F E G G F E E E D D A │
     │ G D D F D F G E G A G │
     │ E F A F E │ E E A G D │
     └───────────┴───────────┘
    Coming  G E E | F D D * | C D E F | G G * G | G E E | F D * D
    Again   G E E  (bar 1 from its start)
    Call    * on step 7 from here, then every 7 steps
    Mother  upstairs, suspecting nothing

Step with `n`, `e`, `s` and `w`, as many to a line as you like. Here `ee` plays G and E. There's no second E nearby, so `nee` goes back to the start of the bar, and plays G E E.

- Each step has to land on the first note of **Coming**, or on the first note of **Again**. If they're the same, put `r` before the step to go back.
- On a step marked `*`, your friends are calling. It can be anything, and the tune waits.
- Any other note sends the tune back to the top and brings Mother nearer. The third brings her in.
- Later days bring silent rugs (`~`), a cat (`&`) who buys five steps of anything once he's shoved onto the keys, loose boards that sound twice (small letters), and wardrobes that lead to each other (digits).

The other commands are `undo`, `stool`, `hint`, `look`, `help` and `quit`.

## What's proved, and what isn't
Proved, for any house, and for calls that don't panic:
- The step outside is never wrong. Any other counts as wrong exactly when no call or cat hides it, and it's silent or sounds something other than the next note or the first of the bar. The tune then goes to the top, and Mother comes one stage nearer.
- A right note on an ordinary board moves the tune on by one note, or back to the start of the bar. A hidden step leaves the tune where it was.
- Each step counts down to the next call, which hides that one step and starts the count again. Only a shove starts the cat's music, which runs down a step at a time.
- A step that's blocked changes nothing. Nor do `look`, `hint`, `help` and a line that isn't understood. `undo` and `stool` don't move Mother.
- Stepping on a board with the first note of the forecast is never wrong, and nor is any step that the forecast says is about to be hidden.

Checked at run time: before a house is offered, a way out with no wrong note is found and replayed. It's proved that the builder never returns a house without one. That it always does return is tested, for all 4,995 houses.

Only tested: the rest of the forecast, and that the printed screen agrees with the rules; where walls, the cat and wardrobes let you step; how far a loose board moves the tune; that pieces get longer and houses aren't too easy; reading commands, what hints advise, and the story.

## The code
In src/, music, house, walk and attempt are the rules. solver finds ways out, and builder tunes the floor plans in days. screen, story, diary and remarks make the text, game ties them together, and only main does any input or output.

# Notes

## Open questions about the spec
- Does the piece have to be finished before you leave? Here it doesn't: it goes round again after its last note, and the way out is open at any time.
- Does a step that's drowned out count as a note of the tune? Here it doesn't: Mother didn't hear it, so the tune waits.
- Does "From the top!" move you? Here it only sends the tune back to its first note, and you stay where you stand.

## Rules that must always hold
1. Every house has a way out that arouses no suspicion.
2. I'm never shouted at for the next note of the tune, or for going back to the start of the bar.
3. Any other note that Mother hears brings "From the top!" and brings her nearer.
4. My friends call at regular intervals. A call drowns out exactly one step, whatever I step on.
5. The coming notes and the next call are always shown, and what's shown is true.
6. Nothing moves until I do: a typing mistake, a question or a bump into a wall costs nothing.
7. Each weekday's piece is longer than the last, and its house is stranger.

# Notes

## Rules that must always hold
1. A sign never points into a passage that it knows is closed, or that leads uphill as far as it
   knows, even while it's holding its arrow.
2. A sign that still has a downhill passage doesn't raise its height.
3. Nobody is told to shelter while they have a way out, even for a moment.
4. Messages settle, however they're lost, repeated or reordered, unless a cable never works again.
5. Once messages settle, following the arrows from any junction that has a way out reaches an exit
   without circling, even while signs are holding their arrows. Every other junction shows SHELTER.
6. A hold changes only which arrows show along the way. For every seed, it never holds back SHELTER,
   or changes the heights, the messages, the signs at the end or the exit code.
7. A miner leaves a junction only by the arrow that it then shows, and never enters or gets through
   a closed passage.
8. No miner shelters while they have a way out, and if messages settle, every miner gets out or
   shelters.
9. Miners affect neither the signs nor one another. For every seed, they and their walking times
   only add lines to the report.
10. The same input and seed always give the same output.
11. No part of a word is ever silently dropped as a comment.
12. With no miners, memory depends on the study's size and the messages under way, and not on how
    long the run has lasted.

## Other rules
### Reading a study
- Lines end with LF or CR LF. Any other break inside one, such as a lone CR, is refused, even in a
  comment. Outside a comment, so is a control character other than a tab, or a mark of text
  direction such as U+200F. The message names the line's first break, or else its first such
  character.
- Any Unicode space separates words, and can come before a comment's `#`. Other invisible
  characters, such as a byte-order mark, are dropped before a name or a `#` is judged.
- An accent may be typed with its letter or after it. Otherwise names match exactly.
- Only `,` counts as a comma, so `a，`, `a、` and `a،` can name junctions.
- A map has to have an exit. A junction that it never joins to one shows SHELTER from the start.
- A passage is named by its two ends, so a second one between the same junctions is refused, as is
  one from a junction to itself, and a second closure of the same passage.
- An exit never closes. To lose one, close the passages that lead to it.

### The signs
- Showing SHELTER counts as raising. So a sign that hears of a cutoff keeps its arrow until its last
  downhill neighbor shows SHELTER too.
- A sign takes a tick's events one at a time, and may turn twice in one tick. Messages that are due
  come before a closure that it sees with no lag, so its first turn may be toward a passage that
  closed in that tick.
- Whether a held arrow is still downhill is judged after any raise that the same event causes. If it
  isn't, the sign turns to its lowest neighbor. Whatever cuts a hold short, the next one has the
  full length, and the old one's end no longer counts.
- A sign repeats an unacknowledged height one tick after the longest round trip. Repeats that would
  go into a jammed or cut cable are skipped and not counted, and resume as a jam ends. So a run ends
  even with `lose 100%` or an endless jam.

### The miners
- A miner sees only what a sign shows at the end of a tick, however often it turned in that tick.
- `turns back to A` has the time of the closure. The miner reads A's sign on getting back there.
- A wait lasts until the miner leaves or shelters, even if the sign turns to another closed passage.
- A miner who is found to be circling has no timeline line for that, nor for leaving once more.

### The report
- The exit code is 0 if the final signs are all right, even if a dead cable keeps messages from
  settling. A junction with no way out is misled by any arrow, even one that leads to a shelter.
- "The last change" is the timeline's last line that isn't a miner's, even if that's a sign that
  sees a closure and stays as it is.

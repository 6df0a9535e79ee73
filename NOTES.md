# Notes

## Open questions about the spec
- **Should a name that ends in another script's comma be refused?** Only `,` counts as a comma,
  since the ticket for names says not to guess at other slips. So `a，`, `a、` and `a،` are still
  names.

## Rules that must always hold
1. A sign never points into a passage that it knows is closed.
2. Once messages settle, following the arrows from any junction that has a way out reaches an exit,
   without circling, even while signs are holding their arrows.
3. A sign that still has a downhill passage doesn't raise its height.
4. Nobody is told to shelter while they have a way out, even for a moment.
5. Once messages settle, every chamber that has no way out is told to shelter.
6. Messages do settle, however they're lost, repeated or reordered, unless a cable never works again.
7. No part of a word is ever silently dropped as a comment.
8. A miner leaves a junction only by the arrow that it then shows, and never enters or gets through
   a closed passage.
9. No miner shelters while they have a way out, and if messages settle, every miner gets out or
   shelters.
10. Miners and walking times only add lines to the report, for every seed.
11. A sign holds an arrow only while that passage is open and downhill, as far as it knows. SHELTER
    is never held back.
12. A hold changes only which arrows show along the way. The heights, the messages, the signs at the
    end and the exit code are the same as without it, for every seed. `hold 0` changes nothing.
13. With no miners, memory depends on the study's size and the messages under way, and not on how
    long the run has lasted.
14. What becomes of a miner never depends on which other miners there are.

## Other rules
- A closure is for good. That's what lets a sign be certain of a cutoff.
- No message crosses a closed passage, even one that's already on its way.
- Showing shelter counts as raising. So a sign that hears of a cutoff keeps its arrow until its last
  downhill neighbor has gone to shelter too.
- A sign takes a tick's events one at a time, and may turn twice in one tick. Messages that are due
  come before a closure that it sees with no lag, so its first turn may be toward a passage that
  closed in that tick.
- A sign whose hold is cut short turns at once to its lowest neighbor, with the usual `turns from`.
  That starts a new hold of the full length, and the old one's end no longer counts.
- Whether a held arrow is still downhill is judged after any raise that the same event causes.
- Lines end with LF or CR LF. Any other break inside one, such as a lone CR, is refused, even in a
  comment.
- A control character other than a tab, or a mark of text direction such as U+200F, is refused
  unless it's in a comment. The message names the line's first, or its first break if it has one
  inside it.
- Any Unicode space separates words, and other invisible characters, such as a byte-order mark, are
  dropped. An accent may be typed with its letter or after it. Otherwise names match exactly, in
  case too.
- Any Unicode space can come before a comment's `#`. An invisible character neither stands in for
  that space nor hides it.
- A junction's name is judged once its invisible characters are dropped. A miner's is any word.
- A map has to have an exit. A junction that the map never joins to one shows shelter from the start.
- An exit never closes. To lose one, close the passages that lead to it.
- A passage is named by its two ends, so a second one between the same junctions is refused, as is
  one from a junction to itself, and a second closure of the same passage.
- To the signs and their tables, a distance counts passages, whatever they take to walk. Between
  neighbors that are otherwise equally low, a sign points to the one that the map names first.
- A later `lose`, `duplicate` or `delay` line replaces an earlier one, even from another file, and
  covers the whole run.
- A sign repeats an unacknowledged height one tick after the longest round trip. Repeats that would
  go into a jammed or cut cable are skipped and not counted, and resume as a jam ends. So a run ends
  even with `lose 100%` or an endless jam, and says if its messages never settle.
- The exit code goes by what the signs show. It's 0 if they're all right, even if a dead cable keeps
  messages from settling. A junction with no way out is misled by any arrow, even one to a shelter.
- A message is lost if its cable is down when it's sent, or when it would arrive.
- The same input and seed always give the same output. The seed is 1 unless it's given.
- "The last change" is the timeline's last line that isn't a miner's, even if that's a sign that
  sees a closure and stays as it is, or turns as a hold ends. A hold that ends with no turn isn't one.
- A miner sees only what a sign shows at the end of a tick, however often it turned in that tick.
- `turns back to A` has the time of the closure. The miner reads A's sign on getting back there.
- A stay lasts until the miner leaves or shelters, even if the sign turns to another closed passage.
- A miner who is found to be circling has no timeline line for that, nor for leaving once more.
- `--summary` has no timeline, so `--steps` adds nothing to it.

# Reviews

## 2027-01-08, of 79d2b55
I found one bug, which is a slow run, and no wrong answer or panic.

### Bug: a thousand miners in a cut-off drift of 10,000 junctions take many minutes
A long drift loses its only exit, and then 199 side rooms fall in, one every 10,000 ticks. There are
no message faults, holds or walking times, and no junction has more than three passages.

    awk 'BEGIN {
      for (i = 0; i < 9800; i++) print "passage", i, i + 1
      print "exit 0\nclose 0 1 at 0"
      for (i = 1; i < 200; i++) print "passage", i, "room" i "\nclose", i, "room" i, "at", i * 10000
    }' > tmp/drift
    awk 'BEGIN { for (i = 1; i <= 1000; i++) print "miner", i, "at", i * 9 }' > tmp/miners
    tmp/main --summary tmp/drift tmp/miners

**The right answer** is the report within seconds, or not much more than the signs' two runs.
README.md says that "a thousand miners in a mine of 10,000 junctions take a few seconds", and that
"walking, waiting or circling for long is only slow with `--steps`". The miners' ticket asks for both.

**The program** had printed nothing when I stopped it after 8 minutes. Each miner adds nearly 2
seconds, so it would take about half an hour.

| Miners | Time |
|-|-|
| none | 5 s |
| the first one | 13 s |
| the first 100 | 190 s |
| all 1,000 | stopped at 480 s |
| all 1,000, with `walk 10` | 45 s |

It shows more mildly with falls at random. A grid of 10 by 1,000 that loses its shaft, and has 200
falls over 100,000 ticks, takes 4 s alone and 37 s with those miners.

### For the owner to decide
The documents allow each of these, but each could hurt a user. Here `;` separates a study's lines.

1. **A space in a name, or a length after a passage, can hide a cutoff.** `passage shaft ramp;
   passage ramp room 1; passage vent room 2; exit shaft vent; close shaft ramp at 5` joins both rooms
   at a junction called `room`, leads ramp out through it and says that nobody shelters, with exit
   code 0. That's the harm that `room#1` did. Two lines like `passage ramp room 20` meet at `20`, and
   two like `passage shaft - a`, as the report writes a passage, meet at `-`. Should any be refused?
2. **A hold can trap a miner who would have got out.** With `passage s a b c d s; passage a c;
   exit s; close s a at 1; close c d at 6; miner m at a from 3`, m is out at 6. With `hold 5`, m
   shelters at 9. README.md warns only of "a longer way". A slow passage can do the same, since the
   signs know nothing of walking times. The miner's line shows it, but the verdict and exit code don't.
3. **Falls in a cut-off area keep putting off SHELTER,** since a fall during a search starts another.
   In the drift above, the cutoff is found at tick 19,598 without the side rooms' falls, and after
   tick 2,000,000 with them. The miners walk up and down all that time.
4. **A sign still flickers under the longest hold** (the open question in NOTES.md). With
   `passage s a b c; passage b d; exit s; close s a at 0; hold 1000`, b turns twice in tick 3.
5. **One dead cable can leave miners circling for good,** since a sign never gives up on a neighbor.
   With `passage shaft a b; exit shaft; close shaft a at 0; jam a b from 0; miner m at a`, nobody is
   told to shelter. The report does say CIRCLING and MISLED.

### What I tried
- 10,000 random studies of up to 25 junctions, with lags, jams, dead cables, loss, duplicates, delays,
  holds, walking times and miners together. The miners' lines, their section and the verdict matched
  a model of my own that reads the printed timeline. No sign pointed into a closure that it had seen,
  or sheltered with a way out. No hold changed a height, a message count, a final sign or an exit code.
- Numbers at and past their limits, keywords as names, a byte-order mark, CR LF, UTF-16, empty input,
  a file given twice, a link, a folder, a pipe, the report piped back in, and a full disk.
- Drifts and grids of 10,000 junctions, and one junction with 10,000 passages (8 s). The longest hold
  cost most in the drift above: 8 s and 308 MB, against 6 s and 121 MB with `hold 5`.
- Three slips in a scratch copy, which left all 205 claims proved: a sign that turns to a downhill
  neighbor other than its lowest and holds that, a repeat that ends a hold early, and miners who
  follow a run with another seed. The program makes none of them, but these rules are only tested.

## 2027-01-08, of ecf6849
A second review of the same code, which looked where the first didn't. I found no new bug. **The
first review's bug is still open:** its drift took 3 s alone, and 26 s with the first 20 miners.

### For the owner to decide
These are in addition to the five above. Again, `;` separates a study's lines.

1. **A slip in a `passage` line can change who shelters, with exit code 0 and no warning.**
   - A comment in another style hides a cutoff, as a space in a name does. `passage shaft ramp room1
     // old; passage vent room2 // new; exit shaft vent; close shaft ramp at 5` leads ramp out through
     a junction called `//`, and nobody shelters. The wide `＃` of East Asian text does the same.
   - A slip of case makes a false one. `passage shaft a b; passage B vent; exit shaft vent;
     close shaft a at 3` shelters a and b. A comma, as in `passage shaft a, b`, splits a junction too.
   - A name that starts with `#` drops the rest of its line. `passage shaft ramp #2 vent;
     passage vent x; exit shaft vent; close shaft ramp at 5` shelters ramp.
2. **Settled arrows can lead a very long way around,** after one fall and with no faults. With
   `passage shaft a b c vent; passage a 1 2 … 100 shaft; exit shaft vent; close shaft a at 1`,
   junction 1 is sent by 100 passages, for good, though 4 would do. README.md says only "not always
   by the shortest way". The final table shows it, but the verdict doesn't.
3. **A file that's cut short inside its last line can still be a study.** `jam a b from 5 until 20`,
   cut after the 5, is a dead cable. With `passage shaft a b; exit shaft; close shaft a at 10`, the
   verdict then turns to MISLED. Should a last line without its LF get a warning?
4. **Many falls in a cut-off area take gigabytes,** and README.md doesn't mention memory. This study
   sends 109 million messages, in 62 s and 1.4 GB. One miner makes that 152 s and 2.1 GB.
   `hold 1000000000` takes 92 s and 3.0 GB against 74 s and 1.4 GB for `hold 5`, so README.md's "no
   slower" is only roughly true. Falls at random cost far less: 9 s at most in those that I tried.

       awk 'BEGIN {
         for (i = 0; i < 5000; i++) print "passage", i, i + 1
         print "exit 0\nclose 0 1 at 0"
         for (i = 1; i < 5000; i++) print "passage", i, "room" i "\nclose", i, "room" i, "at", i * 5000
       }' | tmp/main --summary

5. **`lose 99%` takes many minutes in a large mine.** README.md warns that it's slow. A grid of 100 by
   100 that loses its only shaft takes 2 s at 90%, and 39 s at 97%. At 99% I stopped it after 240 s.
6. **A mark of text direction is refused as "a control character",** though NOTES.md says that
   invisible characters are dropped. A Hebrew or Arabic name may carry one (U+200E, U+200F, U+061C),
   and the message doesn't say which character it means. Commit 34ef829 kept this on purpose.

### What I tried
- The signs themselves, against a simulator of my own, written after reading the code. In 20,000
  studies of up to 120 junctions, with lags, jams, dead cables, fixed delays, `duplicate 100%` and
  holds, everything from the timeline on matched: each line and height, the final table, the groups,
  the message counts, the last change, the verdict and the exit code.
- In 4,000 of those, with miners and random faults added, `--steps` and `--heights` only added to the
  report, and `--summary` only shortened it.
- 5,000 studies with miners and every kind of time drawn up to a billion. In 1,868 of them someone
  circled. None panicked, had a timeline out of order or took over 0.1 s.
- Giving the closures in reverse order changed nobody from out to sheltering, or back, in 12,000 small
  mines. Loss, duplication and delay come up at the rates that are asked for.
- Input, a named pipe and a reader that each stall for over two minutes, pipes that don't block,
  closed streams, signals while reading and running, `-` twice, odd file names and the seed's limits.
- Spaces, invisible characters, wide letters and emoji in names, and junctions named as the report's
  words.
- A grid in which every passage falls, a drift that falls in from one end, 200 junctions that are all
  joined, 100,000 miners in the example mine, and a drift of a million junctions (11 s, 1.3 GB).

As the issue asked, I didn't check what README.md calls proved.

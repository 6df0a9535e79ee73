# Notes

## Open questions about the spec
- **Can a passage reopen?** The spec only names closures, so a closure is for good. That's what lets
  a sign be certain of a cutoff. Reopening would need a rule for leaving shelter.
- **Do messages cross a closed passage?** We assume that the cable goes with the passage, so they
  don't, even if they were already on their way.
- **Does showing "shelter" count as raising?** We assume so. A sign that hears of a cutoff keeps its
  arrow until its last downhill neighbor has gone to shelter too.

## Rules that must always hold
1. A sign never points into a passage that it knows is closed.
2. Once messages settle, following the arrows from any junction that has a way out reaches an exit,
   without circling.
3. A sign that still has a downhill passage doesn't raise its height.
4. Nobody is told to shelter while they have a way out, even for a moment.
5. Once messages settle, every chamber that has no way out is told to shelter.
6. Messages do settle, however they're lost, repeated or reordered, unless a cable never works again.

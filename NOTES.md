# Notes

## Open questions
- **May a word fill two slots?** SPEC.md doesn't say. Crosswords don't repeat words, so by default
  a fill doesn't either. `--allow-repeats` lifts that.
- **Does an entry that's already written in the grid have to be in the word list?** Here it does.
- **Should an interrupt print the best fill so far?** Here it doesn't, since that fill would depend
  on which worker finished first.

## Rules that must always hold
1. A printed fill is a real one: every slot holds a word from my list, the words agree where they
   cross, and my own letters and blocks are kept.
2. Unless the fill is marked, no fill comes earlier. It's marked exactly when an earlier branch ran
   out of budget or retries, and I'm told that there's no fill only if every branch was searched.
3. I get the same answer however many workers run, and whichever finishes first.
4. A branch is cancelled only when a fill that's been found beats everything it could produce.
5. No attempt at a branch places more words than the budget allows.
6. A worker that crashes or goes silent can't hang the search, and its branch is tried again until
   its retries run out. A worker that's only slow is left to finish.
7. When the command ends, even by an interrupt, none of its workers is left running.

# Notes

## Open questions
- **May a word fill two slots?** SPEC.md doesn't say. Crosswords don't repeat words, so by default
  a fill doesn't either. `--allow-repeats` lifts that.
- **Does an entry that's already written in the grid have to be in the word list?** Here it does.
- **Should an interrupt print the best fill so far?** Here it doesn't, since that fill would depend
  on which worker finished first.
- **Should scores rank the words?** Here only the order of the lines does, so a list that's sorted by
  spelling gives the first fill in the alphabet, with no warning.
- **Should the whole search have a limit, or show its progress?** Here only each branch has one, so
  an open 7×7 grid can run for minutes and print nothing.
- **Should a branch pass to another worker when its own can't be replaced?** Here it runs out of
  retries, and the answer is marked, even if other workers are healthy.
- **Should pausing the command and its workers together count as silence?** Here it can, if the
  pause outlasts `--timeout`, and then each running branch loses a retry. Ctrl-Z pauses only the
  command, which costs nothing, but the workers go on to the end of their branches.

## Rules that must always hold
1. A printed fill is a real one: every slot holds a word from my list, the words agree where they
   cross, and my own letters and blocks are kept.
2. Unless the fill is marked, no fill comes earlier. It's marked exactly when an earlier branch ran
   out of budget or retries, and I'm told that there's no fill only if every branch was searched.
3. I get the same answer however many workers run, and whichever finishes first.
4. A branch is cancelled only when a fill that's been found beats everything it could produce.
5. No attempt at a branch places more words than the budget allows.
6. A worker that crashes or goes silent can't hang the search, and its branch is tried again until
   its retries run out. A worker that's only slow is left to finish.
7. When the command ends, even by an interrupt, none of its workers is left running.

## Other rules
- A slot is a run of two or more squares. A blank that's in no slot is refused, as is a grid with no
  slots.
- Words and grids use A-Z and 0-9, in either case. Any other character is refused with its line, and
  empty lines are skipped.
- A score after a word, as in `OREO;50`, is ignored, so sort the list first. So is a note after the
  score, as in `OREO;50;a cookie`. A score that isn't a number is refused with its line, as is a
  note with a `;` or a CR in it, since either may be two lines that have run together.
- A word that's listed twice keeps its first place.
- If there's no fill because no word fits some slot, the last line names the first such slot.
- Every word that's put in a slot after the branch's opening counts toward the budget, even if it
  was the only choice or is taken back. A retry starts the branch again, with its whole budget.
- `--budget` and `--branches` can change a marked answer. `--workers` can't, but a branch that runs
  out of retries can.
- The pause before a retry is 100 ms, and doubles each time up to 5 s. Each failure is logged on
  standard error, and nothing on standard output depends on timing.
- A worker takes a branch only once it has loaded the puzzle. One that fails before then costs no
  branch anything. It's started again, with the same pauses and as many retries as a branch gets,
  and is then left out, so the rest do the work. If all are left out, one more is tried alone, and
  if that's left out too there's no answer, even partway through a search.
- When a worker fails on a branch, failing to start its replacement counts as a failed attempt at
  that branch.
- SIGINT, SIGTERM and SIGHUP all count as an interrupt. No answer is printed, and the command ends
  by that signal.
- `gridfill --worker` is how the command starts its workers, and isn't meant for people. It trusts
  the job that it's sent.

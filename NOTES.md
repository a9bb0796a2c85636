# Notes

## Open questions
None.

## Rules that must always hold
1. A printed fill is a real one: every entry is either one that I wrote in whole or a word from my
   list that scores at least `--min-score`, none appears twice unless I allow it, the entries agree
   where they cross, and my own letters and blocks are kept.
2. Unless the fill is marked, no fill comes earlier. It's marked exactly when an earlier branch ran
   out of budget or retries. I'm told that there's no fill only if a slot is dead or every branch was
   searched, and that no fill is cleaner only if none has a higher floor.
3. With any options, I get the same answer however many workers run, and whichever finishes first.
4. A branch is cancelled only when a fill that's been found beats everything it could produce.
5. No attempt at a branch places more words than the budget allows.
6. A worker that crashes or goes silent can't hang the search, even while it's loading, and its branch
   is tried again. While any worker is running, a branch runs out of retries only when workers have
   failed on that very branch once more than `--retries`.
7. A healthy worker is left to finish, even if it's slow, or only the command is paused.
8. When the command ends, even by an interrupt, none of its workers is left running.
9. Apart from the line that it adds, `--stats` changes neither the output nor the exit code. If no
   branch runs out of retries, running again with `--budget` set to the longest finished branch's
   number (or 1, if that's 0) gives the same fill and verdict.
10. A dead slot is noticed wherever it is in the grid. Whether a word leaves some slot with none is
    judged once the crossings and the ban on repeats have been followed through.

## Other rules
**The files**
- A bad character, score or note is refused with its line, as is the first empty line between two rows.
  A blank that's in no slot is refused, and so is a grid with no slots.
- Other empty lines are skipped, and a line of spaces counts as empty.
- Without a score option, a score has to be empty or a *number*. That's an optional `+` or `-`, and
  then one or more digits with at most one decimal point, as in `-7`, `2.5`, `.5` and `5.`. With one,
  a line needs its score even if its word is a repeat or would be left out.
- A note is refused if it has a `;` or a CR in it, or is only a number. Spaces around a score or a note
  don't count, but those inside one do, so the note `19 12` is accepted.

**Written entries**
- A written entry has no say in which fill is earliest. Writing it doesn't add it to the list, and a
  slot with a blank needs a listed word even where its crossings would complete it.
- It counts as a repeat, whatever it scores. So without `--allow-repeats` it can't fill another slot,
  and a grid with the same entry written twice has no fill.
- A grid with no blanks is its own earliest fill, repeats aside, on any budget and with any list.

**The answer**
- If there's no fill, the verdict names the first slot with a blank that no word in the list fits, if
  there is one. With `--min-score`, even of 0, it says that "no word scoring 50 or more" fits.
- `--by-score` and `--min-score` give the fill and the mark of a list that's been sorted and cut by
  hand, on any budget.
- The line of scores names the first slot with the lowest. Its average is to one place with halves
  rounded up, and a repeated word counts once for each slot.
- If the first search of `--cleanest` finds no fill, that's the answer. If any of its searches is left
  with no worker and no answer, no fill is printed.
- `--budget`, `--branches` and a branch that runs out of retries can change a marked answer.

**Branches, budgets and stats**
- Unless `--branches` is 1, each word that could go in the first slot opens a branch. If that makes too
  few, the earliest ones are split again on the next slots.
- A search with a dead slot has no branches, places no words and starts no worker, whatever `--budget`
  and `--branches` are. Looking for one uses no budget.
- Every word that's put in a slot after those that open the branch counts toward the budget and the
  stats, even if it was the only choice, is a written entry or is taken back. A retry starts again with
  the whole budget, and an attempt that failed adds no words.
- `--stats` ends every answer, with a fill or without. It counts the branches up to the one with the
  fill, or all of them if there's none, and no later one even if a worker got to its end. With
  `--cleanest` it adds up all the searches, including the final one, and has the longest branch in any.
- A branch that ran out of budget counts as searched, with its whole budget, and one that ran out of
  retries doesn't. If no branch finished, even with no word placed, the second sentence is left out.

**Workers**
- A worker fails if it dies, goes silent or sends a bad reply, such as a fill that isn't its branch's
  or more words than the budget. Each failure is logged on standard error. The pause before a retry is
  100 ms, and doubles each time up to 5 s.
- After the pause, the next worker to be free retries the branch, ahead of any later one. The count of
  retries follows the branch. A branch that's waiting is dropped if a fill beats it.
- A worker takes a branch only once it has loaded the puzzle. One that fails before then is started
  again, with the same pauses and as many retries as a branch gets, and is then left out. That costs no
  branch anything, unless it replaces a lone worker that's retrying one: with `-j 1`, with a single
  branch, or when one is tried alone. There it costs that branch a retry.
- If all the workers are left out, one more is tried alone. If that's left out too, the branches that
  were waiting for a retry run out of retries, and there's no answer if one that isn't beaten was never
  begun.
- A worker with no branch to take stays until its search has an answer, and if it fails meanwhile, that
  costs no branch anything. One whose branch is cancelled is stopped.
- Ctrl-Z pauses only the command, and the workers go on to the end of their branches. Pausing them too
  for longer than `--timeout` may count as silence, and then each running branch loses a retry.
- SIGINT, SIGTERM and SIGHUP all count as an interrupt, which also ends any wait for a retry. The
  command ends by that signal, and says "interrupted" only if it had to stop a search, not while it's
  preparing one.
- `gridfill --worker` is how the command starts its workers, and isn't meant for people. It trusts the
  job that it's sent.

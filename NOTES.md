# Notes

## Open questions
- **Should a lone worker's branch pay for a replacement that fails to start?** The ticket lets it off
  only while another worker is running, so with `-j 1` it still costs a retry, even if a worker can
  be started a moment later. With several workers it costs nothing, even if they've all just failed.
- **Can a grid with no blanks run out of budget?** It's its own earliest fill, but the output has to
  stay as it was if every written entry is in the list. Those two clash with `--branches 1` and a
  budget below the number of slots. Here that one case still runs out of budget.

## Rules that must always hold
1. A printed fill is a real one: every entry is either one that I wrote in whole or a word from my
   list, none appears twice unless I allow it, the entries agree where they cross, and my own letters
   and blocks are kept.
2. Unless the fill is marked, no fill comes earlier. It's marked exactly when an earlier branch ran
   out of budget or retries, and I'm told that there's no fill only if every branch was searched.
3. I get the same answer however many workers run, and whichever finishes first.
4. A branch is cancelled only when a fill that's been found beats everything it could produce.
5. No attempt at a branch places more words than the budget allows.
6. A worker that crashes or goes silent can't hang the search, and its branch is tried again until
   its retries run out. A worker that's only slow is left to finish.
7. When the command ends, even by an interrupt, none of its workers is left running.
8. While any worker is running, a branch runs out of retries only when workers have failed on that
   very branch once more than `--retries`.

## Other rules
- A slot is a run of two or more squares. A blank that's in no slot is refused, as is a grid with no
  slots.
- An entry is *written* if the grid gives every one of its letters. It stands whether or not it's in
  the list, and has no say in which fill is earliest. Writing it doesn't add it to the list, so a slot
  with even one blank needs a listed word, even where its crossings would complete it.
- No entry is repeated without `--allow-repeats`, and written ones count. So one can't fill another
  slot, and a grid with the same entry written twice has no fill.
- A grid with no blanks is its own earliest fill, repeats aside, even if the list is empty. It needs
  no budget, except in the case that's asked about above.
- Words and grids use A-Z and 0-9, in either case. Any other character is refused with its line, and
  empty lines are skipped.
- The order of the lines ranks the words. A score after a word, as in `OREO;50`, is ignored, so sort
  the list first. So is a note after the score, as in `OREO;50;a cookie`. A score that isn't a number
  is refused with its line, as is a note with a `;` or a CR in it, since either may be two lines that
  have run together.
- A word that's listed twice keeps its first place.
- If there's no fill, the last line names the first slot with a blank that no word in the list fits,
  if there is one. It never names a written entry.
- Only a branch has a limit, and no progress is shown.
- Every word that's put in a slot after the branch's opening counts toward the budget, even if it
  was the only choice, is a written entry or is taken back. A retry starts the branch again, with its
  whole budget.
- `--budget` and `--branches` can change a marked answer. `--workers` can't, but a branch that runs
  out of retries can.
- The pause before a retry is 100 ms, and doubles each time up to 5 s. Each failure is logged on
  standard error, and nothing on standard output depends on timing.
- A worker takes a branch only once it has loaded the puzzle. One that fails before then costs no
  branch anything. It's started again, with the same pauses and as many retries as a branch gets,
  and is then left out, so the rest do the work. If all are left out, one more is tried alone, and
  if that's left out too, the branches that were waiting for a retry run out of retries. Then there's
  no answer if a branch that isn't beaten was never begun.
- When a worker fails on a branch, the next worker to be free after the pause retries it, ahead of
  any later branch. That may be the replacement. The count of retries follows the branch. A branch
  that's waiting is dropped if a fill beats it, and an interrupt ends the wait.
- A replacement that fails to start or to load costs the branch nothing, except for a lone worker's:
  with `-j 1`, with a single branch, or when one is tried alone. There it costs a retry.
- A worker with no branch to take stays until there's an answer, in case one has to be retried. If it
  fails meanwhile, that costs no branch anything. One whose branch is cancelled is stopped.
- Pausing the command and its workers together for longer than `--timeout` may count as silence.
  Ctrl-Z pauses only the command, which costs nothing, but the workers go on to the end of their
  branches.
- SIGINT, SIGTERM and SIGHUP all count as an interrupt. No fill is printed, not even the best so far,
  and the command ends by that signal.
- `gridfill --worker` is how the command starts its workers, and isn't meant for people. It trusts
  the job that it's sent.

# Notes

## Open questions
None.

## Rules that must always hold
1. A printed fill is a real one: every entry is either one that I wrote in whole or a word from my
   list, none appears twice unless I allow it, the entries agree where they cross, and my own letters
   and blocks are kept.
2. Unless the fill is marked, no fill comes earlier. It's marked exactly when an earlier branch ran
   out of budget or retries. I'm told that there's no fill only if there's none: a slot is dead, or
   every branch was searched.
3. With any options, I get the same answer however many workers run, and whichever finishes first.
4. A branch is cancelled only when a fill that's been found beats everything it could produce.
5. No attempt at a branch places more words than the budget allows.
6. A worker that crashes or goes silent can't hang the search, and its branch is tried again until
   its retries run out. A worker that's only slow is left to finish.
7. When the command ends, even by an interrupt, none of its workers is left running.
8. While any worker is running, a branch runs out of retries only when workers have failed on that
   very branch once more than `--retries`.
9. No slot with a blank gets a word that scores below `--min-score`.
10. If I'm told that no fill is cleaner, no fill has a higher floor. A fill's *floor* is the lowest
    score among its entries that aren't written.
11. Apart from the line that it adds, `--stats` changes neither the output nor the exit code.
12. If no branch runs out of retries, running again with `--budget` set to the longest finished
    branch's number (or 1, if that's 0) gives the same fill and verdict. A branch is *finished* if it
    found a fill or found that it has none, even with no word placed.
13. Pausing only the command never makes a healthy worker fail. One that's frozen is still timed out,
    even while it's loading.
14. A dead slot is noticed wherever it is in the grid. A slot is *dead* if no word fits it, or if each
    word that does would leave some slot with no word, once the crossings and the ban on repeats are
    followed through.

## Other rules
- A slot is a run of two or more squares. A blank that's in no slot is refused, as is a grid with no
  slots.
- An entry is *written* if the grid gives every one of its letters. It stands whether or not it's in
  the list, and has no say in which fill is earliest. Writing it doesn't add it to the list, so a slot
  with even one blank needs a listed word, even where its crossings would complete it.
- No entry is repeated without `--allow-repeats`, and written ones count. So one can't fill another
  slot, and a grid with the same entry written twice has no fill.
- A grid with no blanks is its own earliest fill, repeats aside, even if the list is empty. It never
  runs out of budget, even if all its entries are listed.
- Words and grids use A-Z and 0-9, in either case. Any other character is refused with its line.
- Empty lines are skipped in the list, and above and below the grid. The first one that's between two
  rows is refused with its line. A line of spaces counts as empty.
- The order of the lines ranks the words, unless there's `--by-score`. A score after a word, as in
  `OREO;50`, is ignored without a *score option*: `--by-score`, `--min-score` or `--cleanest`. A note
  after the score, as in `OREO;50;a cookie`, has no effect. A score that isn't a number is
  refused with its line. With any options, so is a note that has a `;` or a CR in it or is only a
  number, since that may be two lines that have run together. Spaces around a score or a note don't
  count, but those inside one do, so the note `19 12` is fine.
- A *number* is an optional `+` or `-`, and then one or more digits with at most one decimal point, as
  in `-7`, `2.5`, `.5` and `5.`. Without a score option, a score may also be empty.
- With a score option, every line that isn't empty needs a score of one to nine digits, even if its
  word is a repeat or would be left out.
- A word that's listed twice has its first line's place and score, even if that score is too low.
- `--by-score` ranks the highest score first, and equal scores in the order of their lines.
  `--min-score` leaves out the words that score less, but a written entry stands whatever it scores,
  and still counts as a repeat. The fill and its mark are those of a list that's been sorted and cut
  by hand, on any budget.
- `--cleanest` searches again with `--min-score` one above the last fill's floor, until a search finds
  no fill. Each search has the whole budget and retries, and its own workers. If the first finds no
  fill, that's the answer. Otherwise the last fill is printed with its own search's verdict, and a
  line on whether any is cleaner. The exit code is 3 if either is in doubt.
- With a score option, each entry is shown with its score, or as `written`. Above the verdict go the
  lowest score, the first slot that has it, and the average, to one place with halves rounded up.
  Written entries count in neither, and a repeated word counts once for each slot.
- A search with a dead slot has no branches, places no words and starts no worker, whatever `--budget`
  and `--branches` are. Looking for one uses no budget, and rules out no word for the search.
- If there's no fill, the last line names the first slot with a blank that no word in the list fits,
  if there is one. It never names a written entry. With `--min-score`, even of 0, it says that "no
  word scoring 50 or more" fits.
- Only a branch has a limit. The only progress that's shown is with `--cleanest`, which logs the floor
  of each search's fill on standard error.
- Every word that's put in a slot after the branch's opening counts toward the budget, even if it
  was the only choice, is a written entry or is taken back. A retry starts the branch again, with its
  whole budget.
- `--stats` ends every answer with one line: how many branches were searched, out of how many, the
  words that they placed, and the most that a finished one placed, if any finished. With `--cleanest`
  it adds up all the searches, including the final one. Where there's no answer, there's no line.
- That line counts only the branches up to the one with the search's fill, or all of them if there's
  none. A later branch isn't counted even if a worker got to its end, so rule 3 holds for the line too.
- A branch that ran out of budget counts as searched, with its whole budget. One that ran out of
  retries doesn't count as searched, and an attempt that failed adds no words.
- A worker that says it placed more words than the budget has sent a bad reply.
- `--budget` and `--branches` can change a marked answer. `--workers` can't, but a branch that runs
  out of retries can.
- The pause before a retry is 100 ms, and doubles each time up to 5 s. Each failure is logged on
  standard error, and nothing on standard output depends on timing.
- A worker takes a branch only once it has loaded the puzzle. One that fails before then costs no
  branch anything. It's started again, with the same pauses and as many retries as a branch gets,
  and is then left out, so the rest do the work. If all are left out, one more is tried alone, and
  if that's left out too, the branches that were waiting for a retry run out of retries. Then there's
  no answer if a branch that isn't beaten was never begun.
- When a worker fails on a branch, the next worker to be free after the pause retries it, ahead of
  any later branch. That may be the replacement. The count of retries follows the branch. A branch
  that's waiting is dropped if a fill beats it, and an interrupt ends the wait.
- A replacement that fails to start or to load costs the branch nothing, except for a lone worker's:
  with `-j 1`, with a single branch, or when one is tried alone. There it costs a retry.
- A worker with no branch to take stays until there's an answer, in case one has to be retried. If it
  fails meanwhile, that costs no branch anything. One whose branch is cancelled is stopped.
- Pausing the command and its workers together for longer than `--timeout` may count as silence.
  Ctrl-Z pauses only the command, which costs nothing, but the workers go on to the end of their
  branches.
- SIGINT, SIGTERM and SIGHUP all count as an interrupt. No fill is printed, not even the best so far,
  and the command ends by that signal. It says "interrupted" only if it had to stop a search, and not
  while it's preparing one. Nor is a fill printed if any search of `--cleanest` is left with no worker
  and no answer.
- `gridfill --worker` is how the command starts its workers, and isn't meant for people. It trusts
  the job that it's sent.

# Reviews

## 2027-01-06, at b06e220
Two small bugs. No run printed a wrong fill or verdict, or left a worker running.

### What was tried
- About 11,000 random puzzles of up to 5×5, with written entries, digits, repeats, tied scores, CRLF
  and every mix of the score options, against a brute-force model written for this review. Those that
  were accepted were run again on a tight budget, with 1 and 7 workers, with and without `--stats`,
  and on the longest finished branch's number.
- The ends of the options' ranges, odd lines in the list, pipes as files, closed or full outputs, and
  few open files.
- A 15×15 with 375,000 made-up words, a list of a million, two million branches, and 200 workers.
- Workers killed and frozen at random, 200 interrupts and about 300 pauses at any moment, SIGQUIT,
  `nohup`, and deleting the program while it runs.

### Bugs
**1. Ctrl-Z while the workers are loading the list can count as their silence.**

    echo ....... > grid; seq 1000000 1999999 > words
    gridfill grid words -j 4

As soon as a worker has read 200 KB (`rchar` in its /proc/PID/io), send the command SIGTSTP. Send
SIGCONT 11 seconds later.
- Right: no worker fails. README.md and NOTES.md say that Ctrl-Z "costs nothing".
- Seen: in 4 runs of 5, one or two healthy workers were replaced, with `gridfill: a worker went silent,
  retrying in 100ms`. With `--retries 0 --timeout 1s` and a shorter pause, they were given up, and a
  longer search went on with two or three of its four workers (2 runs of 6). The answer never changed.
  It wasn't seen with `-j 1`, or once the workers had loaded.

**2. Without a score option, some scores that aren't numbers are accepted.**

    echo .. > grid; echo 'at;1.2.3' > words
    gridfill grid words

- Right: line 1 is refused, with exit code 2. NOTES.md says "A score that isn't a number is refused
  with its line".
- Seen: it prints the fill AT. So do `at;--`, `at;.` and `at;2027-01-06`. With `--by-score`, all four
  are refused.

### For the owner to decide
Both follow rules that you chose, but take minutes where a user would expect seconds.

**Should a corner that has no fill be noticed early?** README.md warns that a hard grid is slow, but
an easy one is too if its last few slots have no fill and each has words that fit it. Here three slots
need a word that begins with 1, and the list has two:

    printf '%s\n' ..... ..... ..... ..... ..... '#####' '1.#1.' '#####' '1.###' > grid
    printf '%s\n' {a..g}{a..g}{a..g}{a..g}{a..g} 1a 1b > words
    gridfill grid words

It had printed nothing when it was stopped after 280 s on four cores. With the rows in reverse order,
it says "There is no fill." in 0.01 s.

**Should `--cleanest` be quicker on a list that has its lowest scores first?** Without `--by-score`,
it can make a search for each different score, which hurts if the scores are counts of uses, say.

    echo ..... > grid; seq 10000 29999 | sed 's/.*/&;&/' > words
    gridfill grid words --cleanest

It finds 20,000 fills in turn, in 82 s. With `--by-score` it prints the same in 0.01 s. A 5×5 with
375,000 words, sorted from a score of 1 up to 100, took 6 s.

## 2027-01-06, at 6df74c1
No new bug. The code is that of the review above, so its two bugs still stand.

### What was tried
All of it with the release build, and where the review above didn't look.
- What the command inherits: SIGCHLD ignored, every signal blocked, a closed standard input, an empty,
  huge or non-UTF-8 environment, a deleted working folder, and limits on stack, memory and CPU time.
- Files with odd names, links, a named pipe, a pipe that stalls for 70 s, a list cut short, lists and
  grids joined together, and a fill fed back in as the grid. A list was overwritten during a search
  whose workers were then all killed.
- Ctrl-Z for 26 minutes with `--retries 0`, and 32 workers on one CPU with `--timeout 1s`.
- Outputs that nobody reads, with an interrupt or a crash meanwhile. With standard error stalled, an
  interrupt took 6.5 s to end the command, and left no worker.
- Five million words and branches, a slot of 100,000 squares, and a grid with 10,000 slots.

### For the owner to decide
Each follows a rule in NOTES.md or a test, but could surprise a user.

**Should a note that's only digits be refused?** README.md suggests putting your own lines above a
published list. If yours lack a final newline, and its first word is all digits, the two lines run
together with no warning.

    printf 'oreo;50' > mine; echo '007;30' > published; cat mine published > words
    echo ... > grid
    gridfill grid words --by-score

It says "There is no fill: no word in the list fits 1-Across.", since 007 is lost. In a grid of four
blanks, OREO scores 50007.

**Should an empty line between a grid's rows be refused?** It's skipped, so two drafts in one file are
searched as one tall grid, with no warning.

    printf '..\n..\n\n..\n..\n' > grid; printf '%s\n' at as so to is in no > words
    gridfill grid words --allow-repeats

Each 2×2 has a fill, but it says "There is no fill: no word in the list fits 1-Down."

**Should a note have to be UTF-8?** NOTES.md says that a note "is always ignored", but one Latin-1
letter in it, as from `printf 'at;50;caf\xe9\n'`, has the whole list refused. The message does give
the line and the reason.

# Reviews

## 2027-01-06, at b06e220
Two small bugs. No run printed a wrong fill or verdict, or left a worker running.

### What was tried
- About 11,000 random puzzles of up to 5×5, with written entries, digits, repeats, tied scores, CRLF
  and every mix of the score options, against a brute-force model written for this review. Those that
  were accepted were run again on a tight budget, with 1 and 7 workers, with and without `--stats`,
  and on the longest finished branch's number.
- The ends of the options' ranges, odd lines in the list, pipes as files, closed or full outputs, and
  few open files.
- A 15×15 with 375,000 made-up words, a list of a million, two million branches, and 200 workers.
- Workers killed and frozen at random, 200 interrupts and about 300 pauses at any moment, SIGQUIT,
  `nohup`, and deleting the program while it runs.

### Bugs
**1. Ctrl-Z while the workers are loading the list can count as their silence.**

    echo ....... > grid; seq 1000000 1999999 > words
    gridfill grid words -j 4

As soon as a worker has read 200 KB (`rchar` in its /proc/PID/io), send the command SIGTSTP. Send
SIGCONT 11 seconds later.
- Right: no worker fails. README.md and NOTES.md say that Ctrl-Z "costs nothing".
- Seen: in 4 runs of 5, one or two healthy workers were replaced, with `gridfill: a worker went silent,
  retrying in 100ms`. With `--retries 0 --timeout 1s` and a shorter pause, they were given up, and a
  longer search went on with two or three of its four workers (2 runs of 6). The answer never changed.
  It wasn't seen with `-j 1`, or once the workers had loaded.

**2. Without a score option, some scores that aren't numbers are accepted.**

    echo .. > grid; echo 'at;1.2.3' > words
    gridfill grid words

- Right: line 1 is refused, with exit code 2. NOTES.md says "A score that isn't a number is refused
  with its line".
- Seen: it prints the fill AT. So do `at;--`, `at;.` and `at;2027-01-06`. With `--by-score`, all four
  are refused.

### For the owner to decide
Both follow rules that you chose, but take minutes where a user would expect seconds.

**Should a corner that has no fill be noticed early?** README.md warns that a hard grid is slow, but
an easy one is too if its last few slots have no fill and each has words that fit it. Here three slots
need a word that begins with 1, and the list has two:

    printf '%s\n' ..... ..... ..... ..... ..... '#####' '1.#1.' '#####' '1.###' > grid
    printf '%s\n' {a..g}{a..g}{a..g}{a..g}{a..g} 1a 1b > words
    gridfill grid words

It had printed nothing when it was stopped after 280 s on four cores. With the rows in reverse order,
it says "There is no fill." in 0.01 s.

**Should `--cleanest` be quicker on a list that has its lowest scores first?** Without `--by-score`,
it can make a search for each different score, which hurts if the scores are counts of uses, say.

    echo ..... > grid; seq 10000 29999 | sed 's/.*/&;&/' > words
    gridfill grid words --cleanest

It finds 20,000 fills in turn, in 82 s. With `--by-score` it prints the same in 0.01 s. A 5×5 with
375,000 words, sorted from a score of 1 up to 100, took 6 s.

#!/usr/bin/env python3
"""Has the built program, $PROGRAM, find the cleanest 21x21 fill from a million scored words."""
import os
import random
import string
import subprocess

rng = random.Random(1)
SIZE = 21


def letters(count):
    return "".join(rng.choices(string.ascii_uppercase, k=count))


def entries_of(rows):
    lines = rows + ["".join(column) for column in zip(*rows)]
    return [entry for line in lines for entry in line.split("#") if len(entry) > 1]


def run(grid, lines, *options):
    for name, contents in [("grid", grid), ("words", lines)]:
        with open(name, "w") as file:
            file.write("\n".join(contents) + "\n")
    command = [os.environ["PROGRAM"], "grid", "words", "-j", "2", *options]
    done = subprocess.run(command, capture_output=True, text=True, timeout=120)
    assert done.returncode == 0, done
    return done.stdout, done.stderr


grid = ["".join("#" if (x + 2 * y) % 7 == 3 else "." for x in range(SIZE)) for y in range(SIZE)]
words = [letters(rng.randint(2, SIZE)) for _ in range(1_000_000)]

# Only the words of one fill score 50. The list is alphabetical, as published ones are.
planted = entries_of(run(grid, words)[0].split()[:SIZE])
scores = {word: rng.choice([20, 30]) for word in words} | {word: 50 for word in planted}
lines = [f"{word};{score}" for word, score in sorted(scores.items())]
out, err = run(grid, lines, "--by-score", "--cleanest")
assert all(scores[entry] == 50 for entry in entries_of(out.split()[:SIZE])), out
assert out.endswith(", average 50.0.\nThis is the earliest fill.\nNo fill is cleaner.\n"), out
assert err.endswith("gridfill: found a fill with lowest score 50\n"), err

# --stats adds one line, whose last number is enough budget for the same answer.
answer, line = run(grid, lines, "--by-score", "--cleanest", "--stats")[0].split("Searched ")
longest = line.split()[-1].rstrip(".").replace(",", "")
assert answer == out, answer
assert run(grid, lines, "--by-score", "--cleanest", "--budget", longest) == (out, err)

#!/usr/bin/env python3
"""Checks that the built program, $PROGRAM, is quick to tell whether a large puzzle has a dead slot."""
import itertools
import os
import random
import string
import subprocess

rng = random.Random(1)
NO_FILL = "There is no fill.\nSearched 0 of 0 branches and placed 0 words.\n"


def random_words(count, length):
    return ["".join(rng.choices(string.ascii_uppercase, k=length)) for _ in range(count)]


def run(grid, words):
    for name, lines in [("grid", grid), ("words", words)]:
        with open(name, "w") as file:
            file.write("\n".join(lines) + "\n")

    # Each run takes under a second, and minutes if the slots' words are tried in a poor order.
    command = [os.environ["PROGRAM"], "grid", "words", "--stats", "-j", "2"]
    return subprocess.run(command, capture_output=True, text=True, timeout=20).stdout


def with_dead_corner(grid):
    """Adds three slots that need a word that begins with 1. The lists here have only two."""
    return grid + [row.ljust(len(grid[0]), "#") for row in ["", "1.#1.", "", "1."]]


square = ["." * 5] * 5
every_word = ["".join(letters) for letters in itertools.product("ABCDEFG", repeat=5)]
assert run(with_dead_corner(square), every_word + ["1A", "1B"]) == NO_FILL

sunday = ["".join("#" if (x + 2 * y) % 7 == 3 else "." for x in range(21)) for y in range(21)]
million = [word for length in range(2, 22) for word in random_words(50_000, length)]
assert run(with_dead_corner(sunday), million + ["1A", "1B"]) == NO_FILL

# With so few words to go down, nearly all the words fail in each row of this stack.
stack = ["." * 15] * 3
rows = random_words(3, 15)
columns = ["".join(column) for column in zip(*rows)]
noise = random_words(300, 3) + random_words(300_000, 15)

# That doesn't hold up finding a dead slot below it.
assert run(with_dead_corner(stack), noise + rows + columns + ["1A", "1B"]) == NO_FILL

# Nor does it slow down a search whose first word leads straight to a fill.
assert run(stack, rows[:1] + noise + rows[1:] + columns).split()[:3] == rows

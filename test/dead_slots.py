#!/usr/bin/env python3
"""Checks that the built program is quick to tell whether a large puzzle has a dead slot."""
import itertools

from helpers import SUNDAY, columns_of, random_word, run

NO_FILL = "There is no fill.\nSearched 0 of 0 branches and placed 0 words.\n"


def quick_answer(grid, words):
    # Each run takes under a second, and minutes if the slots' words are tried in a poor order.
    _, out, _ = run(grid, words, "--stats", timeout=20)
    return out


def with_dead_corner(grid):
    """Adds three slots that need a word that begins with 1. The lists here have only two."""
    return grid + [row.ljust(len(grid[0]), "#") for row in ["", "1.#1.", "", "1."]]


square = ["." * 5] * 5
every_word = ["".join(letters) for letters in itertools.product("ABCDEFG", repeat=5)]
assert quick_answer(with_dead_corner(square), every_word + ["1A", "1B"]) == NO_FILL

million = [random_word(length) for length in range(2, 22) for _ in range(50_000)]
assert quick_answer(with_dead_corner(SUNDAY), million + ["1A", "1B"]) == NO_FILL

# With so few words to go down, nearly all the words fail in each row of this stack.
stack = ["." * 15] * 3
rows = [random_word(15) for _ in range(3)]
columns = columns_of(rows)
noise = [random_word(3) for _ in range(300)] + [random_word(15) for _ in range(300_000)]

# That doesn't hold up finding a dead slot below it.
assert quick_answer(with_dead_corner(stack), noise + rows + columns + ["1A", "1B"]) == NO_FILL

# Nor does it slow down a search whose first word leads straight to a fill.
assert quick_answer(stack, rows[:1] + noise + rows[1:] + columns).split()[:3] == rows

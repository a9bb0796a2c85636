#!/usr/bin/env python3
"""Has the built program fill a 21x21 grid from a million words, with and without scores."""
from helpers import SUNDAY, columns_of, random_words, rng, run, run_tests


def entries_of(rows):
    lines = rows + columns_of(rows)
    return [entry for line in lines for entry in line.split("#") if len(entry) > 1]


def rows_in(output):
    return output.split()[: len(SUNDAY)]


def blocks_in(rows):
    return [[square == "#" for square in row] for row in rows]


def fill(grid, lines, *options):
    """Returns the output and the log of a run that has to be sure of its fill."""
    code, out, err = run(grid, lines, *options, timeout=120)
    assert code == 0, (code, out, err)
    return out, err


words = random_words(1_000_000, 2, len(SUNDAY))
earliest, _ = fill(SUNDAY, words)
filled = rows_in(earliest)


def test_the_fill_is_real():
    entries = entries_of(filled)
    assert blocks_in(filled) == blocks_in(SUNDAY)
    assert set(entries) <= set(words) and len(set(entries)) == len(entries)


def test_written_entries_stand():
    # Every third row of the fill is written in, and none of their entries is in the list.
    themed = [filled[y] if y % 3 == 0 else row for y, row in enumerate(SUNDAY)]
    theme = {entry for row in filled[::3] for entry in row.split("#")}
    assert fill(themed, [word for word in words if word not in theme]) == (earliest, "")


def test_the_cleanest_fill_is_found():
    # Only the words of one fill score 50. The list is alphabetical, as published ones are.
    planted = entries_of(filled)
    scores = {word: rng.choice([20, 30]) for word in words} | {word: 50 for word in planted}
    lines = [f"{word};{score}" for word, score in sorted(scores.items())]
    out, err = fill(SUNDAY, lines, "--by-score", "--cleanest")
    assert all(scores[entry] == 50 for entry in entries_of(rows_in(out))), out
    assert out.endswith(", average 50.0.\nThis is the earliest fill.\nNo fill is cleaner.\n"), out
    assert err.endswith("gridfill: found a fill with lowest score 50\n"), err

    # --stats adds one line, whose last number is enough budget for the same answer.
    answer, line = fill(SUNDAY, lines, "--by-score", "--cleanest", "--stats")[0].split("Searched ")
    longest = line.split()[-1].rstrip(".").replace(",", "")
    assert answer == out, answer
    assert fill(SUNDAY, lines, "--by-score", "--cleanest", "--budget", longest) == (out, err)


run_tests(globals())

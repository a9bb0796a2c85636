import ./tests/helpers/samples { puzzle_of }

const words = "at an to no ant"

fn drawn(puzzle: Puzzle, fill: [Rank]) -> Text? {
  puzzle.draw(fill).map(squares => squares.utf8_lossy())
}

test "a fill is written into the grid" {
  expect drawn(puzzle_of(".. ..", words), [0, 1, 2, 3]) == "ATNO"
  expect drawn(puzzle_of(".. .#", words), [1, 0]) == "ANT#"
}

test "words have to agree with each other, and with the letters that were given" {
  expect drawn(puzzle_of(".. .#", words), [0, 2]) is none
  expect drawn(puzzle_of(".T .#", words), [1, 0]) is none
  expect drawn(puzzle_of(".T .#", words), [0, 1]) == "ATN#"
}

test "each slot needs one word of its length from the list" {
  puzzle = puzzle_of(".. .#", words)
  expect drawn(puzzle, [0]) is none
  expect drawn(puzzle, [0, 1, 2]) is none
  expect drawn(puzzle, [0, 4]) is none
  expect drawn(puzzle, [0, 5]) is none
}

test "only a written slot can hold an entry that isn't in the list" {
  puzzle = puzzle_of("ZQ#..#AT#ZQ", "at an", allows_repeats: true)
  expect puzzle.words == ["AT", "AN", "ZQ"]
  expect drawn(puzzle, [2, 1, 0, 2]) == "ZQ#AN#AT#ZQ"
  expect drawn(puzzle, [2, 2, 0, 2]) is none
}

test "a word fills two slots only if repeats are allowed" {
  expect drawn(puzzle_of(".. .#", words), [0, 0]) is none
  expect drawn(puzzle_of(".. .#", words, allows_repeats: true), [0, 0]) == "ATT#"
}

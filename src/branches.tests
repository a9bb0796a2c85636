import ./tests/helpers/model
import ./tests/helpers/samples {
  cornered_puzzle, each_puzzle, long_list_puzzle, puzzle_of, random_puzzle, themed_puzzle,
}

test "there's a branch for each word of the first slot, if that makes enough" {
  puzzle = puzzle_of("..#..", "at cat to be")
  expect split(puzzle, 1) == [[]]
  expect split(puzzle, 2) == [[0], [2], [3]]
}

test "otherwise the earliest branches are split again" {
  expect split(puzzle_of("..#..", "at to be"), 4) == [[0, 1], [0, 2], [1], [2]]
  expect split(puzzle_of("BE#..", "at to be"), 2) == [[2, 0], [2, 1]]
  expect split(puzzle_of("BE#..", "at to be"), 99) == [[2, 0], [2, 1]]
}

test "a grid with no blanks has its whole fill in its one opening" {
  expect split(puzzle_of("BE#AT", "at to be"), each(1, 2, 99)) == [[2, 0]]
}

test "a puzzle that plainly has no fill has no branches" {
  expect split(puzzle_of("...", "at"), 2) == []
}

type Wanted = Int where 1 <= it <= 40

test "the branches' fills, end to end, are all the fills in order" (seed: u32, wanted: Wanted) {
  puzzle = each_puzzle(seed, [:random, :long_list, :themed])
  fills = model.all_fills(puzzle)
  by_branch = split(puzzle, wanted)
    .flat_map(opening => { fills.filter(fill => fill[..opening.size] == opening) })

  expect by_branch == fills
}

test "a search has no branch just if the model finds a dead slot" (seed: u32, wanted: Wanted) {
  puzzle = each_puzzle(seed, [:cornered, :random, :themed])

  // With more branches wanted, the split itself may find that there's no fill.
  is_dead = model.has_dead_slot(puzzle)
  expect split(puzzle, 1).is_empty() == is_dead
  if is_dead { expect split(puzzle, wanted) == [] }
}

test "many cornered puzzles have a dead slot that only trying its words shows, or just no fill" {
  var hidden = 0, merely_unfillable = 0
  for seed in 0..200 {
    puzzle = cornered_puzzle(u32(seed))
    searcher = Searcher.new(puzzle)
    if model.has_dead_slot(puzzle) {
      hidden += Int(searcher.extensions([]).any(first => searcher.search(first, 1) != :no_fill(0)))
    } else {
      merely_unfillable += Int(searcher.search([], 1000) is :no_fill(_))
    }
  }

  expect hidden >= 10 and merely_unfillable >= 10
}

test "the random puzzles include many with no fill, and many with several" {
  counts = List.filled_by(100, seed => model.all_fills(random_puzzle(u32(seed))).size)
  expect counts.count(count => count == 0) >= 20 and counts.count(count => count >= 2) >= 20
}

test "many themed puzzles have an entry that isn't in the list, with a fill and with none" {
  puzzles = List
    .filled_by(100, seed => themed_puzzle(u32(seed)))
    .filter(puzzle => puzzle.listed < puzzle.words.size)
  filled = puzzles.count(puzzle => not model.all_fills(puzzle).is_empty())
  expect filled >= 15 and puzzles.size - filled >= 15
}

test "the puzzles with long lists nearly all have a fill, and many have several" {
  counts = List.filled_by(20, seed => model.all_fills(long_list_puzzle(u32(seed))).size)
  expect counts.count(count => count >= 1) >= 18 and counts.count(count => count >= 2) >= 10
}

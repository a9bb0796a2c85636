import ./model
import ./samples { long_list_puzzle, puzzle_of, random_puzzle }

test "there's a branch for each word of the first slot, if that makes enough" {
  puzzle = puzzle_of("..#..", "at cat to be")
  expect split(puzzle, 1) == [[]]
  expect split(puzzle, 2) == [[0], [2], [3]]
}

test "otherwise the earliest branches are split again" {
  expect split(puzzle_of("..#..", "at to be"), 4) == [[0, 1], [0, 2], [1], [2]]
  expect split(puzzle_of("BE#..", "at to be"), 2) == [[2, 0], [2, 1]]
  expect split(puzzle_of("BE#..", "at to be"), 99) == [[2, 0], [2, 1]]
}

test "a puzzle that plainly has no fill has no branches" {
  expect split(puzzle_of("...", "at"), 2) == []
}

type Wanted = Int where 1 <= it <= 40

test "the branches' fills, end to end, are all the fills in order" (seed: u32, wanted: Wanted) {
  puzzle = if each(true, false) { random_puzzle(seed) } else { long_list_puzzle(seed) }
  fills = model.all_fills(puzzle)
  by_branch = split(puzzle, wanted)
    .flat_map(opening => { fills.filter(fill => fill[..opening.size] == opening) })

  expect by_branch == fills
}

test "the random puzzles include many with no fill, and many with several" {
  counts = List.filled_by(100, seed => model.all_fills(random_puzzle(u32(seed))).size)
  expect counts.count(count => count == 0) >= 20 and counts.count(count => count >= 2) >= 20
}

test "the puzzles with long lists nearly all have a fill, and many have several" {
  counts = List.filled_by(20, seed => model.all_fills(long_list_puzzle(u32(seed))).size)
  expect counts.count(count => count >= 1) >= 18 and counts.count(count => count >= 2) >= 10
}

import random
import ./tests/helpers/model
import ./tests/helpers/samples { each_puzzle, long_list_puzzle, puzzle_of, random_puzzle }

const plenty = 1_000_000

fn Finding.is_earliest_of(self, fills: [Fill]) -> Bool {
  match self {
    :filled(fill, _) => fills.first() == fill
    :no_fill(_) => fills.is_empty()
    :over_budget => false
  }
}

test "the list's order decides the fill, and an earlier slot counts for more" {
  expect Searcher.new(puzzle_of(".. ..", "at an to no")).search([], plenty)
    == :filled([0, 1, 2, 3], 4)

  // NO is the best word, but only the last two slots can have it.
  expect Searcher.new(puzzle_of(".. ..", "no an to at")).search([], plenty)
    == :filled([1, 3, 0, 2], 4)
}

test "a budget is exactly the number of placements after the opening" {
  searcher = Searcher.new(puzzle_of(".. ..", "at an to no"))
  expect searcher.search([], 3) == :over_budget
  expect searcher.search([], 4) == :filled([0, 1, 2, 3], 4)
  expect searcher.search([1], 2) == :over_budget
  expect searcher.search([1], 3) == :filled([1, 0, 3, 2], 3)
}

test "a branch that's finished with its last placement isn't over budget" {
  // Three slots can't share two words, which shows once each word has been tried in the first.
  searcher = Searcher.new(puzzle_of("..#..#..", "at to"))
  expect searcher.search([], 1) == :over_budget
  expect searcher.search([], 2) == :no_fill(2)
}

test "each branch finds the model's earliest fill" (seed: u32) {
  puzzle = each_puzzle(seed)
  searcher = Searcher.new(puzzle)
  fills = model.all_fills(puzzle)
  expect searcher.search([], plenty).is_earliest_of(fills)
  for rank, word in puzzle.words {
    if word.size != puzzle.grid.slots[0].squares.size { continue }
    expect searcher.search([rank], plenty).is_earliest_of(fills.filter(fill => fill[0] == rank))
  }
}

test "a small budget can lose a branch's answer, but never changes it" (seed: u32) {
  searcher = Searcher.new(random_puzzle(seed))
  for budget in 1..12 {
    finding = searcher.search([], budget)
    expect finding == :over_budget or finding == searcher.search([], plenty)
  }
}

test "a branch finishes on just the budgets that cover the words it says it placed" (seed: u32) {
  puzzle = each_puzzle(seed)
  searcher = Searcher.new(puzzle)
  for opening in searcher.extensions([]) + [[]] {
    finished = searcher.search(opening, plenty)
    needed = finished.placed(plenty)
    for budget in 1..=needed + 1 {
      expect searcher.search(opening, budget)
        == if budget < needed { :over_budget } else { finished }
    }
  }
}

test "it agrees with the model when the words span several chunks" (seed: u32) {
  var rng = random.new(seed)
  words = List.filled_by(150, _ => rng.below(36 * 36).to_radix(36, 2))
  puzzle = puzzle_of(".. ..", words.join(" "))
  expect Searcher.new(puzzle).search([], plenty).is_earliest_of(model.all_fills(puzzle))
}

test "it agrees with the model when letters are given and the list is long" (seed: u32) {
  puzzle = long_list_puzzle(seed)
  expect Searcher.new(puzzle).search([], plenty).is_earliest_of(model.all_fills(puzzle))
}

test "the check of a fill accepts just the model's fills" (seed: u32, slot: u8) {
  puzzle = each_puzzle(seed)
  fills = model.all_fills(puzzle)
  for fill in fills.first_items(5) {
    var changed = copy fill
    for rank in 0..puzzle.words.size {
      changed[Int(slot) % fill.size] = rank
      expect (puzzle.draw(changed) is not none) == fills.has(changed)
    }
  }
}

// A slow, plain account of which fills a puzzle has. It shares no code with the search.
import ./puzzle { Puzzle }

// Returns every fill, earliest first.
pub fn all_fills(puzzle: Puzzle) -> List<List<Size>> {
  var fills: List<List<Size>> = [[]]
  for _ in puzzle.grid.slots {
    var longer = List<List<Size>>()
    for fill in fills {
      for rank in 0..puzzle.words.size {
        if can_follow(puzzle, fill, rank) { longer.push(fill + [rank]) }
      }
    }

    fills = longer
  }

  fills.sorted()
}

fn can_follow(puzzle: Puzzle, fill: [Size], rank: Size) -> Bool {
  squares = puzzle.grid.slots[fill.size].squares
  word = puzzle.words[rank]
  if word.size != squares.size or (fill.has(rank) and not puzzle.allows_repeats) { return false }
  for position, square in squares {
    given = puzzle.grid.squares[square]
    if given != '.' and given != word[position] { return false }
    for slot, other in fill {
      if puzzle.grid.slots[slot].squares.find(square) is some(at)
          and puzzle.words[other][at] != word[position] {
        return false
      }
    }
  }

  true
}

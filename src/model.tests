// A slow, plain account of a puzzle's slots and fills. It reads only the squares and the words, and
// shares no code with the program.
import ./puzzle { Puzzle }

pub data Entry { name: Text, squares: List<Size> }

// Returns the slots by clue number, with across before down.
pub fn entries_of(width: Size, squares: [u8]) -> List<Entry> {
  height = squares.size / width
  rows = List.filled_by(height, y => List.filled_by(width, x => Size(y * width + x)))
  columns = List.filled_by(width, x => List.filled_by(height, y => Size(y * width + x)))
  var runs = List<(Text, List<Size>)>()
  for (direction, lines) in [("Across", rows), ("Down", columns)] {
    for line in lines {
      for run in line.split_where(at => squares[at] == '#') {
        if run.size > 1 { runs.push((direction, copy run)) }
      }
    }
  }

  runs.sort_by(((_, run)) => run[0])
  var starts = runs.map(((_, run)) => run[0])
  starts.dedup()
  runs.map(((direction, run)) => {
    Entry { name: "{starts.count(start => start <= run[0])}-{direction}", squares: run }
  })
}

// Returns every fill, earliest first.
pub fn all_fills(puzzle: Puzzle) -> List<List<Size>> {
  entries = entries_of(puzzle.grid.width, puzzle.grid.squares)
  var fills: List<List<Size>> = [[]]
  for _ in entries {
    var longer = List<List<Size>>()
    for fill in fills {
      for rank in 0..puzzle.words.size {
        if can_follow(puzzle, entries, fill, rank) { longer.push(fill + [rank]) }
      }
    }

    fills = longer
  }

  fills.sorted()
}

fn can_follow(puzzle: Puzzle, entries: [Entry], fill: [Size], rank: Size) -> Bool {
  squares = entries[fill.size].squares
  word = puzzle.words[rank]
  if word.size != squares.size or (fill.has(rank) and not puzzle.allows_repeats) { return false }
  for position, square in squares {
    given = puzzle.grid.squares[square]
    if given != '.' and given != word[position] { return false }
    for slot, other in fill {
      if entries[slot].squares.find(square) is some(at)
          and puzzle.words[other][at] != word[position] {
        return false
      }
    }
  }

  true
}

// Returns what the command prints above its verdict.
pub fn shown(puzzle: Puzzle, fill: [Size]) -> Text {
  var squares = copy puzzle.grid.squares, listing = ""
  for slot, entry in entries_of(puzzle.grid.width, puzzle.grid.squares) {
    word = puzzle.words[fill[slot]]
    for position, at in entry.squares { squares[at] = word[position] }
    listing.add("{entry.name} {word}\n")
  }

  rows = squares.chunks(puzzle.grid.width).map(row => row.utf8_lossy())
  "{rows.join("\n")}\n\n{listing}\n"
}

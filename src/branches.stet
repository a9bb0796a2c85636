// Splits the search into branches. The split mustn't depend on the number of workers, since it
// decides which branches run out of budget.
import ./puzzle { Puzzle }
import ./search { Opening, Searcher }

// Returns the branches' openings. Each fill is in exactly one branch, and comes before all the
// fills of later branches. There are at least `wanted`, unless the slots run out first.
//
// It goes a slot at a time, since the first few slots may be written in already, or have few words.
pub fn split(puzzle: Puzzle, wanted: Int) -> List<Opening> {
  searcher = Searcher.new(puzzle)
  var openings: List<Opening> = [[]]
  for _ in puzzle.grid.slots {
    if openings.size >= wanted { break }

    var finer = List<Opening>()
    for done, opening in openings {
      has_enough = finer.size + (openings.size - done) >= wanted
      if has_enough { finer.push(opening) } else { finer.append(searcher.extensions(opening)) }
    }

    openings = finer
  }

  openings
}

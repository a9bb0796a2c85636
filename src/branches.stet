// Splits the search into branches. The split mustn't depend on the number of workers, since it
// decides which branches run out of budget.
part proofs/branches

import ./grid
import ./puzzle { Fill, Puzzle, beats }
import ./search { Opening, Searcher, are_in_order, has_branch_for, is_opening_of }

// The branches leave out no fill, and their openings are in order.
pub spec fn is_split_of(puzzle: Puzzle, openings: [Opening]) -> Bool {
  are_in_order(openings)
    and (every opening in openings { is_opening_of(puzzle, opening) })
    and every fill: Fill {
      if puzzle.is_fill(fill) { has_branch_for(fill, openings) }
    }
}

// How far to split.
type Goal = branches(Int) | every_slot

fn Goal.is_met_by(self, branch_count: Int) -> Bool {
  self is :branches(wanted) and branch_count >= wanted
}

// Returns the branches' openings. Each fill is in exactly one branch, and comes before all the
// fills of later branches. There are at least `wanted`, unless the slots run out first, and none
// if a slot is dead.
//
// It goes a slot at a time, since the first few slots may be written in already, or have few words.
pub fn split(puzzle: Puzzle, wanted: Int) -> List<Opening> {
  claim is_split_of(puzzle, result)
  claim terminates

  // A grid with no blanks is its own fill. All of it goes in the opening, where it needs no budget.
  goal: Goal = if puzzle.grid.squares.has(grid.blank) { :branches(wanted) } else { :every_slot }

  searcher = Searcher.new(puzzle)
  if searcher.has_dead_slot() { return [] }

  var openings: List<Opening> = [[]]
  for _ in puzzle.grid.slots {
    invariant is_split_of(puzzle, openings)

    if goal.is_met_by(openings.size) { break }

    var finer = List<Opening>()
    for done, opening in openings {
      invariant is_split_of(puzzle, finer + openings[done..])

      has_enough = goal.is_met_by(finer.size + (openings.size - done))
      if has_enough { finer.push(opening) } else { finer.append(searcher.extensions(opening)) }
    }

    openings = finer
  }

  openings
}

// What the list's scores say about a puzzle and its fills. The search never sees them: it's given
// the puzzle of a list that could have been sorted and cut by hand.
import ./grid { Grid }
import ./puzzle { Puzzle, has_blank }
import ./word_list { Rank, Score, ScoredWord }

// What the constructor gave, with the best word first.
pub data Inputs { grid: Grid, list: List<ScoredWord>, allows_repeats: Bool }

pub type MinScore = Int where it >= 0

pub type ScoredPuzzle {
  pub readonly puzzle: Puzzle,
  pub readonly scores: List<Score>,  // of each listed word, by its rank
  pub readonly min_score: MinScore?,
}

// Puts the highest scores first. Equal ones keep their order.
pub fn rank_by_score(edit list: List<ScoredWord>) { list.sort_by_int(entry => -entry.score) }

// Leaves out the words that score less than `min_score`. A written entry still stands, as one that
// isn't in the list.
pub fn ScoredPuzzle.new(inputs: Inputs, min_score: MinScore?) -> ScoredPuzzle {
  kept = inputs.list.filter(entry => entry.score >= (min_score else 0))
  ScoredPuzzle {
    puzzle: Puzzle.new(inputs.grid, kept.map(entry => entry.word), inputs.allows_repeats),
    scores: kept.map(entry => entry.score),
    min_score,
  }
}

// Returns the score of the fill's entry in this slot, or none if it's written.
pub fn ScoredPuzzle.score_at(self, fill: [Rank], slot: Size) -> Score? {
  if has_blank(@puzzle.grid, @puzzle.grid.slots[slot]) { @scores[fill[slot]] } else { none }
}

// A fill's lowest score, and the first slot that has it.
pub data Floor { score: Score, slot: Size }

// Returns none if every entry is written.
pub fn ScoredPuzzle.floor(self, fill: [Rank]) -> Floor? {
  var lowest: Floor? = none
  for slot in 0..fill.size {
    score = @score_at(fill, slot) else continue
    if lowest is some(earlier) and earlier.score <= score { continue }
    lowest = Floor { score, slot }
  }

  lowest
}

// Returns the average score in tenths, with halves rounded up, or none if every entry is written.
pub fn ScoredPuzzle.average_tenths(self, fill: [Rank]) -> Int? {
  var total = 0, count = 0
  for slot in 0..fill.size {
    total += @score_at(fill, slot) else continue
    count += 1
  }

  if count == 0 { none } else { (20 * total + count) / (2 * count) }
}

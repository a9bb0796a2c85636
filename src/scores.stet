// What the list's scores say about a puzzle and its fills. The search never sees them: it's given
// the puzzle of a list that could have been sorted and cut by hand.
part proofs/scores

import ./grid { Grid }
import ./puzzle { Fill, Puzzle, has_blank, is_entry, is_written }
import ./word_list { Rank, Score, ScoredWord, Word }

// What the constructor gave, with the best word first.
pub data Inputs { grid: Grid, list: List<ScoredWord>, allows_repeats: Bool }

pub type MinScore = Int where it >= 0

pub type ScoredPuzzle {
  pub readonly puzzle: Puzzle,
  pub readonly scores: List<Score>,  // of each listed word, by its rank
  pub readonly min_score: MinScore?,
}
  claim @scores.size == @puzzle.listed
  claim every score in @scores { score >= (@min_score else 0) }

// It's the puzzle of the words that score enough, in their order and with their scores.
pub spec fn ScoredPuzzle.is_cut_from(self, inputs: Inputs) -> Bool {
  kept = inputs.list.filter(entry => entry.score >= (@min_score else 0))
  @puzzle.grid == inputs.grid
    and @puzzle.allows_repeats == inputs.allows_repeats
    and @puzzle.words[..@puzzle.listed] == kept.map(entry => entry.word)
    and @scores == kept.map(entry => entry.score)
    and (not inputs.list.all_distinct(entry => entry.word)
      or @puzzle.words.all_distinct(word => word))
    and every slot in inputs.grid.slots {
      if is_written(inputs.grid, slot) {
        any word in @puzzle.words { is_entry(word, inputs.grid, slot) }
      }
    }
}

// It has the same words with the highest scores first, and equal ones in their order.
pub spec fn is_ranked_from(ranked: [ScoredWord], list: [ScoredWord]) -> Bool {
  ranked.sorted((a, b) => a.score > b.score)
    and keeps_ties(ranked, list, (a, b) => a.score > b.score)
}

pub fn rank_by_score(edit list: List<ScoredWord>) {
  claim is_ranked_from(list, old list)

  list.sort_by_int(entry => -entry.score)
}

// Leaves out the words that score less than `min_score`. A written entry still stands, as one that
// isn't in the list.
pub fn ScoredPuzzle.new(take inputs: Inputs, min_score: MinScore?) -> ScoredPuzzle {
  claim result.min_score == min_score and result.is_cut_from(old inputs)

  // The words are moved, since copying a long list would slow down every run.
  Inputs { grid: given, list, allows_repeats } = take inputs
  var words = List<Word>(), scores = List<Score>()
  for ScoredWord { word, score } in take list {
    if score < (min_score else 0) { continue }
    words.push(word)
    scores.push(score)
  }

  ScoredPuzzle { puzzle: Puzzle.new(given, words, allows_repeats), scores, min_score }
}

// Raises the minimum. That gives the same puzzle as cutting the whole list there.
pub fn ScoredPuzzle.cut_again(self, min_score: MinScore) -> ScoredPuzzle {
  require min_score >= (@min_score else 0)
  claim result.min_score == min_score
  claim every inputs: Inputs {
    if @is_cut_from(inputs) { result.is_cut_from(inputs) }
  }

  list = List.filled_by(@scores.size, rank => {
    ScoredWord { word: @puzzle.words[rank], score: @scores[rank] }
  })

  prove every inputs: Inputs {
    if @is_cut_from(inputs) {
      list.filter(entry => entry.score >= min_score)
        == inputs.list.filter(entry => entry.score >= min_score)
    }
  } by {
    cuts_combine(inputs.list, list, @min_score else 0, min_score)
  }

  left = Inputs { grid: @puzzle.grid, list, allows_repeats: @puzzle.allows_repeats }
  ScoredPuzzle.new(left, min_score)
}

// The slot isn't written, and the fill's word there has this score.
pub spec fn ScoredPuzzle.has_score(self, fill: [Rank], slot: Int, score: Int) -> Bool {
  @puzzle.grid.slots.get(slot) is some(found)
    and not is_written(@puzzle.grid, found)
    and fill.get(slot) is some(rank)
    and @scores.get(rank) is some(listed)
    and listed == score
}

// Returns the score of the fill's entry in this slot, or none if it's written.
pub fn ScoredPuzzle.score_at(self, fill: [Rank], slot: Size) -> Score? {
  claim if result is some(score) {
    @has_score(fill, slot, score)
  } else {
    is_written(@puzzle.grid, @puzzle.grid.slots[slot])
  }

  if has_blank(@puzzle.grid, @puzzle.grid.slots[slot]) { @scores[fill[slot]] } else { none }
}

// A fill's lowest score, and the first slot that has it.
pub data Floor { score: Score, slot: Size }

// It's the floor of the slots before `end`, or none if they're all written.
pub spec fn ScoredPuzzle.is_floor(self, floor: Floor?, fill: [Rank], end: Int) -> Bool {
  if floor is some(lowest) {
    lowest.slot < end and @has_score(fill, lowest.slot, lowest.score) and every slot in 0..end {
      every score: Int {
        if @has_score(fill, slot, score) {
          score > lowest.score or (score == lowest.score and slot >= lowest.slot)
        }
      }
    }
  } else {
    every slot in 0..end {
      @puzzle.grid.slots.get(slot) is some(found) and is_written(@puzzle.grid, found)
    }
  }
}

// Returns none if every entry is written.
pub fn ScoredPuzzle.floor(self, fill: [Rank]) -> Floor? {
  claim @is_floor(result, fill, fill.size)

  var lowest: Floor? = none
  for slot in 0..fill.size {
    score = @score_at(fill, slot) else continue
    if lowest is some(earlier) and earlier.score <= score { continue }
    lowest = Floor { score, slot }
  }

  lowest
}

// Returns the average score in tenths, with halves rounded up, or none if every entry is written.
pub fn ScoredPuzzle.average_tenths(self, fill: [Rank]) -> Int? {
  var total = 0, count = 0
  for slot in 0..fill.size {
    total += @score_at(fill, slot) else continue
    count += 1
  }

  if count == 0 { none } else { (20 * total + count) / (2 * count) }
}

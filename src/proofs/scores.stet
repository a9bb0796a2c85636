// Why a search of a cut list can speak for the whole list.
part of scores

// The ranks that the fill's words have in another puzzle.
pub spec fn ranks_in(other: Puzzle, puzzle: Puzzle, fill: Fill) -> Fill {
  fill.map(rank => {
    if puzzle.words.get(rank) is some(word) { other.words.find(word) else 0 } else { 0 }
  })
}

// `other` has the word that the fill has in this slot, and lists it unless the slot is written.
spec fn has_word_of(other: Puzzle, puzzle: Puzzle, fill: Fill, slot: Int) -> Bool {
  puzzle.grid.slots.get(slot) is some(found)
    and fill.get(slot) is some(rank)
    and puzzle.words.get(rank) is some(word)
    and other.words.find(word) is some(other_rank)
    and (other_rank < other.listed or is_written(puzzle.grid, found))
}

proof fn clean_word_survives_a_cut(
  inputs: Inputs,
  whole: ScoredPuzzle,
  cut: ScoredPuzzle,
  fill: Fill,
  slot: Size,
) {
  require whole.is_cut_from(inputs), cut.is_cut_from(inputs)
  require slot < fill.size, whole.puzzle.can_hold(slot, fill[slot])
  require every score: Int {
    if whole.has_score(fill, slot, score) { score >= (cut.min_score else 0) }
  }

  claim has_word_of(cut.puzzle, whole.puzzle, fill, slot)

  // A written entry stands in every cut. Any other word has a line that scores enough.
  if not is_written(inputs.grid, inputs.grid.slots[slot]) {
    word = whole.puzzle.words[fill[slot]]
    prove whole.has_score(fill, slot, whole.scores[fill[slot]])
    prove any entry in inputs.list { entry.word == word and entry.score >= (cut.min_score else 0) }
  }
}

// Cutting the list loses no fill whose floor is high enough.
pub proof fn clean_fills_survive_a_cut(
  inputs: Inputs,
  whole: ScoredPuzzle,
  cut: ScoredPuzzle,
  fill: Fill,
  floor: Floor?,
) {
  require whole.is_cut_from(inputs), cut.is_cut_from(inputs)
  require inputs.list.all_distinct(entry => entry.word)
  require whole.puzzle.is_fill(fill), whole.is_floor(floor, fill, fill.size)
  require if floor is some(lowest) { lowest.score >= (cut.min_score else 0) }
  claim cut.puzzle.is_fill(ranks_in(cut.puzzle, whole.puzzle, fill))

  prove every slot in 0..fill.size { has_word_of(cut.puzzle, whole.puzzle, fill, slot) } by {
    clean_word_survives_a_cut(inputs, whole, cut, fill, slot)
  }
}

// Cutting a list that's been cut lower down is the same as cutting it once.
proof fn cuts_combine(list: [ScoredWord], left: [ScoredWord], lower: Int, higher: Int) {
  require lower <= higher, left == list.filter(entry => entry.score >= lower)
  claim left.filter(entry => entry.score >= higher) == list.filter(entry => entry.score >= higher)
}

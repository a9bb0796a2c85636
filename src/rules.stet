// Joins what's proved of the split, the search and the ledger into the rules that a constructor
// relies on. Nothing here runs.
import ./branches { is_split_of }
import ./grid
import ./ledger {
  Ledger, Outcome, certain_answers_hide_nothing, finished_branches_decide, on_budget,
}
import ./puzzle { Fill, Puzzle, is_entry, is_written }
import ./scores { Floor, Inputs, ScoredPuzzle, clean_fills_survive_a_cut, ranks_in }
import ./search {
  Budget, Opening, Searcher, a_budget_only_cuts_short, is_in_branch, misses_nothing,
}

// Every entry in a fill is either written in the grid or a word from the list, and none appears
// twice unless that's allowed. `input.read_inputs` gives only lists whose words are distinct.
pub proof fn entries_are_written_or_listed(puzzle: Puzzle, fill: Fill) {
  require puzzle.is_fill(fill), puzzle.words.all_distinct(word => word)
  claim every slot, rank in fill {
    is_entry(puzzle.words[rank], puzzle.grid, puzzle.grid.slots[slot])
      or puzzle.words[..puzzle.listed].has(puzzle.words[rank])
  }

  claim puzzle.allows_repeats or every slot, rank in fill {
    every earlier in 0..slot { puzzle.words[fill[earlier]] != puzzle.words[rank] }
  }
}

// A search that stays within its budget finds its branch's earliest fill, or that it has none. So
// the pool's check never refuses a sound worker's fill. `grid.parse` gives only such grids.
pub proof fn searches_find_the_earliest(
  puzzle: Puzzle,
  openings: [Opening],
  branch: Size,
  budget: Budget,
  other: Fill,
) {
  require grid.only_cross(puzzle.grid.slots), is_split_of(puzzle, openings), branch < openings.size
  claim if Searcher.new(puzzle).search(openings[branch], budget) returns finding {
    match finding {
      :filled(fill, _) => is_in_branch(fill, puzzle, openings[branch])
        and (not is_in_branch(other, puzzle, openings[branch]) or fill <= other)
      :no_fill(_) => not is_in_branch(other, puzzle, openings[branch])
      :over_budget => true
    }
  }
}

// What's known of an outcome: the search missed nothing, and the pool has checked its fill.
spec fn is_true_of(outcome: Outcome?, puzzle: Puzzle, opening: Opening) -> Bool {
  if outcome is some(:searched(finding)) {
    misses_nothing(finding, puzzle, opening)
      and if finding is :filled(fill, _) { is_in_branch(fill, puzzle, opening) }
  }
}

// The ledger could come from a run on this puzzle, with any workers, in any order, at any moment.
spec fn is_from_run(ledger: Ledger, puzzle: Puzzle, openings: [Opening]) -> Bool {
  is_split_of(puzzle, openings)
    and ledger.outcomes.size == openings.size
    and every branch, opening in openings { is_true_of(ledger.outcomes[branch], puzzle, opening) }
}

// Unless the answer is marked, no fill comes earlier, and "no fill" means that there's none.
pub proof fn certain_answers_are_right(
  ledger: Ledger,
  puzzle: Puzzle,
  openings: [Opening],
  other: Fill,
) {
  require is_from_run(ledger, puzzle, openings), puzzle.is_fill(other)
  claim if ledger.answer() is some(answer) and answer.is_certain() {
    answer.fill is some(fill) and fill <= other
  }

  if openings.find_where(opening => opening.is_prefix_of(other)) is some(branch) {
    certain_answers_hide_nothing(ledger, branch)
  }
}

// Marked or not, the answer's fill is a real one.
pub proof fn answers_are_real(ledger: Ledger, puzzle: Puzzle, openings: [Opening]) {
  require is_from_run(ledger, puzzle, openings)
  claim if ledger.answer() is some(answer) and answer.fill is some(fill) { puzzle.is_fill(fill) }
}

// Cancelling a beaten branch loses nothing: a real fill has been found that beats each of its own.
pub proof fn beaten_branches_cannot_win(
  ledger: Ledger,
  puzzle: Puzzle,
  openings: [Opening],
  branch: Size,
  lost: Fill,
) {
  require is_from_run(ledger, puzzle, openings), branch < openings.size
  require is_in_branch(lost, puzzle, openings[branch])
  claim if ledger.is_beaten(branch) {
    any outcome in ledger.outcomes {
      outcome is some(:searched(:filled(fill, _))) and puzzle.is_fill(fill) and fill < lost
    }
  }
}

// If no branch runs out of retries, the longest finished branch's number is budget enough for the
// same fill and verdict. So is any budget between that and the first, as with `--cleanest`, where
// the longest may be another search's.
pub proof fn the_longest_branch_is_budget_enough(
  searcher: Searcher,
  openings: [Opening],
  first: Ledger,
  budget: Budget,
  again: Ledger,
  smaller: Budget,
) {
  require smaller <= budget,
    first.outcomes.size == openings.size,
    again.outcomes.size == openings.size
  require every branch, opening in openings {
    if first.outcomes[branch] is some(outcome) {
      searcher.search(opening, budget) returns _
        and outcome == :searched(searcher.search(opening, budget))
    }
  }

  require every branch, opening in openings {
    if again.outcomes[branch] is some(outcome) {
      searcher.search(opening, smaller) returns _
        and outcome == :searched(searcher.search(opening, smaller))
    }
  }

  claim if first.answer() is some(a)
      and again.answer() is some(b)
      and (a.stats.longest else 0) <= smaller {
    a.fill == b.fill and a.over_budget == b.over_budget and a.out_of_retries == b.out_of_retries
  }

  prove every branch, opening in openings {
    if first.outcomes[branch] is some(outcome) and again.outcomes[branch] is some(second) {
      second == on_budget(outcome, smaller)
    }
  } by {
    if first.outcomes[branch] is not none and again.outcomes[branch] is not none {
      a_budget_only_cuts_short(searcher, opening, budget, smaller)
    }
  }

  finished_branches_decide(first, again, smaller)
}

// No slot with a blank gets a word that scores below the minimum, and its score is the list's.
// `input.read_inputs` gives only lists whose words are distinct.
pub proof fn no_word_scores_too_little(
  inputs: Inputs,
  scored: ScoredPuzzle,
  fill: Fill,
  slot: Size,
) {
  require scored.is_cut_from(inputs), inputs.list.all_distinct(entry => entry.word)
  require scored.puzzle.is_fill(fill), slot < fill.size
  require not is_written(inputs.grid, inputs.grid.slots[slot])
  claim any entry in inputs.list { entry.word == scored.puzzle.words[fill[slot]] }
  claim every entry in inputs.list {
    if entry.word == scored.puzzle.words[fill[slot]] {
      entry.score >= (scored.min_score else 0) and scored.has_score(fill, slot, entry.score)
    }
  }
}

// If the search of a cut list is certain that it has no fill, then every fill of the list, cut
// anywhere or not at all, has a floor below that minimum.
pub proof fn no_fill_is_cleaner(
  inputs: Inputs,
  cut: ScoredPuzzle,
  ledger: Ledger,
  openings: [Opening],
  whole: ScoredPuzzle,
  other: Fill,
  floor: Floor?,
) {
  require whole.is_cut_from(inputs), cut.is_cut_from(inputs)
  require inputs.list.all_distinct(entry => entry.word), is_from_run(ledger, cut.puzzle, openings)
  require whole.puzzle.is_fill(other), whole.is_floor(floor, other, other.size)
  claim if ledger.answer() is some(answer) and answer.is_certain() and answer.fill is none {
    floor is some(lowest) and lowest.score < (cut.min_score else 0)
  }

  if floor is some(lowest) and lowest.score < (cut.min_score else 0) { return }
  clean_fills_survive_a_cut(inputs, whole, cut, other, floor)
  certain_answers_are_right(ledger, cut.puzzle, openings, ranks_in(cut.puzzle, whole.puzzle, other))
}

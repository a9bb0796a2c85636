// What stays true as the search places words and takes them back.
part of search

// The candidates allow each fill that begins with the words placed so far, and each checkpoint
// allows those that begin with the words that were placed before it.
spec fn can_back_up(
  candidates: Candidates,
  points: [Checkpoint],
  index: WordIndex,
  placed: [Rank],
) -> Bool {
  points.size <= placed.size
    and (every fill: Fill {
      if is_in_branch(fill, index.puzzle, placed) { candidates.allows(index, fill) }
    })
    and every depth, point in points {
      point.trail_size <= candidates.checkpoint().trail_size
        and (every earlier in 0..depth { points[earlier].trail_size <= point.trail_size })
        and every fill: Fill {
          if is_in_branch(fill, index.puzzle, placed[..placed.size - points.size + depth]) {
            candidates.allowed_at(point, index, fill)
          }
        }
    }
}

// Each of the branch's fills is still ahead of the search.
spec fn has_passed_no_fill(
  puzzle: Puzzle,
  opening: [Rank],
  placed: [Rank],
  last_tried: Rank?,
) -> Bool {
  every fill: Fill {
    if is_in_branch(fill, puzzle, opening) {
      not beats(fill, placed)
        and (not placed.is_prefix_of(fill)
          or placed.size == fill.size
          or is_after(fill[placed.size], last_tried))
    }
  }
}

// Each fill's word in the slot has yet to be tried.
spec fn Suspect.has_passed_no_fill(self, puzzle: Puzzle) -> Bool {
  @slot < puzzle.grid.slots.size
    and (if @last_failed is some(failed) { puzzle.has_length_of(@slot, failed) } else { true })
    and every fill: Fill {
      if puzzle.is_fill(fill) { is_after(fill[@slot], @last_failed) }
    }
}

spec fn Suspect.words_left(self, puzzle: Puzzle) -> Int {
  max(puzzle.words.size - if @last_failed is some(failed) { failed + 1 } else { 0 }, 0)
}

// The candidates are settled on the words placed so far, and each checkpoint on those before it.
spec fn stays_settled(
  candidates: Candidates,
  points: [Checkpoint],
  index: WordIndex,
  placed: [Rank],
) -> Bool {
  points.size <= placed.size
    and candidates.is_settled_on(index, placed)
    and every depth, point in points {
      candidates.was_settled_on(point, index, placed[..placed.size - points.size + depth])
    }
}

// Two searches of a branch take the same steps, until one of them runs out of budget.
proof fn budgets_keep_in_step(
  index: WordIndex,
  candidates: Candidates,
  opening: Fill,
  a: Budget,
  b: Budget,
  passes: Int,
) {
  require passes >= 0,
    complete.given(index, candidates, opening, a).reaches(passes),
    complete.given(index, candidates, opening, b).reaches(passes)
  claim identical(
    complete.given(index, candidates, opening, a).after(passes).candidates,
    complete.given(index, candidates, opening, b).after(passes).candidates,
  )
  claim identical(
    complete.given(index, candidates, opening, a).after(passes).fill,
    complete.given(index, candidates, opening, b).after(passes).fill,
  )
  claim identical(
    complete.given(index, candidates, opening, a).after(passes).placements,
    complete.given(index, candidates, opening, b).after(passes).placements,
  )
  claim identical(
    complete.given(index, candidates, opening, a).after(passes).before_each,
    complete.given(index, candidates, opening, b).after(passes).before_each,
  )
  claim identical(
    complete.given(index, candidates, opening, a).after(passes).last_tried,
    complete.given(index, candidates, opening, b).after(passes).last_tried,
  )
  decreases passes

  if passes > 0 {
    budgets_keep_in_step(index, candidates, opening, a, b, passes - 1)
  }
}

proof fn placements_never_fall(
  index: WordIndex,
  candidates: Candidates,
  opening: Fill,
  budget: Budget,
  earlier: Int,
  later: Int,
) {
  require 0 <= earlier <= later, complete.given(index, candidates, opening, budget).reaches(later)
  claim complete.given(index, candidates, opening, budget).after(earlier).placements
    <= complete.given(index, candidates, opening, budget).after(later).placements
  claim complete.given(index, candidates, opening, budget).after(later).placements <= budget
  decreases later

  if later > 0 {
    placements_never_fall(index, candidates, opening, budget, min(earlier, later - 1), later - 1)
  }
}

proof fn completes_alike(
  index: WordIndex,
  candidates: Candidates,
  opening: Fill,
  budget: Budget,
  smaller: Budget,
) {
  require smaller <= budget
  require every other: Fill {
    if is_in_branch(other, index.puzzle, opening) { candidates.allows(index, other) }
  }

  require complete(index, candidates, opening, budget) returns _
  require complete(index, candidates, opening, smaller) returns _
  claim complete(index, candidates, opening, smaller)
    == cut_short(complete(index, candidates, opening, budget), smaller)

  long = complete.given(index, candidates, opening, budget).passes()
  short = complete.given(index, candidates, opening, smaller).passes()
  budgets_keep_in_step(index, candidates, opening, budget, smaller, min(long, short))
  placements_never_fall(index, candidates, opening, smaller, 0, min(long, short))
  prove short <= long
  placements_never_fall(index, candidates, opening, budget, min(short + 1, long), long)
}

// What a finding becomes on a smaller budget.
pub spec fn cut_short(finding: Finding, smaller: Budget) -> Finding {
  if finding is :filled(_, placed) | :no_fill(placed) and placed <= smaller {
    finding
  } else {
    :over_budget
  }
}

// A branch ends the same way on a smaller budget if that covers its words, and otherwise runs out.
pub proof fn a_budget_only_cuts_short(
  searcher: Searcher,
  opening: Opening,
  budget: Budget,
  smaller: Budget,
) {
  require smaller <= budget
  require searcher.search(opening, budget) returns _, searcher.search(opening, smaller) returns _
  claim searcher.search(opening, smaller) == cut_short(searcher.search(opening, budget), smaller)

  if searcher.candidates_after(opening) is some(candidates) {
    completes_alike(searcher.index, candidates, opening, budget, smaller)
  }
}

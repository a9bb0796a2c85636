// What stays true as the search places words and takes them back.
part of search

// The candidates allow each fill that begins with the words placed so far, and each checkpoint
// allows those that begin with the words that were placed before it.
spec fn can_back_up(
  candidates: Candidates,
  points: [Checkpoint],
  index: WordIndex,
  placed: [Rank],
) -> Bool {
  points.size <= placed.size
    and (every fill: Fill {
      if is_in_branch(fill, index.puzzle, placed) { candidates.allows(index, fill) }
    })
    and every depth, point in points {
      point.trail_size <= candidates.checkpoint().trail_size
        and (every earlier in 0..depth { points[earlier].trail_size <= point.trail_size })
        and every fill: Fill {
          if is_in_branch(fill, index.puzzle, placed[..placed.size - points.size + depth]) {
            candidates.allowed_at(point, index, fill)
          }
        }
    }
}

// Each of the branch's fills is still ahead of the search.
spec fn has_passed_no_fill(
  puzzle: Puzzle,
  opening: [Rank],
  placed: [Rank],
  last_tried: Rank?,
) -> Bool {
  every fill: Fill {
    if is_in_branch(fill, puzzle, opening) {
      not beats(fill, placed)
        and (not placed.is_prefix_of(fill)
          or placed.size == fill.size
          or is_after(fill[placed.size], last_tried))
    }
  }
}

// The candidates are settled on the words placed so far, and each checkpoint on those before it.
spec fn stays_settled(
  candidates: Candidates,
  points: [Checkpoint],
  index: WordIndex,
  placed: [Rank],
) -> Bool {
  points.size <= placed.size
    and candidates.is_settled_on(index, placed)
    and every depth, point in points {
      candidates.was_settled_on(point, index, placed[..placed.size - points.size + depth])
    }
}

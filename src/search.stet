// The search within one branch. It fills the slots in their sequence and tries each one's words
// best first, so the first fill that it reaches is the branch's earliest.
part proofs/search

import ./candidates { Candidates, Checkpoint, is_after, settled_words_are_a_fill }
import ./grid
import ./puzzle { Fill, Puzzle, beats }
import ./word_index { WordIndex }
import ./word_list { Rank }

// The words in the first few slots. A branch is all the fills that begin with them.
pub type Opening = List<Rank>

// How many words a branch may place after its opening, counting those that it takes back.
pub type Budget = Int where it >= 1

// How many words a branch did place, counted in the same way.
pub type Placed = Int where it >= 0

pub type Finding = filled(Fill, Placed) | no_fill(Placed) | over_budget

pub fn Finding.placed(self, budget: Budget) -> Placed {
  match self {
    :filled(_, placed) | :no_fill(placed) => placed
    :over_budget => budget
  }
}

pub type Searcher { pub readonly index: WordIndex, start: Candidates? }
  claim every fill: Fill {
    if @index.puzzle.is_fill(fill) { @start is some(found) and found.allows(@index, fill) }
  }
  claim if @start is some(found) and grid.only_cross(@index.puzzle.grid.slots) {
    found.is_settled_on(@index, [])
  }

// Each word is as long as its slot.
pub spec fn is_opening_of(puzzle: Puzzle, opening: [Rank]) -> Bool {
  every slot, rank in opening { puzzle.has_length_of(slot, rank) }
}

pub spec fn is_in_branch(fill: Fill, puzzle: Puzzle, opening: [Rank]) -> Bool {
  puzzle.is_fill(fill) and opening.is_prefix_of(fill)
}

pub spec fn has_branch_for(fill: Fill, openings: [Opening]) -> Bool {
  any opening in openings { opening.is_prefix_of(fill) }
}

pub spec fn are_in_order(openings: [Opening]) -> Bool {
  every later in 0..openings.size {
    every earlier in 0..later { beats(openings[earlier], openings[later]) }
  }
}

pub spec fn is_one_word_longer(longer: [Rank], opening: [Rank], puzzle: Puzzle) -> Bool {
  longer.size == opening.size + 1
    and opening.is_prefix_of(longer)
    and puzzle.has_length_of(opening.size, longer[opening.size])
}

// The search hasn't missed anything: the branch has no earlier fill than the one found, and has
// none at all if it's reported empty.
pub spec fn misses_nothing(finding: Finding, puzzle: Puzzle, opening: [Rank]) -> Bool {
  every other: Fill {
    if is_in_branch(other, puzzle, opening) {
      match finding {
        :filled(fill, _) => not beats(other, fill)
        :no_fill(_) => false
        :over_budget => true
      }
    }
  }
}

pub fn Searcher.new(puzzle: Puzzle) -> Searcher {
  claim identical(result.index.puzzle, puzzle)
  claim terminates

  index = WordIndex.new(puzzle)
  Searcher { start: Candidates.new(puzzle, index), index }
}

// Every call starts afresh, so a branch ends the same way whichever worker gets it, and whenever.
pub fn Searcher.search(self, opening: Opening, budget: Budget) -> Finding {
  claim misses_nothing(result, @index.puzzle, opening)
  claim if result is :filled(fill, _)
      and grid.only_cross(@index.puzzle.grid.slots)
      and is_opening_of(@index.puzzle, opening) {
    is_in_branch(fill, @index.puzzle, opening)
  }

  claim terminates  // A worker that searched forever would still send its heartbeats.
  claim complete.calls.size <= 1
  claim before complete(_, _, _, allowed) { allowed == budget }
  claim if result is :over_budget { complete returned :over_budget }
  claim if complete called {
    last complete returned found and found == result
  } else {
    result is :no_fill(0)
  }

  claim result.placed(budget) <= budget

  candidates = @candidates_after(opening) else return :no_fill(0)
  complete(@index, candidates, opening, budget)
}

// Returns the openings that are one word longer, earliest first, apart from some that have no fill.
pub fn Searcher.extensions(self, opening: Opening) -> List<Opening> {
  require opening.size < @index.slots.size
  claim every longer in result { is_one_word_longer(longer, opening, @index.puzzle) }
  claim are_in_order(result)
  claim every fill: Fill {
    if is_in_branch(fill, @index.puzzle, opening) { has_branch_for(fill, result) }
  }

  candidates = @candidates_after(opening) else return []
  var longer = List<Opening>(), last: Rank? = none
  while candidates.next_word(@index, opening.size, last) is some(word) {
    invariant every each in longer {
      is_one_word_longer(each, opening, @index.puzzle) and not is_after(each[opening.size], last)
    }

    invariant every fill: Fill {
      if is_in_branch(fill, @index.puzzle, opening) {
        is_after(fill[opening.size], last) or has_branch_for(fill, longer)
      }
    }

    decreases @index.puzzle.words.size - if last is some(rank) { rank + 1 } else { 0 }

    longer.push(opening + [word])
    last = word
  }

  longer
}

// A slot that may yet turn out to be dead. Its words up to `last_failed` have all been tried.
data Suspect { slot: Size, last_failed: Rank? = none }

// A slot is dead if each of its words would leave some slot with none, even as the first word to be
// placed. The slots take turns to try one, so that a hard slot doesn't hold up finding a dead one.
//
// A word that fails isn't ruled out for the other slots' tries. That would stop more searches than
// those with a dead slot, and change their stats.
pub fn Searcher.has_dead_slot(self) -> Bool {
  claim every fill: Fill { not (result and @index.puzzle.is_fill(fill)) }
  claim terminates

  var candidates = copy (@start else return true), suspects = Deque<Suspect>()
  start = candidates.checkpoint()
  for slot in 0..@index.slots.size {
    invariant every suspect in suspects.items() { suspect.has_passed_no_fill(@index.puzzle) }

    suspects.push_back(Suspect { slot })
  }

  while suspects.pop_front() is some(suspect) {
    invariant every each in suspects.items() { each.has_passed_no_fill(@index.puzzle) }
    invariant candidates.checkpoint() == start and every fill: Fill {
      if @index.puzzle.is_fill(fill) { candidates.allows(@index, fill) }
    }

    decreases (suspects.size, suspects.items().sum(each => each.words_left(@index.puzzle)))

    word = candidates.next_word(@index, suspect.slot, suspect.last_failed) else return true
    if candidates.place(@index, suspect.slot, word) {
      suspects = clear_by_placing_more(edit candidates, @index, suspects)
    } else {
      suspects.push_back(Suspect { slot: suspect.slot, last_failed: word })
    }

    candidates.undo(start)
  }

  false
}

// Places each suspect's next word on top of those that are there, and returns the suspects whose
// word wouldn't go in. That word isn't counted as failed, since it may go in by itself.
//
// A word that can be placed after others could have been placed first, so its slot is alive. And
// those others may leave just the right words, in a slot that would have had thousands to try.
fn clear_by_placing_more(
  edit candidates: Candidates,
  index: WordIndex,
  suspects: Deque<Suspect>,
) -> Deque<Suspect> {
  proved require every suspect in suspects.items() { suspect.has_passed_no_fill(index.puzzle) }
  claim every suspect in result.items() { suspect.has_passed_no_fill(index.puzzle) }
  claim result.size <= suspects.size and candidates.follows(old candidates)

  var uncleared = Deque<Suspect>()
  for suspect in suspects {
    is_placed = place_next_word(edit candidates, index, suspect)
    if not is_placed { uncleared.push_back(suspect) }
  }

  uncleared
}

// Returns false, and leaves the candidates as they were, if the slot's next word fails too.
fn place_next_word(edit candidates: Candidates, index: WordIndex, suspect: Suspect) -> Bool {
  proved require suspect.has_passed_no_fill(index.puzzle)
  claim candidates.follows(old candidates)

  word = candidates.next_word(index, suspect.slot, suspect.last_failed) else return false
  before = candidates.checkpoint()
  is_placed = candidates.place(index, suspect.slot, word)
  if not is_placed { candidates.undo(before) }
  is_placed
}

// Returns none if the opening can be seen to have no fill.
fn Searcher.candidates_after(self, opening: Opening) -> Candidates? {
  claim every fill: Fill {
    if is_in_branch(fill, @index.puzzle, opening) {
      result is some(found) and found.allows(@index, fill)
    }
  }

  claim if result is some(found)
      and grid.only_cross(@index.puzzle.grid.slots)
      and is_opening_of(@index.puzzle, opening) {
    found.is_settled_on(@index, opening)
  }

  var candidates = copy try @start
  for slot, word in opening {
    invariant every fill: Fill {
      if is_in_branch(fill, @index.puzzle, opening) { candidates.allows(@index, fill) }
    }

    if not candidates.place(@index, slot, word) { return none }
  }

  candidates
}

fn complete(
  index: WordIndex,
  take candidates: Candidates,
  take fill: Fill,
  budget: Budget,
) -> Finding {
  proved require every other: Fill {
    if is_in_branch(other, index.puzzle, fill) { candidates.allows(index, other) }
  }

  claim misses_nothing(result, index.puzzle, old fill)
  claim if result is :filled(found, _) and (old candidates).is_settled_on(index, old fill) {
    is_in_branch(found, index.puzzle, old fill)
  }

  claim Candidates.place.calls.size <= budget
  claim if result is :over_budget { Candidates.place.calls.size == budget }
  claim if result is :filled(_, placed) | :no_fill(placed) { Candidates.place.calls.size == placed }

  var placements = 0, before_each = List<Checkpoint>(), last_tried: Rank? = none
  while fill.size < index.slots.size {
    invariant Candidates.place.calls.size == placements and placements <= budget
    invariant fill.size == old fill.size + before_each.size and (old fill).is_prefix_of(fill)
    invariant every slot in old fill.size..fill.size {
      index.puzzle.has_length_of(slot, fill[slot])
    }

    invariant if last_tried is some(tried) { index.puzzle.has_length_of(fill.size, tried) }
    invariant can_back_up(candidates, before_each, index, fill)
    invariant if (old candidates).is_settled_on(index, old fill) {
      stays_settled(candidates, before_each, index, fill)
    }

    invariant has_passed_no_fill(index.puzzle, old fill, fill, last_tried)
    decreases (budget - placements, before_each.size)

    word = candidates.next_word(index, fill.size, last_tried) else {
      candidates.undo(before_each.pop() else return :no_fill(placements))
      last_tried = fill.pop()
      continue
    }

    if placements == budget { return :over_budget }
    placements += 1
    before = candidates.checkpoint()
    if candidates.place(index, fill.size, word) {
      before_each.push(before)
      fill.push(word)
      last_tried = none
    } else {
      candidates.undo(before)
      last_tried = word
    }
  }

  proof settled_words_are_a_fill(candidates, index, fill)
  :filled(fill, placements)
}

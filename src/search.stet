// The search within one branch. It fills the slots in their sequence and tries each one's words
// best first, so the first fill that it reaches is the branch's earliest.
import ./candidates { Candidates, Checkpoint }
import ./puzzle { Fill, Puzzle }
import ./word_index { WordIndex }
import ./word_list { Rank }

// The words in the first few slots. A branch is all the fills that begin with them.
pub type Opening = List<Rank>

// How many words a branch may place after its opening, counting those that it takes back.
pub type Budget = Int where it >= 1

pub type Finding = filled(Fill) | no_fill | over_budget

pub type Searcher { pub readonly index: WordIndex, start: Candidates? }

pub fn Searcher.new(puzzle: Puzzle) -> Searcher {
  index = WordIndex.new(puzzle)
  Searcher { start: Candidates.new(puzzle, index), index }
}

// Every call starts afresh, so a branch ends the same way whichever worker gets it, and whenever.
pub fn Searcher.search(self, opening: Opening, budget: Budget) -> Finding {
  candidates = @candidates_after(opening) else return :no_fill
  complete(@index, candidates, opening, budget)
}

// Returns the openings that are one word longer, earliest first, apart from some that have no fill.
pub fn Searcher.extensions(self, opening: Opening) -> List<Opening> {
  require opening.size < @index.slots.size

  candidates = @candidates_after(opening) else return []
  var longer = List<Opening>(), last: Rank? = none
  while candidates.next_word(@index, opening.size, last) is some(word) {
    longer.push(opening + [word])
    last = word
  }

  longer
}

// Returns none if the opening can be seen to have no fill.
fn Searcher.candidates_after(self, opening: Opening) -> Candidates? {
  var candidates = copy try @start
  for slot, word in opening {
    if not candidates.place(@index, slot, word) { return none }
  }

  candidates
}

fn complete(
  index: WordIndex,
  take candidates: Candidates,
  take fill: Fill,
  budget: Budget,
) -> Finding {
  claim Candidates.place.calls.size <= budget
  claim if result is :over_budget { Candidates.place.calls.size == budget }

  var placements = 0, before_each = List<Checkpoint>(), last_tried: Rank? = none
  while fill.size < index.slots.size {
    invariant Candidates.place.calls.size == placements and placements <= budget
    invariant fill.size == old fill.size + before_each.size
    invariant every slot in old fill.size..fill.size { index.has_length_of(slot, fill[slot]) }
    invariant if last_tried is some(tried) { index.has_length_of(fill.size, tried) }

    word = candidates.next_word(index, fill.size, last_tried) else {
      candidates.undo(before_each.pop() else return :no_fill)
      last_tried = fill.pop()
      continue
    }

    if placements == budget { return :over_budget }
    placements += 1
    before = candidates.checkpoint()
    if candidates.place(index, fill.size, word) {
      before_each.push(before)
      fill.push(word)
      last_tried = none
    } else {
      candidates.undo(before)
      last_tried = word
    }
  }

  :filled(fill)
}

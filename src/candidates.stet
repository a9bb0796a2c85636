// The words that could still go in each slot. Placing a word rules out those that disagree with
// it, then those that agreed only with them, and so on. It never rules out a word that's part of a
// fill, so it makes the search shorter without changing which fill comes first.
import ./grid
import ./puzzle { Puzzle }
import ./word_index { Crossing, WordIndex, letter_of }
import ./word_list { Rank }

// `chunks` has the set of letters that each square could hold, and then each slot's set of words.
// They share a list so that one trail can undo changes to both.
pub type Candidates {
  chunks: List<u64>,
  starts: List<Size>,  // where each slot's set begins
  trail: List<Change> = [],
  narrowed: Deque<Size> = Deque(),  // slots that have lost words, whose crossings don't know yet
  is_narrowed: List<Bool>,
}

data Change { at: Size, before: u64 }

// A point that `undo` can go back to.
pub type Checkpoint { trail_size: Size }

// Returns the candidates before any word is placed, or none if they show that there's no fill.
pub fn Candidates.new(puzzle: Puzzle, index: WordIndex) -> Candidates? {
  var chunks = List.filled(puzzle.grid.squares.size, word_index.all_letters), starts = List<Size>()
  for slot in 0..index.slots.size {
    starts.push(chunks.size)
    chunks.append(words_that_fit(puzzle, index, slot))
  }

  var candidates = Candidates { chunks, starts, is_narrowed: List.filled(starts.size, false) }
  for slot in 0..index.slots.size { candidates.note_narrowed(slot) }
  if not candidates.propagate(index) { return none }
  candidates.trail.clear()
  candidates
}

// Returns the set of words that agree with the letters that were given in the slot.
fn words_that_fit(puzzle: Puzzle, index: WordIndex, slot: Size) -> List<u64> {
  group = index.group_of(slot)
  var words = List<u64>.filled(group.ranks.size / 64, u64.max_value())
  if group.ranks.size % 64 > 0 { words.push((u64(1) << (group.ranks.size % 64)) - 1) }
  for position, square in puzzle.grid.slots[slot].squares {
    given = puzzle.grid.squares[square]
    if given == grid.blank { continue }
    for at, chunk in group.having(position, letter_of(given)) { words[at] &= chunk }
  }

  words
}

// Returns the slot's best candidate, or its next one after a word of its length.
pub fn Candidates.next_word(self, index: WordIndex, slot: Size, after: Rank?) -> Rank? {
  words = @words_of(index, slot)
  first_bit = if after is some(rank) { index.bit_of_rank[rank] + 1 } else { 0 }
  var wanted = u64.max_value() <<% (first_bit % 64)
  for at in first_bit / 64..words.size {
    found = words[at] & wanted
    if found != 0 {
      return index.group_of(slot).ranks[at * 64 + found.trailing_zeros()]
    }

    wanted = u64.max_value()
  }

  none
}

// Puts a word of the slot's length in it. Returns false if that leaves some slot without a
// candidate, and then the caller has to undo it.
pub fn Candidates.place(edit self, index: WordIndex, slot: Size, word: Rank) -> Bool {
  bit = index.bit_of_rank[word]
  for at in 0..index.group_of(slot).chunk_count {
    @keep_words(slot, at, if at == bit / 64 { u64(1) << (bit % 64) } else { 0 })
  }

  @propagate(index)
}

pub fn Candidates.checkpoint(self) -> Checkpoint { Checkpoint { trail_size: @trail.size } }

pub fn Candidates.undo(edit self, to: Checkpoint) {
  for change in reverse @trail[to.trail_size..] { @chunks[change.at] = change.before }
  @trail.truncate(to.trail_size)
}

fn Candidates.words_of(self, index: WordIndex, slot: Size) -> [u64] {
  @chunks[@starts[slot]..@starts[slot] + index.group_of(slot).chunk_count]
}

fn Candidates.set(edit self, at: Size, chunk: u64) {
  @trail.push(Change { at, before: @chunks[at] })
  @chunks[at] = chunk
}

// Keeps only these words in one chunk of the slot's set.
fn Candidates.keep_words(edit self, slot: Size, at: Size, kept: u64) {
  before = @chunks[@starts[slot] + at]
  if (before & kept) == before { return }
  @set(@starts[slot] + at, before & kept)
  @note_narrowed(slot)
}

fn Candidates.note_narrowed(edit self, slot: Size) {
  if not replace(edit @is_narrowed[slot], true) { @narrowed.push_back(slot) }
}

// Passes each slot's losses on to the others, and returns false if one is left with no word.
fn Candidates.propagate(edit self, index: WordIndex) -> Bool {
  var is_possible = true, occupied = List<Size>()
  while @narrowed.pop_front() is some(slot) {
    @is_narrowed[slot] = false
    if not is_possible { continue }  // The queue still has to be emptied, for the next placement.

    // Most chunks are soon empty, so the rest of the work looks only at the others.
    occupied.clear()
    for at, chunk in @words_of(index, slot) {
      if chunk != 0 { occupied.push(at) }
    }

    is_possible = not occupied.is_empty()
    if not is_possible { continue }
    if not index.allows_repeats and occupied is [at] { @reserve_last_word(index, slot, at) }
    for crossing in index.slots[slot].crossings {
      @narrow_crossing(index, slot, occupied, crossing)
    }
  }

  is_possible
}

// If the slot's one occupied chunk has a single word, no other slot can have that word.
fn Candidates.reserve_last_word(edit self, index: WordIndex, slot: Size, at: Size) {
  chunk = @chunks[@starts[slot] + at]
  if chunk.count_ones() != 1 { return }
  for other in index.group_of(slot).slots {
    if other != slot { @keep_words(other, at, ~chunk) }
  }
}

// Drops the letters that none of the slot's words puts in the square, and the crossing slot's words
// that need them.
fn Candidates.narrow_crossing(
  edit self,
  index: WordIndex,
  slot: Size,
  occupied: [Size],
  crossing: Crossing,
) {
  words = @words_of(index, slot)
  var kept: u64 = 0
  each_letter(@chunks[crossing.square], letter => {
    having = index.group_of(slot).having(crossing.position, letter)
    if occupied.any(at => (words[at] & having[at]) != 0) { kept |= u64(1) << letter }
  })

  lost = @chunks[crossing.square] & ~kept
  if lost == 0 { return }
  @set(crossing.square, kept)

  // Either set of letters picks out the same words, so this goes through the smaller.
  goes_by_kept = kept.count_ones() < lost.count_ones()
  other = index.group_of(crossing.other_slot)
  start = @starts[crossing.other_slot]
  for at in 0..other.chunk_count {
    if @chunks[start + at] == 0 { continue }
    var matching: u64 = 0
    each_letter(if goes_by_kept { kept } else { lost }, letter => {
      matching |= other.having(crossing.other_position, letter)[at]
    })

    @keep_words(crossing.other_slot, at, if goes_by_kept { matching } else { ~matching })
  }
}

inline fn each_letter(letters: u64, visit: fn(word_index.Letter)) {
  var left = letters
  while left != 0 {
    visit(left.trailing_zeros())
    left &= left - 1
  }
}

// The words that could still go in each slot. Placing a word rules out those that disagree with
// it, then those that agreed only with them, and so on. It never rules out a word that's part of a
// fill, so it makes the search shorter without changing which fill comes first.
part proofs/candidates, proofs/settled

import ./grid
import ./puzzle { Fill, Puzzle, has_blank, is_written }
import ./word_index { Crossing, Letter, WordGroup, WordIndex, has_member, letter_of }
import ./word_list { Rank }

// `chunks` has the set of letters that each square could hold, and then each slot's set of words.
// They share a list so that one trail can undo changes to both.
pub type Candidates {
  chunks: List<u64>,
  starts: List<Size>,  // where each slot's set begins
  trail: List<Change> = [],
  narrowed: Deque<Size> = Deque(),  // slots that have lost words, whose crossings don't know yet
  is_narrowed: List<Bool>,
}
  claim @is_narrowed.size == @starts.size
  claim every slot, is_queued in @is_narrowed { not is_queued or @narrowed.items().has(slot) }

data Change { at: Size, before: u64 }

// A point that `undo` can go back to.
pub type Checkpoint { pub readonly trail_size: Size }

// It's a real fill, and none of its words or letters has been ruled out.
pub spec fn Candidates.allows(self, index: WordIndex, fill: Fill) -> Bool {
  has_fill(@chunks, @starts, index, fill)
}

// Undoing to this checkpoint would allow the fill.
pub spec fn Candidates.allowed_at(self, point: Checkpoint, index: WordIndex, fill: Fill) -> Bool {
  point.trail_size <= @trail.size
    and has_fill(rewound(@chunks, @trail, point.trail_size), @starts, index, fill)
}

// The first slots have only these words, and all that follows from that has been ruled out.
pub spec fn Candidates.is_settled_on(self, index: WordIndex, placed: [Rank]) -> Bool {
  is_settled(@chunks, @starts, index, placed)
}

// Undoing to this checkpoint would leave it settled on these words.
pub spec fn Candidates.was_settled_on(
  self,
  point: Checkpoint,
  index: WordIndex,
  placed: [Rank],
) -> Bool {
  point.trail_size <= @trail.size
    and is_settled(rewound(@chunks, @trail, point.trail_size), @starts, index, placed)
}

// Each checkpoint of the earlier state still leads back to where it did.
pub spec fn Candidates.follows(self, earlier: Candidates) -> Bool {
  @starts == earlier.starts
    and @trail.size >= earlier.trail.size
    and every size in 0..=earlier.trail.size {
      rewound(@chunks, @trail, size) == rewound(earlier.chunks, earlier.trail, size)
    }
}

// Returns the candidates before any word is placed, or none if they show that there's no fill.
pub fn Candidates.new(puzzle: Puzzle, index: WordIndex) -> Candidates? {
  proved require identical(index.puzzle, puzzle)
  claim every fill: Fill {
    if puzzle.is_fill(fill) { result is some(found) and found.allows(index, fill) }
  }

  claim if result is some(found) and grid.only_cross(puzzle.grid.slots) {
    found.is_settled_on(index, [])
  }

  var chunks = List.filled(puzzle.grid.squares.size, word_index.all_letters), starts = List<Size>()
  for slot in 0..index.slots.size {
    starts.push(chunks.size)
    chunks.append(words_that_fit(puzzle, index, slot))
  }

  prove every fill: Fill {
    if puzzle.is_fill(fill) { has_fill(chunks, starts, index, fill) }
  } by {
    first_sets_have_fill(chunks, starts, index, fill)
  }

  proof first_sets_are_consistent(chunks, starts, index)
  var candidates = Candidates { chunks, starts, is_narrowed: List.filled(starts.size, false) }
  for slot in 0..index.slots.size { candidates.note_narrowed(slot) }
  if not candidates.propagate(index) { return none }
  candidates.trail.clear()
  candidates
}

// Returns the set of words that the slot may use, and that agree with the letters given in it.
fn words_that_fit(puzzle: Puzzle, index: WordIndex, slot: Size) -> List<u64> {
  proved require identical(index.puzzle, puzzle), slot < index.slots.size
  claim is_first_set(result, index, slot)

  group = index.group_of(slot)
  usable = if has_blank(puzzle.grid, puzzle.grid.slots[slot]) {
    group.ranks.partition_point(rank => rank < puzzle.listed)
  } else {
    group.ranks.size
  }

  var words = List<u64>.filled(usable / 64, u64.max_value())
  if usable % 64 > 0 { words.push((u64(1) << (usable % 64)) - 1) }
  words.grow_to(group.chunk_count, 0)
  for position, square in puzzle.grid.slots[slot].squares {
    invariant words.size == group.chunk_count
    invariant every bit, rank in group.ranks {
      has_member(words, 0, bit) == has_givens_before(position, puzzle, slot, rank)
    }

    given = puzzle.grid.squares[square]
    if given == grid.blank { continue }
    spec before = words
    having = group.having(position, letter_of(given))
    for at, chunk in having {
      invariant words.size == before.size
      invariant every i in 0..words.size {
        words[i] == if i < at { before[i] & having[i] } else { before[i] }
      }

      words[at] &= chunk
    }
  }

  words
}

pub spec fn is_after(word: Rank, other: Rank?) -> Bool {
  if other is some(rank) { word > rank } else { true }
}

// Returns the slot's best candidate, or its next one after a word of its length.
pub fn Candidates.next_word(self, index: WordIndex, slot: Size, after: Rank?) -> Rank? {
  proved require if after is some(rank) { index.puzzle.has_length_of(slot, rank) }
  claim if result is some(word) {
    index.puzzle.has_length_of(slot, word) and is_after(word, after)
  }

  // It skips no word that a fill has there.
  claim every fill: Fill {
    if @allows(index, fill) and fill.get(slot) is some(needed) and is_after(needed, after) {
      result is some(word) and word <= needed
    }
  }

  words = @words_of(index, slot)
  first_bit = if after is some(rank) { index.bit_of_rank[rank] + 1 } else { 0 }
  prove every fill: Fill {
    if @allows(index, fill) and fill.get(slot) is some(needed) and is_after(needed, after) {
      bit = bit_in(index, fill, slot)
      bit >= first_bit
        and has_member(words, 0, bit)
        and index.group_of(slot).ranks.get(bit) == needed
    }
  }

  var wanted = u64.max_value() <<% (first_bit % 64)
  for at in first_bit / 64..words.size {
    invariant wanted
      == if at == first_bit / 64 { u64.max_value() <<% (first_bit % 64) } else { u64.max_value() }
    invariant every bit in first_bit..at * 64 { not has_member(words, 0, bit) }

    found = words[at] & wanted
    if found != 0 {
      prove at * 64 + found.trailing_zeros() >= first_bit
      prove every bit in first_bit..at * 64 + found.trailing_zeros() {
        not has_member(words, 0, bit)
      }

      return index.group_of(slot).ranks[at * 64 + found.trailing_zeros()]
    }

    wanted = u64.max_value()
  }

  none
}

// Puts a word of the slot's length in it. Returns false if that leaves some slot without a
// candidate, and then the caller has to undo it.
pub fn Candidates.place(edit self, index: WordIndex, slot: Size, word: Rank) -> Bool {
  claim @follows(old self)
  claim every fill: Fill {
    if (old self).allows(index, fill) and fill.get(slot) == word { result and @allows(index, fill) }
  }

  claim every placed: List<Rank> {
    if result
        and (old self).is_settled_on(index, placed)
        and placed.size == slot
        and index.puzzle.has_length_of(slot, word) {
      @is_settled_on(index, placed + [word])
    }
  }

  bit = index.bit_of_rank[word]
  for at in 0..index.group_of(slot).chunk_count {
    invariant @narrows_words(old self, index)
    invariant every other in 0..at * 64 {
      other == bit
        or not (old self).is_laid_out_for(index)
        or not has_word(@chunks, @starts, index, slot, other)
    }

    invariant every fill: Fill {
      if (old self).allows(index, fill) and fill.get(slot) == word { @allows(index, fill) }
    }

    kept: u64 = if at == bit / 64 { u64(1) << (bit % 64) } else { 0 }
    proof masking_words_keeps_fills(self, index, slot, at, kept)
    @keep_words(slot, at, kept)
  }

  proof losing_words_is_consistent(@chunks, old @chunks, @starts, index)
  proof stays_caught_up(self, old self, index, none)
  spec before_passing_on = self
  is_possible = @propagate(index)
  prove every placed: List<Rank> {
    if is_possible
        and (old self).is_settled_on(index, placed)
        and placed.size == slot
        and index.puzzle.has_length_of(slot, word) {
      @is_settled_on(index, placed + [word])
    }
  } by {
    prove (old self).is_caught_up(index, none)
    prove has_shrunk(@chunks, old @chunks)
    prove has_only(@chunks, @starts, index, slot, bit)
    settles_one_more(@chunks, old @chunks, @starts, index, placed, word)
  }

  is_possible
}

pub fn Candidates.checkpoint(self) -> Checkpoint { Checkpoint { trail_size: @trail.size } }

pub fn Candidates.undo(edit self, to: Checkpoint) {
  claim (old self).follows(self) and @checkpoint() == to

  for at, change in reverse @trail[to.trail_size..] {
    invariant @chunks == rewound(old @chunks, @trail, to.trail_size + at)

    proof rewinds_one_more(old @chunks, @trail, to.trail_size + at)
    @chunks[change.at] = change.before
  }

  prove every size in 0..=to.trail_size {
    rewound(@chunks, @trail[..to.trail_size], size) == rewound(old @chunks, @trail, size)
  } by {
    rewinds_in_stages(old @chunks, @trail, to.trail_size, size)
  }

  @trail.truncate(to.trail_size)
}

fn Candidates.words_of(self, index: WordIndex, slot: Size) -> [u64] {
  @chunks[@starts[slot]..@starts[slot] + index.group_of(slot).chunk_count]
}

fn Candidates.set(edit self, at: Size, chunk: u64) {
  claim at < @chunks.size and @chunks == (old @chunks).with_item_at(at, chunk)
  claim @follows(old self) and @is_narrowed == old @is_narrowed

  @trail.push(Change { at, before: @chunks[at] })
  @chunks[at] = chunk
}

// Keeps only these words in one chunk of the slot's set.
fn Candidates.keep_words(edit self, slot: Size, at: Size, kept: u64) {
  claim @follows(old self) and @work_left() <= (old self).work_left()
  claim @starts == old @starts and slot < @starts.size and @starts[slot] + at < @chunks.size
  claim every index: WordIndex {
    if slot < index.slots.size and at < set_size(index, slot) { @narrows_words(old self, index) }
  }

  claim @chunks == masked(old @chunks, @starts[slot] + at, kept)

  before = @chunks[@starts[slot] + at]
  if (before & kept) == before { return }
  @set(@starts[slot] + at, before & kept)
  @note_narrowed(slot)
}

fn Candidates.note_narrowed(edit self, slot: Size) {
  if not replace(edit @is_narrowed[slot], true) { @narrowed.push_back(slot) }
}

// Passes each slot's losses on to the others, and returns false if one is left with no word.
fn Candidates.propagate(edit self, index: WordIndex) -> Bool {
  claim @follows(old self)
  claim every fill: Fill {
    if (old self).allows(index, fill) { result and @allows(index, fill) }
  }

  claim if result and (old self).is_caught_up(index, none) {
    @is_settled_on(index, []) and has_shrunk(@chunks, old @chunks)
  }

  var is_possible = true, occupied = List<Size>()
  while @narrowed.pop_front() is some(slot) {
    invariant if is_possible and (old self).is_caught_up(index, none) {
      @is_caught_up(index, none) and has_shrunk(@chunks, old @chunks)
    }

    invariant every fill: Fill {
      if (old self).allows(index, fill) { is_possible and @allows(index, fill) }
    }

    decreases @work_left()

    @is_narrowed[slot] = false
    if not is_possible { continue }  // The queue still has to be emptied, for the next placement.

    // Most chunks are soon empty, so the rest of the work looks only at the others.
    occupied.clear()
    for at, chunk in @words_of(index, slot) {
      invariant lists_occupied(occupied, @words_of(index, slot), at)

      if chunk != 0 { occupied.push(at) }
    }

    prove every fill: Fill {
      if (old self).allows(index, fill) { occupied.has(bit_in(index, fill, slot) / 64) }
    } by {
      word_is_in_set(self, index, fill, slot)
    }

    is_possible = not occupied.is_empty()
    if not is_possible { continue }
    spec before = self
    proof lone_word_has_one_chunk(self, index, slot, occupied)
    if not index.allows_repeats and occupied is [at] { @reserve_last_word(index, slot, at) }
    proof losing_words_is_consistent(@chunks, before.chunks, @starts, index)
    for done, crossing in index.slots[slot].crossings {
      invariant if before.is_caught_up(index, slot) {
        @has_passed_on(before, index, slot, index.slots[slot].crossings[..done])
      }

      invariant every fill: Fill {
        if (old self).allows(index, fill) { @allows(index, fill) }
      }

      @narrow_crossing(index, slot, occupied, crossing)
    }

    proof finishes_slot(self, before, index, slot)
  }

  is_possible
}

// If the slot's one occupied chunk has a single word, no other slot can have that word.
fn Candidates.reserve_last_word(edit self, index: WordIndex, slot: Size, at: Size) {
  proved require slot < index.slots.size, at < set_size(index, slot), not index.allows_repeats
  claim @follows(old self) and @work_left() <= (old self).work_left()
  claim every fill: Fill {
    if (old self).allows(index, fill) and bit_in(index, fill, slot) / 64 == at {
      @allows(index, fill)
    }
  }

  claim @narrows_words(old self, index)
  claim every bit in 0..ranks_of(index, slot).size {
    if (old self).is_laid_out_for(index)
        and bit / 64 == at
        and has_only(old @chunks, @starts, index, slot, bit)
        and has_word(old @chunks, @starts, index, slot, bit) {
      is_reserved(@chunks, @starts, index, slot, bit)
    }
  }

  chunk = @chunks[@starts[slot] + at]
  proof only_word_is_one_bit(@chunks, @starts, index, slot, at)
  if chunk.count_ones() != 1 { return }
  for done, other in index.group_of(slot).slots {
    invariant every earlier in index.group_of(slot).slots[..done] {
      earlier == slot
        or not (old self).is_laid_out_for(index)
        or @chunks[@starts[earlier] + at] & chunk == 0
    }

    if other == slot { continue }
    proof last_word_is_not_elsewhere(old self, index, slot, other, at, chunk)
    proof masking_words_keeps_fills(self, index, other, at, ~chunk)
    @keep_words(other, at, ~chunk)
  }
}

// Drops the letters that none of the slot's words puts in the square, and the crossing slot's words
// that need them.
fn Candidates.narrow_crossing(
  edit self,
  index: WordIndex,
  slot: Size,
  occupied: [Size],
  crossing: Crossing,
) {
  proved require slot < index.slots.size, index.slots[slot].crossings.has(crossing)
  claim @follows(old self) and @work_left() <= (old self).work_left()
  claim every fill: Fill {
    if (old self).allows(index, fill) and occupied.has(bit_in(index, fill, slot) / 64) {
      @allows(index, fill)
    }
  }

  claim @narrows(old self, index)
  claim if is_consistent(old @chunks, @starts, index)
      and (old self).has_words_within(index, slot, occupied) {
    is_consistent(@chunks, @starts, index) and every bit, rank in ranks_of(index, slot) {
      if has_only(old @chunks, @starts, index, slot, bit) {
        is_pinned(@chunks, index, crossing, rank)
      }
    }
  }

  words = @words_of(index, slot)
  kept = letters_in_use(
    index.group_of(slot),
    words,
    occupied,
    crossing.position,
    @chunks[crossing.square],
  )
  prove every fill: Fill {
    if @allows(index, fill) and occupied.has(bit_in(index, fill, slot) / 64) {
      has_bit(kept, letter_in(index, fill, slot, crossing.position))
    }
  } by {
    word_is_in_set(self, index, fill, slot)
    word_has_letter(self, index, fill, slot, crossing)
  }

  proof kept_letters_are_the_slots(self, index, slot, occupied, crossing, kept)
  lost = @chunks[crossing.square] & ~kept
  if lost == 0 { return }
  proof narrowing_letters_keeps_fills(self, index, slot, crossing, kept)
  prove kept <= @chunks[crossing.square]
  @set(crossing.square, kept)
  spec with_fewer_letters = self

  // Either set of letters picks out the same words, so this goes through the smaller.
  goes_by_kept = kept.count_ones() < lost.count_ones()
  other = index.group_of(crossing.other_slot)
  start = @starts[crossing.other_slot]
  for at in 0..other.chunk_count {
    invariant @work_left() <= (old self).work_left()
    invariant @narrows_words(with_fewer_letters, index)
    invariant if is_consistent(old @chunks, @starts, index) {
      keeps_to(kept, @chunks, @starts, index, crossing.other_slot, crossing.other_position, at)
    }

    invariant every fill: Fill {
      if (old self).allows(index, fill) and occupied.has(bit_in(index, fill, slot) / 64) {
        @allows(index, fill)
      }
    }

    if @chunks[start + at] == 0 { continue }
    matching =
      words_with_any(other, at, crossing.other_position, if goes_by_kept { kept } else { lost })
    agreeing = if goes_by_kept { matching } else { ~matching }
    prove every fill: Fill {
      bit = bit_in(index, fill, crossing.other_slot)
      if (old self).allows(index, fill)
          and occupied.has(bit_in(index, fill, slot) / 64)
          and bit / 64 == at {
        has_bit(agreeing, bit % 64)
      }
    } by {
      word_has_letter(old self, index, fill, slot, crossing)
    }

    proof masking_words_keeps_fills(self, index, crossing.other_slot, at, agreeing)
    prove every bit, rank in other.ranks {
      if is_consistent(old @chunks, @starts, index)
          and bit / 64 == at
          and has_word(old @chunks, @starts, index, crossing.other_slot, bit)
          and has_bit(agreeing, bit % 64) {
        has_bit(kept, letter_at(index, rank, crossing.other_position))
      }
    } by {
      word_is_under_its_letter(old self, index, crossing.other_slot, bit, crossing.other_position)
    }

    @keep_words(crossing.other_slot, at, agreeing)
  }

  prove if is_consistent(old @chunks, @starts, index)
      and (old self).has_words_within(index, slot, occupied) {
    is_consistent(@chunks, @starts, index)
  } by {
    losing_letters_is_consistent(@chunks, old @chunks, @starts, index, slot, crossing)
  }
}

// Returns those of the letters that one of the words has at this position.
inline fn letters_in_use(
  group: WordGroup,
  words: [u64],
  occupied: [Size],
  position: Size,
  letters: u64,
) -> u64 {
  claim result & letters == result
  claim keeps_to_lone_word(result, group, words, position)
  claim every letter in 0..64 {
    if has_bit(letters, letter) and is_in_use(group, words, occupied, position, letter) {
      has_bit(result, letter)
    }
  }

  var used: u64 = 0, left = letters
  while left != 0 {
    // Saying this saves a long search.
    invariant used & letters == used and left & letters == left

    // A slot that's down to one word uses only that word's letter.
    invariant keeps_to_lone_word(used, group, words, position)
    invariant every letter in 0..64 {
      if has_bit(letters, letter) and is_in_use(group, words, occupied, position, letter) {
        has_bit(used, letter) or has_bit(left, letter)
      }
    }

    letter = take_first_letter(edit left)
    having = group.having(position, letter)
    proof shared_bit_is_lone_word(words, having, occupied)
    if occupied.any(at => (words[at] & having[at]) != 0) { used |= u64(1) << letter }
  }

  used
}

// Returns one chunk of the set of words that have any of the letters at this position.
inline fn words_with_any(group: WordGroup, at: Size, position: Size, letters: u64) -> u64 {
  claim every bit in 0..group.ranks.size {
    if bit / 64 == at {
      has_bit(result, bit % 64) == has_any_letter(group, bit, position, letters)
    }
  }

  var words: u64 = 0, left = letters
  while left != 0 {
    invariant left & letters == left
    invariant every bit in 0..group.ranks.size {
      if bit / 64 == at {
        has_bit(words, bit % 64) == has_any_letter(group, bit, position, letters & ~left)
      }
    }

    words |= group.having(position, take_first_letter(edit left))[at]
  }

  words
}

inline fn take_first_letter(edit letters: u64) -> Letter {
  claim has_bit(old letters, result) and letters < old letters
  claim every letter in 0..64 {
    has_bit(letters, letter) == (has_bit(old letters, letter) and letter != result)
  }

  first = letters.trailing_zeros()
  letters &= letters - 1
  first
}

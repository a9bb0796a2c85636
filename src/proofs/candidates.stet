// Lemmas about why narrowing the candidates loses no fill.
part of candidates

// Which bit stands for the fill's word in this slot.
spec fn bit_in(index: WordIndex, fill: Fill, slot: Int) -> Int {
  if fill.get(slot) is some(rank) { index.bit_of_rank.get(rank) else 0 } else { 0 }
}

// Which letter the fill has at this position of the slot.
spec fn letter_in(index: WordIndex, fill: Fill, slot: Int, position: Int) -> Int {
  rank = fill.get(slot) else return 0
  word = index.puzzle.words.get(rank) else return 0
  digit_of(word.get(position) else 0)
}

spec fn set_size(index: WordIndex, slot: Int) -> Int {
  require 0 <= slot < index.slots.size

  index.groups[index.slots[slot].group].chunk_count
}

// The slots' sets come after the squares' letters, and don't overlap.
spec fn is_laid_out(size: Int, starts: [Size], index: WordIndex) -> Bool {
  index.puzzle.grid.squares.size <= size
    and starts.size <= index.slots.size
    and every slot, start in starts {
      index.puzzle.grid.squares.size <= start
        and start + set_size(index, slot) <= size
        and every earlier in 0..slot { starts[earlier] + set_size(index, earlier) <= start }
    }
}

spec fn has_fill(chunks: [u64], starts: [Size], index: WordIndex, fill: Fill) -> Bool {
  opaque
  index.puzzle.is_fill(fill)
    and starts.size == index.slots.size
    and is_laid_out(chunks.size, starts, index)
    and (every slot, start in starts { has_member(chunks, start, bit_in(index, fill, slot)) })
    and every slot, indexed in index.slots {
      every crossing in indexed.crossings {
        has_bit(chunks[crossing.square], letter_in(index, fill, slot, crossing.position))
      }
    }
}

spec fn masked(chunks: [u64], at: Int, kept: u64) -> [u64] {
  if chunks.get(at) is some(chunk) { chunks.with_item_at(at, chunk & kept) } else { chunks }
}

// The slot may use the word, which agrees with the letters given in its first few squares.
spec fn has_givens_before(end: Int, puzzle: Puzzle, slot: Int, rank: Rank) -> Bool {
  puzzle.grid.slots.get(slot) is some(found)
    and puzzle.words.get(rank) is some(word)
    and (rank < puzzle.listed or is_written(puzzle.grid, found))
    and word.size == found.squares.size
    and every position, at in found.squares {
      position >= end
        or puzzle.grid.squares[at] == grid.blank
        or puzzle.grid.squares[at] == word[position]
    }
}

// The set has just the words that the slot could hold if it were alone.
spec fn is_first_set(set: [u64], index: WordIndex, slot: Int) -> Bool {
  0 <= slot < index.slots.size
    and set.size == set_size(index, slot)
    and every bit, rank in index.groups[index.slots[slot].group].ranks {
      has_member(set, 0, bit) == index.puzzle.can_hold(slot, rank)
    }
}

// Each square has all the letters, and each slot in `starts` has its first set.
spec fn has_first_sets(chunks: [u64], starts: [Size], index: WordIndex) -> Bool {
  is_laid_out(chunks.size, starts, index)
    and (every square in 0..index.puzzle.grid.squares.size {
      chunks[square] == word_index.all_letters
    })
    and every slot, start in starts {
      is_first_set(chunks[start..start + set_size(index, slot)], index, slot)
    }
}

// A fill's word has a bit in its slot's group.
proof fn word_is_in_group(index: WordIndex, fill: Fill, slot: Int) {
  require index.puzzle.is_fill(fill), 0 <= slot < index.slots.size
  claim index.puzzle.can_hold(slot, fill[slot])
  claim index.groups[index.slots[slot].group].ranks.get(bit_in(index, fill, slot)) == fill[slot]
  claim 0 <= bit_in(index, fill, slot) / 64 < set_size(index, slot)
}

// Two slots through one square have the same letter there.
proof fn letters_agree(
  index: WordIndex,
  fill: Fill,
  square: Size,
  slot: Int,
  position: Int,
  other: Int,
  other_position: Int,
) {
  require index.puzzle.is_fill(fill)
  require word_index.goes_through(index.puzzle, slot, position, square)
  require word_index.goes_through(index.puzzle, other, other_position, square)
  claim letter_in(index, fill, slot, position) == letter_in(index, fill, other, other_position)
  claim 0 <= letter_in(index, fill, slot, position) < word_index.letter_count
}

proof fn first_sets_have_fill(chunks: [u64], starts: [Size], index: WordIndex, fill: Fill) {
  require has_first_sets(chunks, starts, index), starts.size == index.slots.size
  require index.puzzle.is_fill(fill)
  claim has_fill(chunks, starts, index, fill)

  prove every slot, start in starts { has_member(chunks, start, bit_in(index, fill, slot)) } by {
    word_is_in_group(index, fill, slot)
  }
}

proof fn word_is_in_set(candidates: Candidates, index: WordIndex, fill: Fill, slot: Int) {
  require candidates.allows(index, fill), 0 <= slot < index.slots.size

  spec bit = bit_in(index, fill, slot)
  claim fill.size == index.slots.size
  claim index.groups[index.slots[slot].group].ranks.get(bit) == fill[slot]
  claim 0 <= bit / 64 < set_size(index, slot)
  claim has_member(candidates.chunks, candidates.starts[slot], bit)
}

// The index has a slot's word under the letter that it has at this position, and no other.
spec fn is_under(index: WordIndex, fill: Fill, slot: Int, position: Int, letter: Int) -> Bool {
  require 0 <= slot < index.slots.size

  group = index.groups[index.slots[slot].group]
  bit = bit_in(index, fill, slot)
  0 <= bit < group.ranks.size and every each in 0..word_index.letter_count {
    group.has_letter(bit, position, each) == (each == letter)
  }
}

proof fn word_has_letter(
  candidates: Candidates,
  index: WordIndex,
  fill: Fill,
  slot: Int,
  crossing: Crossing,
) {
  require candidates.allows(index, fill), 0 <= slot < index.slots.size
  require index.slots[slot].crossings.has(crossing)

  spec letter = letter_in(index, fill, slot, crossing.position)
  claim 0 <= letter < word_index.letter_count
    and has_bit(candidates.chunks[crossing.square], letter)
  claim is_under(index, fill, slot, crossing.position, letter)
  claim is_under(index, fill, crossing.other_slot, crossing.other_position, letter)

  letters_agree(
    index, fill, crossing.square, slot, crossing.position, crossing.other_slot,
    crossing.other_position,
  )
}

// Masking one chunk of a slot's set keeps each fill whose word there isn't masked out.
proof fn masking_words_keeps_fills(
  candidates: Candidates,
  index: WordIndex,
  slot: Int,
  at: Int,
  kept: u64,
) {
  require 0 <= slot < index.slots.size, at >= 0

  spec (chunks, starts) = (candidates.chunks, candidates.starts)
  claim every fill: Fill {
    bit = bit_in(index, fill, slot)
    if candidates.allows(index, fill)
        and at < set_size(index, slot)
        and (bit / 64 != at or has_bit(kept, bit % 64)) {
      has_fill(masked(chunks, starts[slot] + at, kept), starts, index, fill)
    }
  }
}

// Changing a square's letters keeps each fill whose letter there is among them.
proof fn narrowing_letters_keeps_fills(
  candidates: Candidates,
  index: WordIndex,
  slot: Int,
  crossing: Crossing,
  kept: u64,
) {
  require 0 <= slot < index.slots.size, index.slots[slot].crossings.has(crossing)

  spec (chunks, starts) = (candidates.chunks, candidates.starts)
  claim every fill: Fill {
    if candidates.allows(index, fill)
        and has_bit(kept, letter_in(index, fill, slot, crossing.position)) {
      has_fill(chunks.with_item_at(crossing.square, kept), starts, index, fill)
    }
  }
}

proof fn last_word_is_not_elsewhere(
  candidates: Candidates,
  index: WordIndex,
  slot: Int,
  other: Size,
  at: Int,
  chunk: u64,
) {
  require 0 <= slot < index.slots.size, index.groups[index.slots[slot].group].slots.has(other)
  require other != slot, not index.allows_repeats, chunk.count_ones() == 1
  require candidates.starts.get(slot) is some(start) and candidates.chunks.get(start + at) == chunk
  claim every fill: Fill {
    bit = bit_in(index, fill, other)
    if candidates.allows(index, fill) and bit_in(index, fill, slot) / 64 == at {
      at < set_size(index, other) and (bit / 64 != at or has_bit(~chunk, bit % 64))
    }
  } by {
    // The other slot's word has a bit in its own set, and that can't be the chunk's only bit.
    word_is_in_set(candidates, index, fill, other)
    one_bit_only(chunk, bit_in(index, fill, slot) % 64, bit_in(index, fill, other) % 64)
  }
}

proof fn one_bit_only(chunk: u64, a: Int, b: Int) {
  require chunk.count_ones() == 1, has_bit(chunk, a), 0 <= b < 64
  claim a == b or has_bit(~chunk, b)

  prove chunk & (chunk -% 1) == 0 by bits
  prove chunk == u64(1) <<% a by bits
}

// One of the words, in one of the occupied chunks, has this letter at this position.
spec fn is_in_use(
  group: WordGroup,
  words: [u64],
  occupied: [Size],
  position: Int,
  letter: Int,
) -> Bool {
  any bit in 0..group.ranks.size {
    has_member(words, 0, bit) and occupied.has(bit / 64) and group.has_letter(bit, position, letter)
  }
}

spec fn has_any_letter(group: WordGroup, bit: Int, position: Int, letters: u64) -> Bool {
  any letter in 0..word_index.letter_count {
    has_bit(letters, letter) and group.has_letter(bit, position, letter)
  }
}

// What the chunks were when the trail had this size.
spec fn rewound(chunks: [u64], trail: [Change], size: Int) -> [u64] {
  if trail.size <= max(size, 0) { return chunks }
  rewound(undone(chunks, trail[trail.size - 1]), trail[..trail.size - 1], size)
}

spec fn undone(chunks: [u64], change: Change) -> [u64] {
  if change.at < chunks.size { chunks.with_item_at(change.at, change.before) } else { chunks }
}

proof fn rewinds_in_stages(chunks: [u64], trail: [Change], middle: Int, size: Int) {
  require 0 <= size <= middle <= trail.size
  claim rewound(rewound(chunks, trail, middle), trail[..middle], size)
    == rewound(chunks, trail, size)

  if middle < trail.size {
    rewinds_in_stages(undone(chunks, trail[trail.size - 1]), trail[..trail.size - 1], middle, size)
  }
}

proof fn rewinds_one_more(chunks: [u64], trail: [Change], size: Int) {
  require 0 <= size < trail.size
  claim rewound(chunks, trail, size) == undone(rewound(chunks, trail, size + 1), trail[size])
}

// A slot is only queued when it loses a word, so each pass of `propagate` lowers this.
spec fn Candidates.work_left(self) -> Int { @chunks.sum() + @narrowed.size }

// Lemmas about why the candidates rule out enough, so that one word in each slot makes a real fill.
part of candidates

spec fn Candidates.is_laid_out_for(self, index: WordIndex) -> Bool {
  @starts.size == index.slots.size and is_laid_out(@chunks.size, @starts, index)
}

spec fn ranks_of(index: WordIndex, slot: Int) -> [Rank] {
  if index.slots.get(slot) is some(indexed) { index.groups[indexed.group].ranks } else { [] }
}

spec fn has_word(chunks: [u64], starts: [Size], index: WordIndex, slot: Int, bit: Int) -> Bool {
  0 <= slot < min(starts.size, index.slots.size)
    and bit < set_size(index, slot) * 64
    and has_member(chunks, starts[slot], bit)
}

// The slot has no word but this one.
spec fn has_only(chunks: [u64], starts: [Size], index: WordIndex, slot: Int, bit: Int) -> Bool {
  0 <= slot < index.slots.size and every other in 0..set_size(index, slot) * 64 {
    other == bit or not has_word(chunks, starts, index, slot, other)
  }
}

spec fn letter_at(index: WordIndex, rank: Rank, position: Int) -> Int {
  word = index.puzzle.words.get(rank) else return 0
  digit_of(word.get(position) else 0)
}

// Each slot could hold each of its words, and the squares have those words' letters.
spec fn is_consistent(chunks: [u64], starts: [Size], index: WordIndex) -> Bool {
  starts.size == index.slots.size
    and is_laid_out(chunks.size, starts, index)
    and grid.only_cross(index.puzzle.grid.slots)
    and has_sound_words(chunks, starts, index)
}

spec fn has_sound_words(chunks: [u64], starts: [Size], index: WordIndex) -> Bool {
  opaque
  index.puzzle.grid.squares.size <= chunks.size and every slot, found in index.puzzle.grid.slots {
    every bit, rank in ranks_of(index, slot) {
      if has_word(chunks, starts, index, slot, bit) {
        index.puzzle.can_hold(slot, rank) and every position, square in found.squares {
          has_bit(chunks[square], letter_at(index, rank, position))
        }
      }
    }
  }
}

// No other slot of this length has the word.
spec fn is_reserved(chunks: [u64], starts: [Size], index: WordIndex, slot: Int, bit: Int) -> Bool {
  index.slots.get(slot) is some(indexed) and every other in index.groups[indexed.group].slots {
    other == slot or not has_word(chunks, starts, index, other, bit)
  }
}

// The crossing's square has no letter but this word's.
spec fn is_pinned(chunks: [u64], index: WordIndex, crossing: Crossing, rank: Rank) -> Bool {
  chunks.get(crossing.square) is some(letters) and every letter in 0..64 {
    if has_bit(letters, letter) { letter == letter_at(index, rank, crossing.position) }
  }
}

// The slot isn't empty, and if it's down to one word, the other slots have taken that into account.
spec fn is_passed_on(chunks: [u64], starts: [Size], index: WordIndex, slot: Int) -> Bool {
  opaque
  0 <= slot < index.slots.size and every bit, rank in ranks_of(index, slot) {
    if has_only(chunks, starts, index, slot, bit) {
      has_word(chunks, starts, index, slot, bit)
        and (index.allows_repeats or is_reserved(chunks, starts, index, slot, bit))
        and every crossing in index.slots[slot].crossings {
          is_pinned(chunks, index, crossing, rank)
        }
    }
  }
}

// Every slot's losses have been passed on, apart from those in the queue and the one in hand.
spec fn Candidates.is_caught_up(self, index: WordIndex, in_hand: Int?) -> Bool {
  is_consistent(@chunks, @starts, index) and every slot, is_queued in @is_narrowed {
    is_queued or slot == in_hand or is_passed_on(@chunks, @starts, index, slot)
  }
}

// Nothing is left to pass on, and each of the first slots has only the word that was placed in it.
spec fn is_settled(chunks: [u64], starts: [Size], index: WordIndex, placed: [Rank]) -> Bool {
  opaque
  is_consistent(chunks, starts, index)
    and (every slot in 0..index.slots.size { is_passed_on(chunks, starts, index, slot) })
    and every slot, rank in placed {
      index.puzzle.has_length_of(slot, rank)
        and has_only(chunks, starts, index, slot, index.bit_of_rank[rank])
    }
}

spec fn has_shrunk(chunks: [u64], earlier: [u64]) -> Bool {
  chunks.size == earlier.size and every at, chunk in chunks {
    every bit in 0..64 {
      if has_bit(chunk, bit) { has_bit(earlier[at], bit) }
    }
  }
}

spec fn has_same_words(chunks: [u64], earlier: [u64], start: Int, size: Int) -> Bool {
  every at in start..start + size { chunks.get(at) == earlier.get(at) }
}

// Words and letters have only been lost since then, and each slot that lost a word is queued.
spec fn Candidates.narrows(self, earlier: Candidates, index: WordIndex) -> Bool {
  if not earlier.is_laid_out_for(index) { return true }
  @starts == earlier.starts
    and has_shrunk(@chunks, earlier.chunks)
    and every slot, is_queued in @is_narrowed {
      if not is_queued {
        not earlier.is_narrowed[slot]
          and has_same_words(@chunks, earlier.chunks, @starts[slot], set_size(index, slot))
      }
    }
}

spec fn has_same_letters(chunks: [u64], earlier: [u64], index: WordIndex) -> Bool {
  has_same_words(chunks, earlier, 0, index.puzzle.grid.squares.size)
}

// The same, and no square has lost a letter yet.
spec fn Candidates.narrows_words(self, earlier: Candidates, index: WordIndex) -> Bool {
  @narrows(earlier, index)
    and (not earlier.is_laid_out_for(index) or has_same_letters(@chunks, earlier.chunks, index))
}

// These chunks hold all of the slot's words.
spec fn Candidates.has_words_within(self, index: WordIndex, slot: Int, occupied: [Size]) -> Bool {
  every bit in 0..ranks_of(index, slot).size {
    if has_word(@chunks, @starts, index, slot, bit) { occupied.has(bit / 64) }
  }
}

proof fn losing_words_is_consistent(
  chunks: [u64],
  earlier: [u64],
  starts: [Size],
  index: WordIndex,
) {
  claim if is_consistent(earlier, starts, index)
      and has_shrunk(chunks, earlier)
      and has_same_letters(chunks, earlier, index) {
    is_consistent(chunks, starts, index)
  }
}

proof fn stays_passed_on(
  chunks: [u64],
  earlier: [u64],
  starts: [Size],
  index: WordIndex,
  slot: Int,
) {
  require is_passed_on(earlier, starts, index, slot),
    has_shrunk(chunks, earlier),
    0 <= slot < min(starts.size, index.slots.size)
  require has_same_words(chunks, earlier, starts[slot], set_size(index, slot))
  claim is_passed_on(chunks, starts, index, slot)

  prove every bit in 0..set_size(index, slot) * 64 {
    has_word(chunks, starts, index, slot, bit) == has_word(earlier, starts, index, slot, bit)
  }
}

proof fn stays_caught_up(now: Candidates, earlier: Candidates, index: WordIndex, in_hand: Int?) {
  claim if earlier.is_caught_up(index, in_hand)
      and now.narrows(earlier, index)
      and is_consistent(now.chunks, now.starts, index) {
    now.is_caught_up(index, in_hand)
  } by {
    prove every slot, is_queued in now.is_narrowed {
      if not is_queued and slot != in_hand { is_passed_on(now.chunks, now.starts, index, slot) }
    } by {
      stays_passed_on(now.chunks, earlier.chunks, now.starts, index, slot)
    }
  }
}

proof fn first_sets_are_consistent(chunks: [u64], starts: [Size], index: WordIndex) {
  require has_first_sets(chunks, starts, index), starts.size == index.slots.size
  claim if grid.only_cross(index.puzzle.grid.slots) { is_consistent(chunks, starts, index) }
}

// Each of the slot's words, in its first few chunks, has one of these letters at this position.
spec fn keeps_to(
  letters: u64,
  chunks: [u64],
  starts: [Size],
  index: WordIndex,
  slot: Int,
  position: Int,
  end: Int,
) -> Bool {
  every bit, rank in ranks_of(index, slot) {
    if bit / 64 < end and has_word(chunks, starts, index, slot, bit) {
      has_bit(letters, letter_at(index, rank, position))
    }
  }
}

// A square can lose letters once both of its slots have lost the words that need them.
proof fn losing_letters_is_consistent(
  chunks: [u64],
  earlier: [u64],
  starts: [Size],
  index: WordIndex,
  slot: Int,
  crossing: Crossing,
) {
  require is_consistent(earlier, starts, index),
    has_shrunk(chunks, earlier),
    word_index.is_crossing(index.puzzle, slot, crossing)
  require every square in 0..index.puzzle.grid.squares.size {
    square == crossing.square or chunks.get(square) == earlier.get(square)
  }

  require chunks.get(crossing.square) is some(letters)
    and keeps_to(letters, earlier, starts, index, slot, crossing.position, set_size(index, slot))
    and keeps_to(
      letters,
      chunks,
      starts,
      index,
      crossing.other_slot,
      crossing.other_position,
      set_size(index, crossing.other_slot),
    )
  claim is_consistent(chunks, starts, index)

  prove every third, found in index.puzzle.grid.slots {
    every position, square in found.squares {
      if square == crossing.square {
        (third == slot and position == crossing.position)
          or (third == crossing.other_slot and position == crossing.other_position)
      }
    }
  }
}

// With one word in every slot and nothing left to pass on, the words make a fill.
proof fn lone_words_are_a_fill(chunks: [u64], starts: [Size], index: WordIndex, fill: [Rank]) {
  require is_settled(chunks, starts, index, fill), fill.size == index.slots.size
  claim index.puzzle.is_fill(fill)

  prove every slot, rank in fill {
    bit = index.bit_of_rank[rank]
    ranks_of(index, slot).get(bit) == rank
      and has_word(chunks, starts, index, slot, bit)
      and (index.allows_repeats or is_reserved(chunks, starts, index, slot, bit))
      and (every crossing in index.slots[slot].crossings {
        is_pinned(chunks, index, crossing, rank)
      })
  }

  prove every slot, rank in fill {
    index.puzzle.can_hold(slot, rank)
      and every position, square in index.puzzle.grid.slots[slot].squares {
        has_bit(chunks[square], letter_at(index, rank, position))
      }
  }

  prove every slot, rank in fill {
    every position, square in index.puzzle.grid.slots[slot].squares {
      every other in 0..slot {
        every other_position, other_square in index.puzzle.grid.slots[other].squares {
          if square == other_square {
            letter_at(index, rank, position) == letter_at(index, fill[other], other_position)
          }
        }
      }
    }
  }
}

proof fn only_word_is_one_bit(chunks: [u64], starts: [Size], index: WordIndex, slot: Int, at: Int) {
  claim every bit in 0..ranks_of(index, slot).size {
    if bit / 64 == at
        and has_only(chunks, starts, index, slot, bit)
        and has_word(chunks, starts, index, slot, bit) {
      chunks[starts[slot] + at].count_ones() == 1
    }
  } by {
    prove every each in 0..64 {
      has_bit(chunks[starts[slot] + at], each)
        == has_word(chunks, starts, index, slot, at * 64 + each)
    }

    lone_bit_counts_once(chunks[starts[slot] + at], bit % 64)
  }
}

proof fn lone_bit_counts_once(chunk: u64, bit: Int) {
  require 0 <= bit < 64, every each in 0..64 { has_bit(chunk, each) == (each == bit) }
  claim chunk.count_ones() == 1
}

spec fn is_within(words: [u64], bit: Int) -> Bool {
  every other in 0..words.size * 64 { other == bit or not has_member(words, 0, other) }
}

// If the set has only one word, there's no letter here but that word's.
spec fn keeps_to_lone_word(letters: u64, group: WordGroup, words: [u64], position: Int) -> Bool {
  every bit in 0..group.ranks.size {
    if is_within(words, bit) {
      every letter in 0..64 {
        if has_bit(letters, letter) {
          letter < word_index.letter_count and group.has_letter(bit, position, letter)
        }
      }
    }
  }
}

proof fn shared_bit_is_lone_word(words: [u64], others: [u64], occupied: [Size]) {
  claim every at in occupied {
    every bit in 0..others.size * 64 {
      if at < min(words.size, others.size)
          and words[at] & others[at] != 0
          and is_within(words, bit) {
        has_member(others, 0, bit)
      }
    }
  }
}

// The index has a candidate under its own letter and no other, and the square has that letter.
proof fn word_is_under_its_letter(
  candidates: Candidates,
  index: WordIndex,
  slot: Int,
  bit: Int,
  position: Int,
) {
  require 0 <= slot < index.slots.size, 0 <= bit < ranks_of(index, slot).size
  require 0 <= position < index.puzzle.grid.slots[slot].squares.size

  spec (chunks, starts) = (candidates.chunks, candidates.starts)
  spec letter = letter_at(index, ranks_of(index, slot)[bit], position)
  claim 0 <= letter < word_index.letter_count
  claim every each in 0..word_index.letter_count {
    index.groups[index.slots[slot].group].has_letter(bit, position, each) == (each == letter)
  }

  claim if is_consistent(chunks, starts, index) and has_word(chunks, starts, index, slot, bit) {
    has_bit(chunks[index.puzzle.grid.slots[slot].squares[position]], letter)
  }
}

// The letters that are in use suit all of the slot's words, and if it has only one, just that one.
proof fn kept_letters_are_the_slots(
  candidates: Candidates,
  index: WordIndex,
  slot: Int,
  occupied: [Size],
  crossing: Crossing,
  kept: u64,
) {
  require 0 <= slot < min(index.slots.size, candidates.starts.size),
    index.slots[slot].crossings.has(crossing)

  spec (chunks, starts) = (candidates.chunks, candidates.starts)

  require starts[slot] + set_size(index, slot) <= chunks.size, crossing.square < chunks.size

  spec group = index.groups[index.slots[slot].group]
  spec words = chunks[starts[slot]..starts[slot] + set_size(index, slot)]

  require keeps_to_lone_word(kept, group, words, crossing.position)
  require every letter in 0..64 {
    if has_bit(chunks[crossing.square], letter)
        and is_in_use(group, words, occupied, crossing.position, letter) {
      has_bit(kept, letter)
    }
  }

  claim if is_consistent(chunks, starts, index)
      and candidates.has_words_within(index, slot, occupied) {
    keeps_to(kept, chunks, starts, index, slot, crossing.position, set_size(index, slot))
  }

  claim every bit, rank in ranks_of(index, slot) {
    if has_only(chunks, starts, index, slot, bit) {
      every letter in 0..64 {
        if has_bit(kept, letter) { letter == letter_at(index, rank, crossing.position) }
      }
    }
  }
}

proof fn settles_one_more(
  chunks: [u64],
  earlier: [u64],
  starts: [Size],
  index: WordIndex,
  placed: [Rank],
  word: Rank,
) {
  require is_settled(earlier, starts, index, placed),
    is_settled(chunks, starts, index, []),
    has_shrunk(chunks, earlier)
  require index.puzzle.has_length_of(placed.size, word),
    has_only(chunks, starts, index, placed.size, index.bit_of_rank[word])
  claim is_settled(chunks, starts, index, placed + [word])
}

// The slot has been passed on, up to this crossing.
spec fn Candidates.has_passed_on(
  self,
  before: Candidates,
  index: WordIndex,
  slot: Int,
  crossings: [Crossing],
) -> Bool {
  @narrows(before, index)
    and is_consistent(@chunks, @starts, index)
    and every bit, rank in ranks_of(index, slot) {
      if has_only(before.chunks, @starts, index, slot, bit) {
        has_word(before.chunks, @starts, index, slot, bit)
          and (index.allows_repeats or is_reserved(@chunks, @starts, index, slot, bit))
          and every crossing in crossings { is_pinned(@chunks, index, crossing, rank) }
      }
    }
}

proof fn finishes_slot(now: Candidates, before: Candidates, index: WordIndex, slot: Int) {
  require 0 <= slot < index.slots.size
  claim if before.is_caught_up(index, slot)
      and now.has_passed_on(before, index, slot, index.slots[slot].crossings) {
    now.is_caught_up(index, none)
  } by {
    stays_caught_up(now, before, index, slot)
    prove if not now.is_narrowed[slot] { is_passed_on(now.chunks, now.starts, index, slot) }
  }
}

// `occupied` lists, once each, the slot's chunks before `end` that aren't empty.
spec fn lists_occupied(occupied: [Size], words: [u64], end: Int) -> Bool {
  end <= words.size
    and (every at in 0..end { words[at] == 0 or occupied.has(at) })
    and every place, at in occupied {
      at < end and words[at] != 0 and every earlier in 0..place { occupied[earlier] < at }
    }
}

// A slot that isn't empty and has at most one word has that word, in its one occupied chunk.
proof fn lone_word_has_one_chunk(
  candidates: Candidates,
  index: WordIndex,
  slot: Int,
  occupied: [Size],
) {
  require 0 <= slot < min(index.slots.size, candidates.starts.size), not occupied.is_empty()

  spec (chunks, starts) = (candidates.chunks, candidates.starts)
  spec size = set_size(index, slot)

  require starts[slot] + size <= chunks.size,
    lists_occupied(occupied, chunks[starts[slot]..starts[slot] + size], size)

  claim candidates.has_words_within(index, slot, occupied)
  claim every bit in 0..ranks_of(index, slot).size {
    if has_only(chunks, starts, index, slot, bit) {
      has_word(chunks, starts, index, slot, bit) and occupied.size == 1 and occupied[0] == bit / 64
    }
  } by {
    prove every at in occupied {
      at == bit / 64 and has_word(chunks, starts, index, slot, bit)
    } by {
      prove has_word(
        chunks,
        starts,
        index,
        slot,
        at * 64 + chunks[starts[slot] + at].trailing_zeros(),
      )
    }
  }
}

// Once every slot has had a word placed in it, they make a real fill.
pub proof fn settled_words_are_a_fill(candidates: Candidates, index: WordIndex, fill: [Rank]) {
  claim if candidates.is_settled_on(index, fill) and fill.size >= index.slots.size {
    index.puzzle.is_fill(fill)
  } by {
    lone_words_are_a_fill(candidates.chunks, candidates.starts, index, fill)
  }
}

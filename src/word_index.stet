// Tables that are built once for a puzzle, so that the search can test 64 words at a time.
part proofs/word_index

import ./puzzle { Puzzle }
import ./word_list { Rank, Word }

pub const letter_count = 36
pub type Letter = Int where 0 <= it < letter_count

// A set of letters has a bit for each.
pub const all_letters: u64 = (1 << letter_count) - 1

pub fn letter_of(byte: u8) -> Letter { byte.to_digit(letter_count) else panic("not a letter") }

// Says whether the set that begins at `chunks[start]` has this bit.
pub spec fn has_member(chunks: [u64], start: Int, bit: Int) -> Bool {
  bit >= 0 and chunks.get(start + bit / 64) is some(chunk) and has_bit(chunk, bit % 64)
}

// The words of one length, best first. A set of them is `chunk_count` chunks of 64 bits, in which
// bit i stands for `ranks[i]`.
pub type WordGroup {
  pub readonly ranks: List<Rank>,
  pub readonly chunk_count: Size,
  pub readonly slots: List<Size>,  // the slots of this length
  sets: List<u64>,                 // a set for each position and letter
}
  claim @chunk_count == @ranks.size.ceil_div(64)

// Says whether the set for this position and letter has this bit.
pub spec fn WordGroup.has_letter(self, bit: Int, position: Int, letter: Int) -> Bool {
  is_in_set(@sets, @chunk_count, position, letter, bit)
}

// The group's words have this length, and each set has just the words that it should.
pub spec fn WordGroup.knows_letters(self, words: [Word], length: Int) -> Bool {
  every bit, rank in @ranks {
    rank < words.size and words[rank].size == length and every position in 0..length {
      every letter in 0..letter_count {
        @has_letter(bit, position, letter) == (digit_of(words[rank][position]) == letter)
      }
    }
  }
}

fn WordGroup.new(
  words: [Word],
  length: Size,
  take ranks: List<Rank>,
  take slots: List<Size>,
) -> WordGroup {
  proved require every rank in ranks { rank < words.size and words[rank].size == length }
  claim result.ranks == old ranks and result.slots == old slots
  claim result.knows_letters(words, length)

  chunk_count = ranks.size.ceil_div(64)
  var sets = List<u64>.filled(length * letter_count * chunk_count, 0)
  for bit, rank in ranks {
    for position, byte in words[rank].bytes {
      // The sets have the earlier words' letters, and this word's so far.
      invariant has_letters_before(bit, position, sets, words, length, ranks)

      proof adds_one_letter(bit, position, sets, words, length, ranks)
      sets[(position * letter_count + letter_of(byte)) * chunk_count + bit / 64] |= u64(1)
        << (bit % 64)
    }
  }

  WordGroup { ranks, chunk_count, slots, sets }
}

// Returns the set of words that have this letter at this position.
pub fn WordGroup.having(self, position: Size, letter: Letter) -> [u64] {
  claim result.size == @chunk_count
  claim every bit in 0..@ranks.size {
    has_member(result, 0, bit) == @has_letter(bit, position, letter)
  }

  start = (position * letter_count + letter) * @chunk_count
  @sets[start..start + @chunk_count]
}

// A square that a slot shares with another, and where it is in each of them.
pub data Crossing { square: Size, position: Size, other_slot: Size, other_position: Size }

pub data IndexedSlot { group: Size, crossings: List<Crossing> }

pub type WordIndex {
  pub readonly groups: List<WordGroup>,
  pub readonly slots: List<IndexedSlot>,
  pub readonly bit_of_rank: List<Size>,  // each word's bit in its group's sets
  pub readonly allows_repeats: Bool,
  pub readonly puzzle: ProofOnly<Puzzle>,
}
  claim @allows_repeats == @puzzle.allows_repeats
  claim @slots.size == @puzzle.grid.slots.size and @bit_of_rank.size == @puzzle.words.size

  // Each slot's group has all the words of its length, and only slots that are in that group.
  claim every slot, indexed in @slots {
    length = @puzzle.grid.slots[slot].squares.size
    @groups.get(indexed.group) is some(group)
      and lists_words(group.ranks, @puzzle.words, length, @bit_of_rank)
      and group.knows_letters(@puzzle.words, length)
      and every other in group.slots {
        other < @slots.size and @slots[other].group == indexed.group
      }
  }

  claim every slot, indexed in @slots {
    every crossing in indexed.crossings { is_crossing(@puzzle, slot, crossing) }
  }

  // No crossing is left out, and nor is any slot left out of its group.
  claim every slot, indexed in @slots {
    has_all_crossings(@puzzle, slot, indexed.crossings)
      and every other, found in @puzzle.grid.slots {
        found.squares.size != @puzzle.grid.slots[slot].squares.size
          or @groups[indexed.group].slots.has(other)
      }
  }

// These are the words of this length, best first, and `bit_of_rank` says where each of them is.
pub spec fn lists_words(ranks: [Rank], words: [Word], length: Int, bit_of_rank: [Size]) -> Bool {
  bit_of_rank.size <= words.size
    and (every bit, rank in ranks {
      rank < bit_of_rank.size
        and words[rank].size == length
        and bit_of_rank[rank] == bit
        and every better in 0..bit { ranks[better] < rank }
    })
    and every rank, bit in bit_of_rank { words[rank].size != length or ranks.get(bit) == rank }
}

// Both slots really go through the crossing's square, at the positions that it says.
pub spec fn is_crossing(puzzle: Puzzle, slot: Int, crossing: Crossing) -> Bool {
  slot != crossing.other_slot
    and goes_through(puzzle, slot, crossing.position, crossing.square)
    and goes_through(puzzle, crossing.other_slot, crossing.other_position, crossing.square)
}

// There's a crossing for each square that the slot shares with an earlier one.
pub spec fn has_all_crossings(puzzle: Puzzle, slot: Int, crossings: [Crossing]) -> Bool {
  puzzle.grid.slots.get(slot) is some(found) and every position, square in found.squares {
    if any earlier in 0..slot { puzzle.grid.slots[earlier].squares.has(square) } {
      any crossing in crossings { crossing.position == position }
    }
  }
}

pub spec fn goes_through(puzzle: Puzzle, slot: Int, position: Int, square: Size) -> Bool {
  puzzle.grid.slots.get(slot) is some(found) and found.squares.get(position) == square
}

pub fn WordIndex.new(puzzle: Puzzle) -> WordIndex {
  claim identical(result.puzzle, puzzle)

  var ranks_by_length = Map<Size, List<Rank>>(), bit_of_rank = List<Size>()
  for rank, word in puzzle.words {
    invariant bit_of_rank.size == rank
    invariant every length: Size {
      lists_words(ranks_by_length.get(length) else [], puzzle.words, length, bit_of_rank)
    }

    edit ranks = ranks_by_length.get_or_insert(word.size, [])
    bit_of_rank.push(ranks.size)
    ranks.push(rank)
  }

  var slots_by_length = Map<Size, List<Size>>()
  for index, slot in puzzle.grid.slots {
    invariant every length, members in slots_by_length {
      every member in members {
        member < index and puzzle.grid.slots[member].squares.size == length
      }
    }

    invariant every done in 0..index {
      slots_by_length.get(puzzle.grid.slots[done].squares.size) is some(members)
        and members.has(done)
    }

    slots_by_length.get_or_insert(slot.squares.size, []).push(index)
  }

  var groups = List<WordGroup>()
  var slots = find_crossings(puzzle).map(crossings => IndexedSlot { group: 0, crossings })
  for length, members in slots_by_length {
    invariant slots.size == puzzle.grid.slots.size
    invariant every slot, indexed in slots {
      has_all_crossings(puzzle, slot, indexed.crossings)
        and every crossing in indexed.crossings { is_crossing(puzzle, slot, crossing) }
    }

    invariant every left: Size {
      not _rest.has(left)
        or lists_words(ranks_by_length.get(left) else [], puzzle.words, left, bit_of_rank)
    }

    invariant every slot, indexed in slots {
      size = puzzle.grid.slots[slot].squares.size
      _rest.has(size)
        or (groups.get(indexed.group) is some(group)
          and lists_words(group.ranks, puzzle.words, size, bit_of_rank)
          and group.knows_letters(puzzle.words, size)
          and (every other, found in puzzle.grid.slots {
            found.squares.size != size or group.slots.has(other)
          })
          and every other in group.slots {
            other < slots.size
              and slots[other].group == indexed.group
              and puzzle.grid.slots[other].squares.size == size
          })
    }

    spec before = slots
    for done, member in members {
      invariant slots.size == before.size
      invariant every slot, indexed in slots {
        indexed.crossings == before[slot].crossings
          and indexed.group
            == if members[..done].has(slot) { groups.size } else { before[slot].group }
      }

      slots[member].group = groups.size
    }

    prove every slot in 0..slots.size {
      members.has(slot) == (puzzle.grid.slots[slot].squares.size == length)
    }

    groups.push(
      WordGroup.new(puzzle.words, length, ranks_by_length.swap_remove(length) else [], members)
    )
  }

  WordIndex {
    groups,
    slots,
    bit_of_rank,
    allows_repeats: puzzle.allows_repeats,
    puzzle: proof_only(puzzle),
  }
}

pub fn WordIndex.group_of(self, slot: Size) -> read WordGroup { @groups[@slots[slot].group] }

// Returns each slot's crossings.
fn find_crossings(puzzle: Puzzle) -> List<List<Crossing>> {
  claim result.size == puzzle.grid.slots.size
  claim every slot, found in result {
    has_all_crossings(puzzle, slot, found)
      and every crossing in found { is_crossing(puzzle, slot, crossing) }
  }

  var crossings = List.filled(puzzle.grid.slots.size, List<Crossing>())
  var first_through = Map<Size, (Size, Size)>()
  for index, slot in puzzle.grid.slots {
    invariant has_crossings_before(index, 0, puzzle, crossings, first_through)

    for position, square in slot.squares {
      invariant has_crossings_before(index, position, puzzle, crossings, first_through)

      if first_through.get(square) is some((other_slot, other_position)) {
        crossings[index].push(Crossing { square, position, other_slot, other_position })
        crossings[other_slot].push(Crossing {
          square,
          position: other_position,
          other_slot: index,
          other_position: position,
        })
      } else {
        first_through[square] = (index, position)
      }
    }
  }

  crossings
}

// Tables that are built once for a puzzle, so that the search can test 64 words at a time.
import ./puzzle { Puzzle }
import ./word_list { Rank, Word }

const letter_count = 36
pub type Letter = Int where 0 <= it < letter_count

// A set of letters has a bit for each.
pub const all_letters: u64 = (1 << letter_count) - 1

pub fn letter_of(byte: u8) -> Letter { byte.to_digit(letter_count) else panic("not a letter") }

// The words of one length, best first. A set of them is `chunk_count` chunks of 64 bits, in which
// bit i stands for `ranks[i]`.
pub type WordGroup {
  pub readonly ranks: List<Rank>,
  pub readonly chunk_count: Size,
  pub readonly slots: List<Size>,  // the slots of this length
  sets: List<u64>,                 // a set for each position and letter
}

fn WordGroup.new(
  words: [Word],
  length: Size,
  take ranks: List<Rank>,
  take slots: List<Size>,
) -> WordGroup {
  chunk_count = ranks.size.ceil_div(64)
  var sets = List<u64>.filled(length * letter_count * chunk_count, 0)
  for bit, rank in ranks {
    for position, byte in words[rank].bytes {
      sets[(position * letter_count + letter_of(byte)) * chunk_count + bit / 64] |= u64(1)
        << (bit % 64)
    }
  }

  WordGroup { ranks, chunk_count, slots, sets }
}

// Returns the set of words that have this letter at this position.
pub fn WordGroup.having(self, position: Size, letter: Letter) -> [u64] {
  start = (position * letter_count + letter) * @chunk_count
  @sets[start..start + @chunk_count]
}

// A square that a slot shares with another, and where it is in each of them.
pub data Crossing { square: Size, position: Size, other_slot: Size, other_position: Size }

pub data IndexedSlot { group: Size, crossings: List<Crossing> }

pub type WordIndex {
  pub readonly groups: List<WordGroup>,
  pub readonly slots: List<IndexedSlot>,
  pub readonly bit_of_rank: List<Size>,  // each word's bit in its group's sets
  pub readonly allows_repeats: Bool,
}

pub fn WordIndex.new(puzzle: Puzzle) -> WordIndex {
  var ranks_by_length = Map<Size, List<Rank>>(), bit_of_rank = List<Size>()
  for rank, word in puzzle.words {
    edit ranks = ranks_by_length.get_or_insert(word.size, [])
    bit_of_rank.push(ranks.size)
    ranks.push(rank)
  }

  var slots_by_length = Map<Size, List<Size>>()
  for index, slot in puzzle.grid.slots {
    slots_by_length.get_or_insert(slot.squares.size, []).push(index)
  }

  var groups = List<WordGroup>()
  var slots = find_crossings(puzzle).map(crossings => IndexedSlot { group: 0, crossings })
  for length, members in slots_by_length {
    for slot in members { slots[slot].group = groups.size }
    groups.push(
      WordGroup.new(puzzle.words, length, ranks_by_length.swap_remove(length) else [], members)
    )
  }

  WordIndex { groups, slots, bit_of_rank, allows_repeats: puzzle.allows_repeats }
}

pub fn WordIndex.group_of(self, slot: Size) -> read WordGroup { @groups[@slots[slot].group] }

// Returns each slot's crossings.
fn find_crossings(puzzle: Puzzle) -> List<List<Crossing>> {
  var crossings = List.filled(puzzle.grid.slots.size, List<Crossing>())
  var first_through = Map<Size, (Size, Size)>()
  for index, slot in puzzle.grid.slots {
    for position, square in slot.squares {
      if first_through.get(square) is some((other_slot, other_position)) {
        crossings[index].push(Crossing { square, position, other_slot, other_position })
        crossings[other_slot].push(Crossing {
          square,
          position: other_position,
          other_slot: index,
          other_position: position,
        })
      } else {
        first_through[square] = (index, position)
      }
    }
  }

  crossings
}

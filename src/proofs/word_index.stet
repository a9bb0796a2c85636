// Lemmas about how the tables are built.
part of word_index

// The sets have the letters of the words before `next_bit`, and the first few of that word's.
spec fn has_letters_before(
  next_bit: Int,
  next_position: Int,
  sets: [u64],
  words: [Word],
  length: Int,
  ranks: [Rank],
) -> Bool {
  chunk_count = ranks.size.ceil_div(64)
  sets.size == length * letter_count * chunk_count and every bit, rank in ranks {
    rank < words.size and words[rank].size == length and every position in 0..length {
      every letter in 0..letter_count {
        is_in_set(sets, chunk_count, position, letter, bit)
          == (digit_of(words[rank][position]) == letter
            and (bit < next_bit or (bit == next_bit and position < next_position)))
      }
    }
  }
}

// It's opaque to keep the multiplication out of other proofs.
spec fn is_in_set(sets: [u64], chunk_count: Int, position: Int, letter: Int, bit: Int) -> Bool {
  opaque
  has_member(sets, (position * letter_count + letter) * chunk_count, bit)
}

// Setting a word's bit for one position and letter changes no other word, position or letter.
proof fn adds_one_letter(
  bit: Int,
  position: Int,
  sets: [u64],
  words: [Word],
  length: Int,
  ranks: [Rank],
) {
  require 0 <= bit < ranks.size, 0 <= position < length
  require has_letters_before(bit, position, sets, words, length, ranks)

  spec chunk_count = ranks.size.ceil_div(64)
  spec letter = digit_of(words[ranks[bit]][position])
  spec at = (position * letter_count + letter) * chunk_count + bit / 64
  claim 0 <= at < sets.size
  claim has_letters_before(
    bit,
    position + 1,
    sets.with_item_at(at, sets[at] | (u64(1) <<% (bit % 64))),
    words,
    length,
    ranks,
  )
}

// The crossings are right for the slots before `next_slot`, and the first few squares of that one.
spec fn has_crossings_before(
  next_slot: Int,
  next_position: Int,
  puzzle: Puzzle,
  crossings: [List<Crossing>],
  first_through: Map<Size, (Size, Size)>,
) -> Bool {
  crossings.size == puzzle.grid.slots.size
    and (every slot, found in crossings {
      every crossing in found { is_crossing(puzzle, slot, crossing) }
    })
    and (every square, first in first_through {
      goes_through(puzzle, first.0, first.1, square)
        and (first.0 < next_slot or (first.0 == next_slot and first.1 < next_position))
    })
    and every slot, found in puzzle.grid.slots {
      every position, square in found.squares {
        if slot < next_slot or (slot == next_slot and position < next_position) {
          first_through.get(square) is some(first)
            and first.0 <= slot
            and (first.0 == slot
              or any crossing in crossings[slot] { crossing.position == position })
        }
      }
    }
}

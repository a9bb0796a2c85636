// What's to be filled, and what counts as a fill. This knows nothing of how fills are found.
part proofs/puzzle

import ./grid { Grid, Slot }
import ./word_list { Rank, Word }

// The first `listed` words are the constructor's list. The rest are entries that are written in the
// grid and aren't in the list. They have ranks too, but only a written slot can hold one.
pub data Puzzle { grid: Grid, words: List<Word>, listed: Size, allows_repeats: Bool }
  where listed <= words.size

pub fn Puzzle.new(given: Grid, take list: List<Word>, allows_repeats: Bool) -> Puzzle {
  claim result.grid == given and result.allows_repeats == allows_repeats
  claim result.words[..result.listed] == old list

  // A written entry that's in the list has no second rank, which could hide a repeat.
  claim if (old list).all_distinct(word => word) { result.words.all_distinct(word => word) }

  // Each written entry stands, whatever the list has.
  claim every slot in given.slots {
    if is_written(given, slot) {
      any word in result.words { is_entry(word, given, slot) }
    }
  }

  written = written_entries(given)
  listed = list.size
  unlisted = written.difference(Set.of(list.filter(word => written.has(word))))
  list.append(unlisted.keys())
  Puzzle { grid: given, words: list, listed, allows_repeats }
}

// The grid gives every one of the slot's letters.
pub spec fn is_written(given: Grid, slot: Slot) -> Bool {
  every at in slot.squares { given.squares.get(at) != grid.blank }
}

// Reading along the slot in the grid gives the word.
pub spec fn is_entry(word: Word, given: Grid, slot: Slot) -> Bool {
  word.size == slot.squares.size
    and every position, at in slot.squares { given.squares.get(at) == word[position] }
}

fn written_entries(given: Grid) -> Set<Word> {
  claim every slot in given.slots {
    if is_written(given, slot) {
      any word in result { is_entry(word, given, slot) }
    }
  }

  var entries = Set<Word>()
  for done, slot in given.slots {
    invariant every earlier in given.slots[..done] {
      if is_written(given, earlier) {
        any word in entries { is_entry(word, given, earlier) }
      }
    }

    if has_blank(given, slot) { continue }
    letters = slot.squares.map(at => given.squares[at])

    // allow(slow-guard): it reads each written entry once.
    entries.put(letters.into_text() else panic("a grid has only ASCII"))
  }

  entries
}

pub fn has_blank(given: Grid, slot: Slot) -> Bool {
  claim result == not is_written(given, slot)

  slot.squares.any(at => given.squares[at] == grid.blank)
}

// A word for each slot, in the slots' sequence. So `<` says which of two fills is earlier.
pub type Fill = List<Rank>

// What it means to be a fill. Every claim about fills comes down to this.
pub spec fn Puzzle.is_fill(self, fill: [Rank]) -> Bool {
  fill.size == @grid.slots.size
    and (every slot, rank in fill { @can_hold(slot, rank) })
    and (every slot in 0..fill.size {
      every other in 0..slot { @agree(slot, fill[slot], other, fill[other]) }
    })
    and (@allows_repeats or fill.all_distinct(rank => rank))
}

// The word is as long as the slot, and has the letters that were given there. It's in the list,
// unless the slot is written.
pub spec fn Puzzle.can_hold(self, slot: Int, rank: Rank) -> Bool {
  0 <= slot < @grid.slots.size
    and rank < @words.size
    and (rank < @listed or is_written(@grid, @grid.slots[slot]))
    and @words[rank].size == @grid.slots[slot].squares.size
    and every position, at in @grid.slots[slot].squares {
      @grid.squares[at] == grid.blank or @grid.squares[at] == @words[rank][position]
    }
}

pub spec fn Puzzle.has_length_of(self, slot: Int, rank: Rank) -> Bool {
  @grid.slots.get(slot) is some(found)
    and @words.get(rank) is some(word)
    and word.size == found.squares.size
}

// The two words have the same letter wherever their slots cross.
pub spec fn Puzzle.agree(self, slot: Int, rank: Rank, other: Int, other_rank: Rank) -> Bool {
  require @can_hold(slot, rank), @can_hold(other, other_rank)

  every position, at in @grid.slots[slot].squares {
    every other_position, other_at in @grid.slots[other].squares {
      at != other_at or @words[rank][position] == @words[other_rank][other_position]
    }
  }
}

// Reading along the slot in these squares gives the word.
spec fn Puzzle.spells(self, squares: [u8], slot: Int, rank: Rank) -> Bool {
  @can_hold(slot, rank)
    and squares.size == @grid.squares.size
    and every position, at in @grid.slots[slot].squares { squares[at] == @words[rank][position] }
}

// These squares have the constructor's own letters and blocks.
spec fn Puzzle.is_kept_in(self, squares: [u8]) -> Bool {
  squares.size == @grid.squares.size
    and every at, given in @grid.squares { given == grid.blank or squares[at] == given }
}

// Returns the grid's squares with the fill written in, or none if it isn't a fill of this puzzle.
pub fn Puzzle.draw(self, fill: [Rank]) -> List<u8>? {
  claim (result is not none) == @is_fill(fill)
  claim if result is some(drawn) {
    @is_kept_in(drawn) and every slot, rank in fill { @spells(drawn, slot, rank) }
  }

  if fill.size != @grid.slots.size { return none }
  if not @allows_repeats and Set.of(fill).size != fill.size { return none }

  var squares = copy @grid.squares
  for index, slot in @grid.slots {
    invariant @is_kept_in(squares)
    invariant every done in 0..index { @spells(squares, done, fill[done]) }

    // A real fill's later words find nothing in their way.
    invariant if @is_fill(fill) {
      every later in index..fill.size {
        every position, at in @grid.slots[later].squares {
          squares[at] == grid.blank or squares[at] == @words[fill[later]][position]
        }
      }
    }

    word = try @words.get(fill[index])
    if fill[index] >= @listed and has_blank(@grid, slot) { return none }
    if not fits(squares, slot, word) { return none }
    for position, at in slot.squares { squares[at] = word[position] }
  }

  squares
}

// Says whether the word is the slot's length, and agrees with the letters that are there.
fn fits(squares: [u8], slot: Slot, word: [u8]) -> Bool {
  if word.size != slot.squares.size { return false }
  for position, at in slot.squares {
    if squares[at] != grid.blank and squares[at] != word[position] { return false }
  }

  true
}

// The slot has a blank, and no word fits it even by itself.
spec fn Puzzle.is_hopeless(self, slot: Int) -> Bool {
  @grid.slots.get(slot) is some(found)
    and not is_written(@grid, found)
    and every rank in 0..@words.size { not @can_hold(slot, rank) }
}

// Finds the first hopeless slot, which is the usual reason for having no fill.
pub fn Puzzle.hopeless_slot(self) -> read Slot? {
  claim if result is some(named) {
    any slot in 0..@grid.slots.size {
      @grid.slots[slot] == named
        and @is_hopeless(slot)
        and every earlier in 0..slot { not @is_hopeless(earlier) }
    }
  } else {
    every slot in 0..@grid.slots.size { not @is_hopeless(slot) }
  }

  @grid.slots.first_where(slot => {
    has_blank(@grid, slot) and not @words[..@listed].any(word => fits(@grid.squares, slot, word))
  })
}

// In the first slot where they differ, `a` has the better word. Either may be just a few slots.
pub spec fn beats(a: [Rank], b: [Rank]) -> Bool {
  any slot in 0..min(a.size, b.size) { a[..slot] == b[..slot] and a[slot] < b[slot] }
}

// What's to be filled, and what counts as a fill. This knows nothing of how fills are found.
import ./grid { Grid, Slot }
import ./word_list { Rank }

pub data Puzzle { grid: Grid, words: List<Text>, allows_repeats: Bool }

// A word for each slot, in the slots' sequence. So `<` says which of two fills is earlier.
pub type Fill = List<Rank>

// Returns the grid's squares with the fill written in, or none if it isn't a fill of this puzzle.
pub fn Puzzle.draw(self, fill: [Rank]) -> List<u8>? {
  if fill.size != @grid.slots.size { return none }
  if not @allows_repeats and Set.of(fill).size != fill.size { return none }

  var squares = copy @grid.squares
  for index, slot in @grid.slots {
    word = try @words.get(fill[index])
    if not fits(squares, slot, word) { return none }
    for position, at in slot.squares { squares[at] = word[position] }
  }

  squares
}

// Says whether the word is the slot's length, and agrees with the letters that are there.
fn fits(squares: [u8], slot: Slot, word: [u8]) -> Bool {
  if word.size != slot.squares.size { return false }
  for position, at in slot.squares {
    if squares[at] != grid.blank and squares[at] != word[position] { return false }
  }

  true
}

// Finds a slot that no word fits even by itself, which is the usual reason for having no fill.
pub fn Puzzle.hopeless_slot(self) -> read Slot? {
  @grid.slots.first_where(slot => not @words.any(word => fits(@grid.squares, slot, word)))
}

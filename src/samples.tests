// Puzzles that several modules' tests use.
import ./grid
import ./puzzle { Puzzle }
import ./word_list

// Takes rows and words that are separated by spaces.
pub fn puzzle_of(rows: Str, words: Str, allows_repeats: Bool = false) -> Puzzle {
  Puzzle {
    grid: grid.parse(rows.replace(" ", "\n")) catch e { panic("a bad grid: {e}") },
    words: word_list.parse(words.replace(" ", "\n")) catch e { panic("a bad word: {e}") },
    allows_repeats,
  }
}

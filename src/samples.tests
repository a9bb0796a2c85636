// Puzzles that several modules' tests use.
import random
import ./grid
import ./puzzle { Puzzle }
import ./word_list

// Takes rows and words that are separated by spaces.
pub fn puzzle_of(rows: Str, words: Str, allows_repeats: Bool = false) -> Puzzle {
  Puzzle {
    grid: grid.parse(rows.replace(" ", "\n")) catch e { panic("a bad grid: {e}") },
    words: word_list.parse(words.replace(" ", "\n")) catch e { panic("a bad word: {e}") },
    allows_repeats,
  }
}

const shapes: List<Text> = [
  "... ... ...",
  "#.. ... ..#",
  "... .#. ...",
  ".. ..",
  "..#.. .###.",
  "...# #...",
  ".... .##. ..#.",
  "..",
]

// A small puzzle with so few letters that its words often cross. Some have no fill, and some many.
pub fn random_puzzle(seed: u32) -> Puzzle {
  var rng = random.new(seed)
  var rows = ""
  for square in shapes[rng.below(shapes.size)].bytes {
    rows.push(if square == '.' and rng.below(16) == 0 { "ABC"[rng.below(3)] } else { square })
  }

  words = List.filled_by(rng.below(36), _ => {
    List.filled_by(2 + rng.below(5) % 3, _ => "ABC"[rng.below(3)]).utf8_lossy()
  })

  puzzle_of(rows, words.join(" "), allows_repeats: rng.below(4) == 0)
}

// Puzzles that several modules' tests use.
import random
import /src/grid { Grid }
import ./model
import /src/puzzle { Puzzle }
import /src/scores { Inputs }
import /src/word_list { ScoredWord, Scoring }

// Takes rows and words that are separated by spaces.
pub fn puzzle_of(rows: Str, words: Str, allows_repeats: Bool = false) -> Puzzle {
  Puzzle.new(grid_of(rows), list_of(words, :ignored).map(entry => entry.word), allows_repeats)
}

// The same, for words with scores. Repeats are allowed.
pub fn inputs_of(rows: Str, words: Str) -> Inputs {
  Inputs { grid: grid_of(rows), list: list_of(words, :required), allows_repeats: true }
}

fn grid_of(rows: Str) -> Grid {
  grid.parse(rows.replace(" ", "\n")) catch e { panic("a bad grid: {e}") }
}

fn list_of(words: Str, scoring: Scoring) -> List<ScoredWord> {
  word_list.parse(words.replace(" ", "\n"), scoring) catch e { panic("a bad word: {e}") }
}

pub type Kind = random | themed | long_list | cornered

// Has the test run on a puzzle of each of these kinds.
pub fn each_puzzle(seed: u32, kinds: [Kind] = [:random, :themed]) -> Puzzle {
  match each(kinds) {
    :random => random_puzzle(seed)
    :themed => themed_puzzle(seed)
    :long_list => long_list_puzzle(seed)
    :cornered => cornered_puzzle(seed)
  }
}

const shapes: List<Text> = [
  "... ... ...",
  "#.. ... ..#",
  "... .#. ...",
  ".. ..",
  "..#.. .###.",
  "...# #...",
  ".... .##. ..#.",
  "..",
]

// A small puzzle with so few letters that its words often cross. Some have no fill, and some many.
pub fn random_puzzle(seed: u32) -> Puzzle {
  var rng = random.new(seed)
  var rows = ""
  for square in shapes[rng.below(shapes.size)].bytes {
    rows.push(if square == '.' and rng.below(16) == 0 { "ABC"[rng.below(3)] } else { square })
  }

  words = List.filled_by(rng.below(36), _ => {
    List.filled_by(2 + rng.below(5) % 3, _ => "ABC"[rng.below(3)]).utf8_lossy()
  })

  puzzle_of(rows, words.join(" "), allows_repeats: rng.below(4) == 0)
}

// A ? is a letter that's given.
const shapes_with_letters: List<Text> = ["?. ..", ".. .?", "..? #.#", "?.. ##. #?.", "?.#.? .###."]

// A puzzle with given letters, and with a few 64-word chunks of each length. It has at least one
// fill unless its words repeat, and they may be anywhere in the list.
pub fn long_list_puzzle(seed: u32) -> Puzzle {
  var rng = random.new(seed)
  var words = List.filled_by(150 + rng.below(350), _ => random_word(edit rng, 2 + rng.below(2)))
  shape = shapes_with_letters[rng.below(shapes_with_letters.size)]
  var rows = "", solved = List<u8>()
  for square in shape.bytes {
    letter = random_word(edit rng, 1)[0]
    rows.add(if square == '?' { "{Char(letter)}" } else { "{Char(square)}" })
    if square != ' ' {
      solved.push(if square == '#' { square } else { letter })
    }
  }

  for entry in model.entries_of(shape.bytes.find_or_end(' '), solved) {
    words.push(entry.squares.map(at => solved[at]).utf8_lossy())
  }

  rng.shuffle(edit words)
  puzzle_of(rows, words.join(" "), allows_repeats: rng.below(4) == 0)
}

// One of the puzzles above with some entries written in, many of which aren't in the list. They
// come from one of its fills if it has any, but now and then one is misspelled.
pub fn themed_puzzle(seed: u32) -> Puzzle {
  var rng = random.new(seed ^ 1)
  plain = if rng.below(4) == 0 { long_list_puzzle(seed) } else { random_puzzle(seed) }
  solutions = model.all_solutions(plain)
  solution = rng.choice(solutions)
  var squares = copy plain.grid.squares, words = model.list_of(plain)
  for slot, entry in model.entries_of(plain.grid.width, plain.grid.squares) {
    if rng.below(3) > 0 { continue }
    for position, at in entry.squares {
      squares[at] = if solution is some(entries) and rng.below(16) > 0 {
        entries[slot][position]
      } else {
        "ABC"[rng.below(3)]
      }
    }
  }

  for entry in model.entries_of(plain.grid.width, squares) {
    letters = entry.squares.map(at => squares[at])
    if rng.below(3) > 0 { words.retain(word => word.bytes != letters) }
  }

  rows = squares.chunks(plain.grid.width).map(row => row.utf8_lossy())
  puzzle_of(rows.join(" "), words.join(" "), allows_repeats: rng.below(2) == 0)
}

const corners: List<Text> = [
  "..# ..#",
  "... ... ...",
  "... .#. ...",
  "#.. ... ..#",
  "1.# ### 1.# ### 1.#",
  "1.. ### 1.. ### 1.. ### 1..",
]

// A few corners in any order, with so few words that one often has no fill though its words cross.
pub fn cornered_puzzle(seed: u32) -> Puzzle {
  var rng = random.new(seed)
  rows = List.filled_by(1 + rng.below(3), _ => corners[rng.below(corners.size)]).join(" ### ")
  var words = List<Text>()
  for (length, count) in [(2, 6 + rng.below(16)), (3, 10 + rng.below(40))] {
    for n in 0..count + 2 + rng.below(4) {
      first = if n < count { "ABCD"[rng.below(4)] } else { '1' }
      words.push(([first] + List.filled_by(length - 1, _ => "ABCD"[rng.below(4)])).utf8_lossy())
    }
  }

  puzzle_of(rows, words.join(" "), allows_repeats: rng.below(4) == 0)
}

// The puzzle's list with scores that often tie, and with some words listed again further down.
pub fn scored_lines(puzzle: Puzzle, seed: u32) -> List<model.Line> {
  var rng = random.new(seed ^ 2)
  words = model.list_of(puzzle)
  (words + words.filter(_ => rng.below(4) == 0)).map(word => model.Line {
    word,
    score: max(rng.below(12), rng.below(12)),
  })
}

fn random_word(edit rng: random.Rng, length: Size) -> Text {
  rng.below(36.pow(length)).to_radix(36, length).upper_ascii()
}

// A slow, plain account of a puzzle's slots and fills. It reads only the squares and the list, and
// shares no code with the program.
import /src/puzzle { Puzzle }

pub data Entry { name: Text, squares: List<Size> }

// Returns the slots by clue number, with across before down.
pub fn entries_of(width: Size, squares: [u8]) -> List<Entry> {
  height = squares.size / width
  rows = List.filled_by(height, y => List.filled_by(width, x => Size(y * width + x)))
  columns = List.filled_by(width, x => List.filled_by(height, y => Size(y * width + x)))
  var runs = List<(Text, List<Size>)>()
  for (direction, lines) in [("Across", rows), ("Down", columns)] {
    for line in lines {
      for run in line.split_where(at => squares[at] == '#') {
        if run.size > 1 { runs.push((direction, copy run)) }
      }
    }
  }

  runs.sort_by(((_, run)) => run[0])
  var starts = runs.map(((_, run)) => run[0])
  starts.dedup()
  runs.map(((direction, run)) => {
    Entry { name: "{starts.count(start => start <= run[0])}-{direction}", squares: run }
  })
}

pub fn list_of(puzzle: Puzzle) -> List<Text> { puzzle.words[..puzzle.listed].map(word => "{word}") }

// Returns the entry if the grid gives every one of its letters.
fn written_in(puzzle: Puzzle, entry: Entry) -> Text? {
  letters = entry.squares.map(at => puzzle.grid.squares[at])
  if letters.has('.') { none } else { letters.utf8_lossy() }
}

// Returns the words of every fill, earliest first.
pub fn all_solutions(puzzle: Puzzle) -> List<List<Text>> {
  entries = entries_of(puzzle.grid.width, puzzle.grid.squares)
  var solutions: List<List<Text>> = [[]]
  for entry in entries {
    choices: List<Text> = if written_in(puzzle, entry) is some(written) {
      [written]
    } else {
      list_of(puzzle)
    }

    var longer = List<List<Text>>()
    for solution in solutions {
      for word in choices {
        if can_follow(puzzle, entries, solution, word) { longer.push(solution + [word]) }
      }
    }

    solutions = longer
  }

  solutions
}

// The same fills, with each word as its rank.
pub fn all_fills(puzzle: Puzzle) -> List<List<Size>> {
  all_solutions(puzzle).map(solution => solution.map(word => {
    Size(puzzle.words.find_where(known => known == word) else panic("{word} has no rank"))
  }))
}

fn can_follow(puzzle: Puzzle, entries: [Entry], solution: [Text], word: Text) -> Bool {
  squares = entries[solution.size].squares
  if not fits(puzzle, squares, word) { return false }
  if solution.has(word) and not puzzle.allows_repeats { return false }
  for position, square in squares {
    for slot, other in solution {
      if entries[slot].squares.find(square) is some(at) and other[at] != word[position] {
        return false
      }
    }
  }

  true
}

fn fits(puzzle: Puzzle, squares: [Size], word: Str) -> Bool {
  if word.size != squares.size { return false }
  for position, square in squares {
    given = puzzle.grid.squares[square]
    if given != '.' and given != word[position] { return false }
  }

  true
}

// Returns what the command prints if no branch runs out of anything.
pub fn output(puzzle: Puzzle) -> Text {
  if all_solutions(puzzle).first() is some(solution) {
    return "{shown(puzzle, solution)}This is the earliest fill.\n"
  }

  for entry in entries_of(puzzle.grid.width, puzzle.grid.squares) {
    if written_in(puzzle, entry) is none
        and not list_of(puzzle).any(word => fits(puzzle, entry.squares, word)) {
      return "There is no fill: no word in the list fits {entry.name}.\n"
    }
  }

  "There is no fill.\n"
}

// Returns what the command prints above its verdict.
fn shown(puzzle: Puzzle, solution: [Text]) -> Text {
  var squares = copy puzzle.grid.squares, listing = ""
  for slot, entry in entries_of(puzzle.grid.width, puzzle.grid.squares) {
    word = solution[slot]
    for position, at in entry.squares { squares[at] = word[position] }
    listing.add("{entry.name} {word}\n")
  }

  rows = squares.chunks(puzzle.grid.width).map(row => row.utf8_lossy())
  "{rows.join("\n")}\n\n{listing}\n"
}

pub data Line { word: Text, score: Int }

fn score_of(word: Str, lines: [Line]) -> Int {
  lines.first_where(line => line.word == word)?.score else panic("{word} isn't listed")
}

// Returns the list as it would be cut, and perhaps sorted, by hand.
pub fn by_hand(lines: [Line], by_score: Bool, min_score: Int) -> List<Text> {
  var words = List<Text>()
  for line in lines {
    score = score_of(line.word, lines)
    if words.has(line.word) or score < min_score { continue }
    ahead = words.count(word => not by_score or score_of(word, lines) >= score)
    words.insert(ahead, line.word)
  }

  words
}

// Returns the name and score of each of the solution's entries that isn't written.
fn scores_in(solution: [Text], puzzle: Puzzle, lines: [Line]) -> List<(Text, Int)> {
  var scores = List<(Text, Int)>()
  for slot, entry in entries_of(puzzle.grid.width, puzzle.grid.squares) {
    if written_in(puzzle, entry) is none {
      scores.push((entry.name, score_of(solution[slot], lines)))
    }
  }

  scores
}

// Reads the fill's words from what the command printed.
fn solution_in(output: Str) -> List<Text> {
  listing = output.lines().filter(line => line.contains("-Across ") or line.contains("-Down "))
  listing.filter(line => line[0].is_digit()).map(line => "{line.words().list()[1]}")
}

// Turns what the command prints without a score option into what it prints with one.
pub fn with_scores(output: Str, puzzle: Puzzle, lines: [Line], min_score: Int?) -> Text {
  solution = solution_in(output)
  if solution.is_empty() {
    least = min_score else return output
    return output.replace("in the list", "scoring {least} or more")
  }

  scores = scores_in(solution, puzzle, lines)
  var printed = output.lines().map(line => "{line}")
  for edit line in printed {
    (name, some(_)) = line.cut(' ') else continue
    if not name.contains("-") { continue }
    line += if scores.first_where(((slot, _)) => slot == name) is some((_, score)) {
      " {score}"
    } else {
      " written"
    }
  }

  if scores.min_by(((_, score)) => score) is some((name, lowest)) {
    hundredths = 100 * scores.sum(((_, score)) => score) / scores.size
    tenths = hundredths / 10 + if hundredths % 10 >= 5 { 1 } else { 0 }
    average = (F64(tenths) / 10.0).to_fixed(1)
    printed.insert(printed.size - 1, "Lowest score {lowest} at {name}, average {average}.")
  }

  printed.join("\n") + "\n"
}

fn floor_of(solution: [Text], puzzle: Puzzle, lines: [Line]) -> Int? {
  scores_in(solution, puzzle, lines).map(((_, score)) => score).min()
}

// Returns none if the command printed no fill, or one that's all written.
pub fn floor_in(output: Str, puzzle: Puzzle, lines: [Line]) -> Int? {
  solution = solution_in(output)
  if solution.is_empty() { none } else { floor_of(solution, puzzle, lines) }
}

// Returns what --cleanest prints if no branch runs out of anything. It compares all the fills.
pub fn cleanest_output(puzzle: Puzzle, lines: [Line]) -> Text {
  solutions = all_solutions(puzzle)
  floors = solutions.map(solution => floor_of(solution, puzzle, lines) else 0)
  highest = floors.max() else return output(puzzle)
  cleanest = solutions[floors.find(highest) else panic("it's one of them")]
  plain = "{shown(puzzle, cleanest)}This is the earliest fill.\n"
  "{with_scores(plain, puzzle, lines, none)}No fill is cleaner.\n"
}

// Says whether some slot has no word that would leave every slot with one.
pub fn has_dead_slot(puzzle: Puzzle) -> Bool {
  entries = entries_of(puzzle.grid.width, puzzle.grid.squares)
  fitting: List<List<Text>> = entries.map(entry => {
    if written_in(puzzle, entry) is some(written) { return [written] }
    list_of(puzzle).filter(word => fits(puzzle, entry.squares, word))
  })

  for slot, words in fitting {
    is_alive = words.any(word => {
      var choices = copy fitting
      choices[slot] = [word]
      leaves_each_a_word(puzzle, entries, choices)
    })

    if not is_alive { return true }
  }

  false
}

// Follows the crossings and the ban on repeats through, until they rule out no more words.
fn leaves_each_a_word(puzzle: Puzzle, entries: [Entry], take choices: List<List<Text>>) -> Bool {
  loop {
    before = choices.sum(words => words.size)
    for slot, entry in entries {
      for other, other_entry in entries {
        if other == slot { continue }
        if not puzzle.allows_repeats and choices[other].size == 1 {
          taken = copy choices[other][0]
          choices[slot].retain(word => word != taken)
        }

        for position, square in entry.squares {
          at = other_entry.squares.find(square) else continue
          letters = choices[other].map(word => word[at])
          choices[slot].retain(word => letters.has(word[position]))
        }
      }
    }

    if choices.any(words => words.is_empty()) { return false }
    if choices.sum(words => words.size) == before { return true }
  }
}

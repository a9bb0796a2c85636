import ./tests/helpers/samples { puzzle_of }

// Lists each slot's candidates.
fn Candidates.shown(self, puzzle: Puzzle, index: WordIndex) -> List<Text> {
  List.filled_by(index.slots.size, slot => {
    var words = List<Text>(), last: Rank? = none
    while @next_word(index, slot, last) is some(rank) {
      words.push(puzzle.words[rank])
      last = rank
    }

    words.join(" ")
  })
}

fn at_first(puzzle: Puzzle) -> List<Text>? {
  index = WordIndex.new(puzzle)
  Candidates.new(puzzle, index).map(candidates => candidates.shown(puzzle, index))
}

test "a word is ruled out by a given letter, or if nothing can cross it" {
  expect at_first(puzzle_of(".A. ##.", "cat cot cab car to be")) == ["CAT CAB", "TO BE"]
}

test "there are no candidates if some slot has none" {
  expect at_first(puzzle_of("...", "to")) is none
  expect at_first(puzzle_of("... ##.", "cat be")) is none
}

test "a slot's last word is ruled out elsewhere, unless repeats are allowed" {
  expect at_first(puzzle_of("..#T.", "to be")) == ["BE", "TO"]
  expect at_first(puzzle_of("..#T.", "to be", allows_repeats: true)) == ["TO BE", "TO"]
}

test "a placement reaches slots that it doesn't cross, and can be undone" {
  puzzle = puzzle_of("..# #.# #..", "at on to no ten net")
  index = WordIndex.new(puzzle)
  var candidates = Candidates.new(puzzle, index) else panic("it has a fill")
  checkpoint = candidates.checkpoint()
  expect candidates.place(index, 0, 0)
  expect candidates.shown(puzzle, index) == ["AT", "TEN", "NO"]
  candidates.undo(checkpoint)
  expect not candidates.place(index, 0, 2)
  candidates.undo(checkpoint)
  expect candidates.shown(puzzle, index) == ["AT ON", "TEN NET", "TO NO"]
}

test "candidates are listed across chunks" {
  count = each(63, 64, 65, 128, 129)
  words = List.filled_by(count, n => n.zero_pad(3)).join(" ")
  expect at_first(puzzle_of("...", words)) == [words]
}

test "an entry that isn't in the list is a candidate only where it's written" {
  words = List.filled_by(each(1, 63, 64, 65), n => n.zero_pad(2)).join(" ")
  expect at_first(puzzle_of("ZQ#..", words, allows_repeats: true)) == ["ZQ", words]
}

test "a given letter rules out words in every chunk" {
  words = List.filled_by(200, n => n.zero_pad(3))
  expect at_first(puzzle_of("..7", words.join(" ")))
    == [words.filter(word => word.ends_with("7")).join(" ")]
}

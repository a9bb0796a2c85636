import ./tests/helpers/samples { puzzle_of }

test "each slot has the words of its length, found by their letters" {
  index = WordIndex.new(puzzle_of("... .##", "at ant an tan four a1"))
  expect index.group_of(0).ranks == [1, 3] and index.group_of(1).ranks == [0, 2, 5]
  expect index.bit_of_rank == [0, 0, 1, 1, 0, 2]
  expect index.group_of(1).having(0, letter_of('A')) == [0b111]
  expect index.group_of(1).having(1, letter_of('1')) == [0b100]
  expect index.group_of(0).having(2, letter_of('Z')) == [0]
}

test "a set of more than 64 words takes more chunks" {
  index = WordIndex.new(puzzle_of("..", List.filled_by(65, n => n.zero_pad(2)).join(" ")))
  expect index.group_of(0).having(0, letter_of('6')) == [0xf000_0000_0000_0000, 1]
}

test "a crossing is listed for both of its slots" {
  index = WordIndex.new(puzzle_of("... ##.", ""))
  expect index.slots.map(slot => slot.crossings) == [
    [Crossing { square: 2, position: 2, other_slot: 1, other_position: 0 }],
    [Crossing { square: 2, position: 0, other_slot: 0, other_position: 2 }],
  ]
}

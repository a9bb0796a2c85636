import random
import ./tests/helpers/model

fn slots_of(text: Str) -> List<Text> {
  parse(text).slots.map(slot => "{slot.name()} {slot.squares}")
}

test "slots are numbered as clues are, with across before down" {
  expect slots_of("#..\n...\n..#\n") == [
    "1-Across [1, 2]",
    "1-Down [1, 4, 7]",
    "2-Down [2, 5]",
    "3-Across [3, 4, 5]",
    "3-Down [3, 6]",
    "4-Across [6, 7]",
  ]
}

test "a single square isn't a slot, and a slot stops at the edge" {
  expect slots_of("..\n#.") == ["1-Across [0, 1]", "2-Down [1, 3]"]
  expect slots_of("..#..") == ["1-Across [0, 1]", "2-Across [3, 4]"]
  expect slots_of(".\n.") == ["1-Down [0, 1]"]
}

type Side = Int where 1 <= it <= 7

test "any pattern of blocks has the model's slots" (width: Side, height: Side, seed: u32) {
  var rng = random.new(seed)
  squares = List.filled_by(width * height, _ => "#AAA"[rng.below(4)])
  text = squares.chunks(width).map(row => row.utf8_lossy()).join("\n")
  entries = model.entries_of(width, squares)
  if entries.is_empty() {
    expect parse(text) fails :no_slots
  } else {
    expect parse(text).width == width and parse(text).squares == squares
    expect slots_of(text) == entries.map(entry => "{entry.name} {entry.squares}")
  }
}

test "case, line endings and empty lines around the grid don't matter" {
  expect parse("\r\n \na. \r\n#2\r\n\r\n \n") == parse("A.\n#2")
}

test "the first empty line between two rows is refused, whatever the next draft is like" {
  above = each(0..3)
  gap = each("\n", "\r\n", "  \n", "\n \n")
  draft = each("..\n..", "...", ".?", "..\n\n..")
  expect parse("{"\n".repeat(above)}..\n..\n{gap}{draft}") fails :empty_line(above + 3)
}

test "a grid that can't be filled is refused, with the place" {
  expect parse("") fails :no_slots
  expect parse("#.\n.#") fails :no_slots
  expect parse("\n..\n.?") fails :bad_square(3, 2)
  expect parse("é.") fails :bad_square(1, 1)
  expect parse("..\n...") fails :uneven_row(2)
  expect parse("..#\n##.") fails :lone_square(2, 3)
  expect parse("..#\n##A") succeeds
}

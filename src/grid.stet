// The constructor's grid, and the slots that have to be filled in it.
part proofs/grid

import json { Json }

pub const block: u8 = '#'
pub const blank: u8 = '.'

pub table Direction | title: Str {
  across            | "Across"
  down              | "Down"
}

// A run of two or more squares that one word fills. `squares` has their positions in the grid.
pub data Slot { number: Size, direction: Direction, squares: List<Size> }

pub fn Slot.name(self) -> Text { "{@number}-{@direction.title}" }

// `squares` goes row by row, and holds a block, a blank or a capital for each. `slots` is in the
// fixed sequence by which fills are compared.
pub type Grid {
  pub readonly width: Width,
  pub readonly squares: List<u8>,
  pub readonly slots: List<Slot>,
}
  claim every square in @squares { square == block or square == blank or is_letter(square) }
  claim every slot in @slots {
    every position, at in slot.squares {
      at < @squares.size and every earlier in 0..position { slot.squares[earlier] < at }
    }
  }

pub Grid is Json

pub type Width = Size where it >= 1

pub type GridError =
  | no_slots
  | bad_square(line: Int, column: Int)
  | uneven_row(line: Int)
  | empty_line(line: Int)
  | lone_square(row: Int, column: Int)

GridError is Shown {
  fn text(self) -> LogLine {
    match self {
      :no_slots => "the grid has no slots"
      :bad_square(line, column) => "line {line}, column {column}: expected #, ., A-Z or 0-9"
      :uneven_row(line) => "line {line}: this row isn't as long as the first"
      :empty_line(line) => "line {line}: a grid can't have an empty line between its rows"
      :lone_square(row, column) => "row {row}, column {column}: no slot goes through this square"
    }
  }
}

// Digits count as letters, since published word lists have entries such as R2D2.
pub fn is_letter(byte: u8) -> Bool { byte is 'A'..='Z' | '0'..='9' }

// How far it is from a square to the next one in this direction.
spec fn step_of(width: Width, direction: Direction) -> Int {
  if direction is :across { 1 } else { width }
}

// Says whether a word would go on from this square to the next one.
spec fn goes_on(squares: [u8], width: Width, direction: Direction, at: Int) -> Bool {
  next = at + step_of(width, direction)
  0 <= at
    and next < squares.size
    and (direction is :down or next % width != 0)
    and squares[at] != block
    and squares[next] != block
}

spec fn starts_word(squares: [u8], width: Width, direction: Direction, at: Int) -> Bool {
  goes_on(squares, width, direction, at)
    and not goes_on(squares, width, direction, at - step_of(width, direction))
}

// The slot goes in a straight line, from a block or an edge to the next one.
spec fn is_whole_run(squares: [u8], width: Width, slot: Slot) -> Bool {
  run = slot.squares
  run.size >= 2
    and starts_word(squares, width, slot.direction, run[0])
    and not goes_on(squares, width, slot.direction, run[run.size - 1])
    and every position in 1..run.size {
      goes_on(squares, width, slot.direction, run[position - 1])
        and run[position] == run[position - 1] + step_of(width, slot.direction)
    }
}

spec fn start_of(slot: Slot) -> Int { slot.squares.first() else 0 }

spec fn has_slot(slots: [Slot], direction: Direction, at: Int) -> Bool {
  any slot in slots { slot.direction == direction and start_of(slot) == at }
}

spec fn is_next_clue(slot: Slot, next: Slot) -> Bool {
  if start_of(next) == start_of(slot) {
    next.number == slot.number and slot.direction is :across and next.direction is :down
  } else {
    next.number == slot.number + 1 and start_of(next) > start_of(slot)
  }
}

// These are all the slots that begin before `end`, numbered and ordered as clues are.
spec fn are_slots_before(end: Int, squares: [u8], width: Width, slots: [Slot]) -> Bool {
  (every slot in slots { is_whole_run(squares, width, slot) and start_of(slot) < end })
    and (every at in 0..end {
      (not starts_word(squares, width, :across, at) or has_slot(slots, :across, at))
        and (not starts_word(squares, width, :down, at) or has_slot(slots, :down, at))
    })
    and (slots.is_empty() or slots[0].number == 1)
    and every index in 1..slots.size { is_next_clue(slots[index - 1], slots[index]) }
}

// Slots that share a square run in different directions, so no square is in more than two.
pub spec fn only_cross(slots: [Slot]) -> Bool {
  opaque
  every later, slot in slots {
    every earlier in 0..later {
      slots[earlier].direction != slot.direction
        or every at in slot.squares { not slots[earlier].squares.has(at) }
    }
  }
}

spec fn is_row(line: Str) -> Bool { not line.trim_end().is_empty() }

// Each line that's between two rows is a row too.
spec fn has_no_gap(lines: [Str]) -> Bool {
  every last in 0..lines.size {
    every first in 0..last {
      if is_row(lines[first]) and is_row(lines[last]) {
        every between in first..last { is_row(lines[between]) }
      }
    }
  }
}

pub fn parse(text: Str) -> Grid {
  // The squares are the text's, row by row.
  claim if succeeds {
    result.squares == text.lines().flat_map(line => line.trim_end().upper_ascii().bytes)
      and every line in text.lines() {
        line.trim_end().is_empty() or line.trim_end().size == result.width
      }
  }

  // Rows that touch in the grid touch in the text, so no slot runs from one draft into another.
  claim if succeeds { has_no_gap(text.lines()) }
  claim if succeeds { only_cross(result.slots) }

  // The slots are just the runs of two or more squares, and every blank is in one.
  claim if succeeds {
    are_slots_before(result.squares.size, result.squares, result.width, result.slots)
  }

  claim if succeeds {
    every at, square in result.squares {
      square != blank or any slot in result.slots { slot.squares.has(at) }
    }
  }

  var width = 0, squares = List<u8>(), last_row_line = 0
  for index, line in text.lines() {
    invariant every earlier in text.lines()[..index] {
      earlier.trim_end().is_empty() or (earlier.trim_end().size == width and not squares.is_empty())
    }

    invariant last_row_line <= index and every first in 0..index {
      if is_row(text.lines()[first]) {
        first < last_row_line and every at in first..last_row_line { is_row(text.lines()[at]) }
      }
    }

    row = line.trim_end().upper_ascii()
    if row.is_empty() { continue }
    if 0 < last_row_line < index { fail GridError.empty_line(last_row_line + 1) }
    last_row_line = index + 1
    if row.bytes.find_where(byte => not (byte == block or byte == blank or is_letter(byte)))
        is some(at) {
      fail GridError.bad_square(index + 1, at + 1)
    }

    if squares.is_empty() { width = row.size }
    if row.size != width { fail GridError.uneven_row(index + 1) }
    squares.extend(row)
  }

  if width == 0 { fail GridError.no_slots }
  slots = find_slots(squares, width)
  if slots.is_empty() { fail GridError.no_slots }
  if find_lone_square(squares, slots) is some(at) {
    fail GridError.lone_square(at / width + 1, at % width + 1)
  }

  proof whole_runs_only_cross(squares, width, slots)
  Grid { width, squares, slots }
}

// Returns the slots in the order of their clue numbers, with across before down.
fn find_slots(squares: [u8], width: Width) -> List<Slot> {
  claim are_slots_before(squares.size, squares, width, result)
  claim every slot in result {
    every position, at in slot.squares {
      at < squares.size and every earlier in 0..position { slot.squares[earlier] < at }
    }
  }

  var slots = List<Slot>()
  for at in 0..squares.size {
    invariant are_slots_before(at, squares, width, slots)

    number = (slots.last()?.number else 0) + 1
    column = at % width
    if column == 0 or squares[at - 1] == block {
      run = run_from(squares[..at - column + width], at, 1)
      if run.size >= 2 {
        slots.push(Slot { number, direction: :across, squares: run })
      }
    }

    if at < width or squares[at - width] == block {
      run = run_from(squares, at, width)
      if run.size >= 2 { slots.push(Slot { number, direction: :down, squares: run }) }
    }
  }

  slots
}

// Returns the positions from `start` up to the next block, or the end of `squares`.
fn run_from(squares: [u8], start: Size, step: Width) -> List<Size> {
  claim every position, at in result {
    at < squares.size
      and squares[at] != block
      and at == (if position == 0 { start } else { result[position - 1] + step })
      and every earlier in 0..position { result[earlier] < at }
  }

  spec end = if result.last() is some(last) { last + step } else { start }
  claim end >= squares.size or squares[end] == block

  var run = List<Size>(), at: Int = start
  while at < squares.size and squares[at] != block {
    run.push(at)
    at += step
  }

  run
}

// Finds a blank that no word could ever fill.
fn find_lone_square(squares: [u8], slots: [Slot]) -> Size? {
  claim if result is none {
    every at, square in squares {
      square != blank or any slot in slots { slot.squares.has(at) }
    }
  }

  var is_lone = squares.map(square => square == blank)
  for done, slot in slots {
    invariant every at, square in squares {
      is_lone[at] or square != blank or any index in 0..done { slots[index].squares.has(at) }
    }

    for at in slot.squares { is_lone[at] = false }
  }

  is_lone.find(true)
}

// The constructor's grid, and the slots that have to be filled in it.

pub const block: u8 = '#'
pub const blank: u8 = '.'

pub table Direction | title: Str {
  across            | "Across"
  down              | "Down"
}

// A run of two or more squares that one word fills. `squares` has their positions in the grid.
pub data Slot { number: Size, direction: Direction, squares: List<Size> }

pub fn Slot.name(self) -> Text { "{@number}-{@direction.title}" }

// `squares` goes row by row, and holds a block, a blank or a capital for each. `slots` is in the
// fixed sequence by which fills are compared.
pub data Grid { width: Width, squares: List<u8>, slots: List<Slot> }

pub type Width = Size where it >= 1

pub type GridError =
  | no_slots
  | bad_square(line: Int, column: Int)
  | uneven_row(line: Int)
  | lone_square(row: Int, column: Int)

GridError is Shown {
  fn text(self) -> LogLine {
    match self {
      :no_slots => "the grid has no slots"
      :bad_square(line, column) => "line {line}, column {column}: expected #, ., A-Z or 0-9"
      :uneven_row(line) => "line {line}: this row isn't as long as the first"
      :lone_square(row, column) => "row {row}, column {column}: no slot goes through this square"
    }
  }
}

// Digits count as letters, since published word lists have entries such as R2D2.
pub fn is_letter(byte: u8) -> Bool { byte is 'A'..='Z' | '0'..='9' }

pub fn parse(text: Str) -> Grid {
  var width = 0, squares = List<u8>()
  for index, line in text.lines() {
    row = line.trim_end().upper_ascii()
    if row.is_empty() { continue }
    if row.bytes.find_where(byte => not (byte == block or byte == blank or is_letter(byte)))
        is some(at) {
      fail GridError.bad_square(index + 1, at + 1)
    }

    if squares.is_empty() { width = row.size }
    if row.size != width { fail GridError.uneven_row(index + 1) }
    squares.extend(row)
  }

  if width == 0 { fail GridError.no_slots }
  slots = find_slots(squares, width)
  if slots.is_empty() { fail GridError.no_slots }
  if find_lone_square(squares, slots) is some(at) {
    fail GridError.lone_square(at / width + 1, at % width + 1)
  }

  Grid { width, squares, slots }
}

// Returns the slots in the order of their clue numbers, with across before down.
fn find_slots(squares: [u8], width: Width) -> List<Slot> {
  var slots = List<Slot>()
  for at in 0..squares.size {
    number = (slots.last()?.number else 0) + 1
    column = at % width
    if column == 0 or squares[at - 1] == block {
      run = run_from(squares[..at - column + width], at, 1)
      if run.size >= 2 {
        slots.push(Slot { number, direction: :across, squares: run })
      }
    }

    if at < width or squares[at - width] == block {
      run = run_from(squares, at, width)
      if run.size >= 2 { slots.push(Slot { number, direction: :down, squares: run }) }
    }
  }

  slots
}

// Returns the positions from `start` up to the next block, or the end of `squares`.
fn run_from(squares: [u8], start: Size, step: Width) -> List<Size> {
  var run = List<Size>(), at: Int = start
  while at < squares.size and squares[at] != block {
    run.push(at)
    at += step
  }

  run
}

// Finds a blank that no word could ever fill.
fn find_lone_square(squares: [u8], slots: [Slot]) -> Size? {
  var is_lone = squares.map(square => square == blank)
  for slot in slots {
    for at in slot.squares { is_lone[at] = false }
  }

  is_lone.find(true)
}

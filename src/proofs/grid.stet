// Lemmas about how slots meet.
part of grid

proof fn whole_runs_only_cross(squares: [u8], width: Width, slots: [Slot]) {
  require are_slots_before(squares.size, squares, width, slots)
  claim only_cross(slots)

  prove every later, slot in slots {
    every earlier in 0..later {
      every position, at in slot.squares {
        every other_position, other_at in slots[earlier].squares {
          if slots[earlier].direction == slot.direction { at != other_at }
        }
      }
    }
  } by {
    clues_are_in_order(slots, earlier, later)
    runs_that_meet_start_together(squares, width, slot, position, slots[earlier], other_position)
  }
}

proof fn clues_are_in_order(slots: [Slot], earlier: Int, later: Int) {
  require 0 <= earlier < later < slots.size
  require every index in 1..slots.size { is_next_clue(slots[index - 1], slots[index]) }

  spec (a, b) = (slots[earlier], slots[later])
  claim start_of(a) < start_of(b)
    or (start_of(a) == start_of(b) and a.direction is :across and b.direction is :down)

  if earlier < later - 1 { clues_are_in_order(slots, earlier, later - 1) }
}

proof fn runs_that_meet_start_together(
  squares: [u8],
  width: Width,
  a: Slot,
  in_a: Int,
  b: Slot,
  in_b: Int,
) {
  require is_whole_run(squares, width, a),
    is_whole_run(squares, width, b),
    a.direction == b.direction
  require 0 <= in_a < a.squares.size, 0 <= in_b < b.squares.size
  claim a.squares[in_a] != b.squares[in_b] or start_of(a) == start_of(b)

  if in_a > 0 and in_b > 0 {
    runs_that_meet_start_together(squares, width, a, in_a - 1, b, in_b - 1)
  }
}

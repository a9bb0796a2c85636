import ./samples { puzzle_of }

fn last_line(fill: Fill?, over_budget: Size, out_of_retries: Size) -> Text {
  lines = text(puzzle_of("..", "at"), Answer { fill, over_budget, out_of_retries })
  lines.lines().last() else panic("there's always a verdict")
}

test last_line {
  [0], 0, 0  => "This is the earliest fill."
  [0], 1, 0  => "Possibly not the earliest fill: 1 earlier branch ran out of budget."
  [0], 0, 2  => "Possibly not the earliest fill: 2 earlier branches ran out of retries."
  none, 0, 0 => "There is no fill."
  none, 2, 1 => "No fill was found, but there may be one: 2 branches ran out of budget, and 1 branch ran out of retries."
}

test "a slot that no word fits is named" {
  answer = Answer { fill: none, over_budget: 0, out_of_retries: 0 }
  expect text(puzzle_of(".. #X", "at"), answer)
    == "There is no fill: no word in the list fits 2-Down.\n"
}

test "a slot isn't blamed while there may be a fill" {
  answer = Answer { fill: none, over_budget: 0, out_of_retries: 1 }
  expect text(puzzle_of(".. #X", "at"), answer)
    == "No fill was found, but there may be one: 1 branch ran out of retries.\n"
}

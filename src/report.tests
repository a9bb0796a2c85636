import ./tests/helpers/samples { inputs_of }

// Takes rows and scored words that are separated by spaces.
fn conclusion_of(rows: Str, words: Str, take answer: Answer) -> Conclusion {
  Conclusion.of(Round { scored: ScoredPuzzle.new(inputs_of(rows, words), none), answer })
}

fn last_line(fill: Fill?, over_budget: Size, out_of_retries: Size) -> Text {
  answer = Answer { fill, over_budget, out_of_retries, stats: Stats {} }
  lines = text(conclusion_of("..", "at;0", answer), Extras {})
  lines.lines().last() else panic("there's always a verdict")
}

test last_line {
  [0], 0, 0  => "This is the earliest fill."
  [0], 1, 0  => "Possibly not the earliest fill: 1 earlier branch ran out of budget."
  [0], 0, 2  => "Possibly not the earliest fill: 2 earlier branches ran out of retries."
  none, 0, 0 => "There is no fill."
  none, 2, 1 => "No fill was found, but there may be one: 2 branches ran out of budget, and 1 branch ran out of retries."
}

test "a slot that no word fits is named" {
  answer = Answer { fill: none, over_budget: 0, out_of_retries: 0, stats: Stats {} }
  expect text(conclusion_of(".. #X", "at;0", answer), Extras {})
    == "There is no fill: no word in the list fits 2-Down.\n"
}

test "a slot isn't blamed while there may be a fill" {
  answer = Answer { fill: none, over_budget: 0, out_of_retries: 1, stats: Stats {} }
  expect text(conclusion_of(".. #X", "at;0", answer), Extras {})
    == "No fill was found, but there may be one: 1 branch ran out of retries.\n"
}

// The line above the verdict.
fn summary(rows: Str, words: Str, fill: Fill) -> Text {
  answer = Answer { fill, over_budget: 1, out_of_retries: 0, stats: Stats {} }
  lines = text(conclusion_of(rows, words, answer), Extras { scores: true })
  lines.lines().last_items(2)[0]
}

test "the summary names the first slot with the lowest score, and rounds halves up" {
  (fill, expected): (Fill, Str) = each(
    ([0, 0, 0, 0], "0 at 1-Across, average 0.0"),
    ([1, 0, 0, 0], "0 at 2-Across, average 0.3"),
    ([1, 1, 1, 0], "0 at 4-Across, average 0.8"),
    ([2, 1, 2, 1], "1 at 2-Across, average 500000000.0"),
    ([2, 2, 2, 2], "999999999 at 1-Across, average 999999999.0"),
  )

  expect summary("..#..#..#..", "at;0 an;1 to;999999999", fill) == "Lowest score {expected}."
}

test "an average is rounded to the nearest tenth" {
  expect summary("..#..#..", "at;1 an;2", [1, 0, 0]) == "Lowest score 1 at 2-Across, average 1.3."
  expect summary("..#..#..", "at;1 an;2", [1, 1, 0]) == "Lowest score 1 at 3-Across, average 1.7."
}

test "written entries count in neither the lowest score nor the average" {
  expect summary("AT#ZQ#A.#..", "at;5 an;9", [0, 2, 1, 0])
    == "Lowest score 5 at 4-Across, average 7.0."
  expect summary("AT#ZQ", "at;5", [0, 1]) == ""
}

test "the last line of --cleanest has the final search's reasons, and either doubt exits with 3" {
  (over_budget, out_of_retries, expected): (Size, Size, Str) = each(
    (0, 0, "No fill is cleaner."),
    (0, 1, "There may be a cleaner fill: 1 branch ran out of retries."),
    (
      2,
      1,
      "There may be a cleaner fill: 2 branches ran out of budget, and 1 branch ran out of retries.",
    ),
  )

  answer = Answer { fill: [0], over_budget: each(0, 5), out_of_retries: 0, stats: Stats {} }
  final_search = Answer { fill: none, over_budget, out_of_retries, stats: Stats {} }
  plain = conclusion_of("..", "at;50", answer)
  cleanest = Conclusion { ..plain, cleaner: Cleaner.after(final_search) }
  extras = Extras { scores: true }
  expect text(cleanest, extras) == "{text(plain, extras)}{expected}\n"
  expect exit_code(cleanest)
    == if answer.over_budget + over_budget + out_of_retries > 0 { 3 } else { 0 }
}

test "the line of --stats has commas, and is singular only for 1" {
  expect stats_line(Stats { branches: 2000, searched: 1001, placed: 1_234_567, longest: 1000 })
    == "Searched 1,001 of 2,000 branches and placed 1,234,567 words. "
      + "The longest finished branch placed 1,000.\n"
  expect stats_line(Stats { branches: 1 }) == "Searched 0 of 1 branch and placed 0 words.\n"
  expect stats_line(Stats { branches: 2, searched: 1, placed: 1 })
    == "Searched 1 of 2 branches and placed 1 word.\n"
}

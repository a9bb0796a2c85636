// What --by-score and --min-score do, and how scores are shown.
import server/scenarios { CommandResult, run_command, write_file }
import ./helpers/outputs { earliest_fill, fill_text, is_earliest, no_fill, refusal }
import ./helpers/samples { each_puzzle, scored_lines }
import ./helpers/scenes { Few, run_by_hand, with_files, with_puzzle, write_scored }

test "--by-score ranks by each word's first score, and then by its line" with scenarios {
  with_files(".. ..", "ah;30 am;40 as;60 at;60 ha;50 ma;50 so;045 to;50 ah;99", () => {
    expect run_command("grid words --by-score -j 3") == CommandResult {
      stdout: fill_text(
        "AS TO",
        ["1-Across AS 60", "1-Down AT 60", "2-Down SO 45", "3-Across TO 50"],
        ["Lowest score 45 at 2-Down, average 53.8.", is_earliest],
      ),
    }

    expect run_command("grid words")
      == earliest_fill("AH MA", ["1-Across AH", "1-Down AM", "2-Down HA", "3-Across MA"])
  })
}

test "a score option needs a score on every line" with scenarios {
  with_files("..", "at;50  at an;50", () => {
    expect run_command("grid words {each("--by-score", "--min-score 0", "--cleanest")}")
      == refusal("words: line 3: expected a score of one to nine digits, as in OREO;50")
    expect run_command("grid words") == earliest_fill("AT", ["1-Across AT"])
  })
}

test "--min-score keeps the list's order, and goes by each word's first score" with scenarios {
  with_files(".. ..", "to;0 as;50 at;50 is;40 in;40 so;50 no;40 to;60 ah;39", () => {
    expect run_command("grid words --min-score 40") == CommandResult {
      stdout: fill_text(
        "IS NO",
        ["1-Across IS 40", "1-Down IN 40", "2-Down SO 50", "3-Across NO 40"],
        ["Lowest score 40 at 1-Across, average 42.5.", is_earliest],
      ),
    }
  })
}

test "a written entry stands whatever it scores" with scenarios {
  with_files("#.. TON ..#", "", () => {
    write_file("words", "at;10\nen;40\nhe;61\nhow;50;a question\now;40\nto;55\nton;5\n")
    entries = [
      "1-Across HE 61",
      "1-Down HOW 50",
      "2-Down EN 40",
      "3-Across TON written",
      "3-Down TO 55",
      "4-Across OW 40",
    ]

    summary = "Lowest score 40 at 2-Down, average 49.2."
    expect run_command("grid words --by-score --min-score 40")
      == CommandResult { stdout: fill_text("#HE TON OW#", entries, [summary, is_earliest]) }
  })
}

test "a written entry that scores too little fills no other slot, and still counts as a repeat"
    with scenarios {
  with_files("AT#A.", "at;10", () => {
    expect run_command("grid words --min-score 11 --allow-repeats")
      == no_fill("There is no fill: no word scoring 11 or more fits 2-Across.")
    write_file("grid", "AT#AT")
    expect run_command("grid words --min-score 11") == no_fill("There is no fill.")
  })
}

test "a slot is blamed with the minimum score, if one is given" with scenarios {
  (options, allowed) = each(
    ("--by-score", "in the list"),
    ("--cleanest", "in the list"),
    ("--min-score 0", "scoring 0 or more"),
    ("--min-score 050", "scoring 50 or more"),
    ("--min-score 10000000000", "scoring 10000000000 or more"),
  )

  with_files("...", "at;60", () => {
    expect run_command("grid words {options}")
      == no_fill("There is no fill: no word {allowed} fits 1-Across.")
  })
}

test "the slot that's blamed needn't be the first" with scenarios {
  with_files("..#...", "at;50", () => {
    expect run_command("grid words --min-score 0")
      == no_fill("There is no fill: no word scoring 0 or more fits 2-Across.")
  })
}

test "a score of 0 is shown, after a byte-order mark and before a note of two numbers"
    with scenarios {
  with_files("\u{feff}A.#..#..#..", "", () => {
    write_file("words", "\u{feff}to;0;19 12\nat;1\n")
    expect run_command("grid words --min-score 0 --allow-repeats") == CommandResult {
      stdout: fill_text(
        "AT#TO#TO#TO",
        ["1-Across AT 1", "2-Across TO 0", "3-Across TO 0", "4-Across TO 0"],
        ["Lowest score 0 at 2-Across, average 0.3.", is_earliest],
      ),
    }
  })
}

test "--by-score and --min-score give what sorting and cutting by hand does, on any budget" (
  seed: u32,
  wanted: Few,
  budget: Few?,
  least: Few,
) with scenarios {
  puzzle = each_puzzle(seed)
  lines = scored_lines(puzzle, seed)
  with_puzzle(puzzle, command => {
    limited = "{command} --branches {wanted} --budget {budget else 100_000}"
    (options, by_score, min_score): (Text, Bool, Int?) = each(
      ("--by-score", true, none),
      ("--min-score {least}", false, least),
      ("--by-score --min-score {least}", true, least),
    )

    expected = run_by_hand(limited, puzzle, lines, by_score, min_score)
    write_scored(lines)
    expect run_command("{limited} {options} -j 3") == expected
  })
}

// --stats adds a line on how much searching the answer took.
import server/scenarios { CommandResult, run_command, write_file }
import ./helpers/actors { AttemptLog, Ending, Part, Script, Stage, parts_of, with_parts }
import ./helpers/outputs {
  fill_text, is_cleanest, is_earliest, longest_placed, no_fill, progress, refusal,
}
import ./helpers/samples { each_puzzle, scored_lines }
import ./helpers/scenes { Few, with_files, with_puzzle, write_scored }
import ./helpers/scripted { Workers }

with Stage = AttemptLog.new()

// Runs a test's commands on a random puzzle with a scored list. `scene` gets the command line.
fn with_any_score_option(seed: u32, wanted: Few, scene: fn(Str)) {
  puzzle = each_puzzle(seed)
  with_puzzle(puzzle, command => {
    write_scored(scored_lines(puzzle, seed))
    scene("{command} --branches {wanted} {each("", "--by-score --min-score 2", "--cleanest")}")
  })
}

// Works out the line of --stats, for a budget of 9 and one retry. It counts the branches up to the
// first with a fill, apart from those that run out of retries.
fn expected_stats(parts: [Part]) -> Text {
  var searched = 0, placed = 0, finished = List<Int>()
  for part in parts {
    if part.mishaps.size > 1 { continue }
    searched += 1
    placed += if part.ending is :over_budget { 9 } else { part.placed }
    if part.ending is not :over_budget { finished.push(part.placed) }
    if part.ending is :filled { break }
  }

  longest = finished.max().map(most => " The longest finished branch placed {most}.") else ""
  "Searched {searched} of {parts.size} branches and placed {placed.with_noun("word")}.{longest}"
}

test "--stats ends the answer with how much searching it took" with scenarios {
  with_files("#.. TON ..#", "at he to how ow en", () => {
    expect run_command("grid words --stats --branches 1") == CommandResult {
      stdout: fill_text(
        "#HE TON OW#",
        ["1-Across HE", "1-Down HOW", "2-Down EN", "3-Across TON", "3-Down TO", "4-Across OW"],
        [is_earliest, "Searched 1 of 1 branch and placed 6 words. {longest_placed} 6."],
      ),
    }
  })
}

test "--stats counts neither an opening's words nor the branches after the fill" with scenarios {
  (words, options, line) = each(
    (
      "so in on no to at as if",
      "--branches 2",
      "Searched 6 of 7 branches and placed 3 words. {longest_placed} 3.",
    ),
    ("at as so to", "", "Searched 1 of 2 branches and placed 0 words. {longest_placed} 0."),
  )

  with_files(".. ..", words, () => {
    entries = ["1-Across AT", "1-Down AS", "2-Down TO", "3-Across SO"]
    expect run_command("grid words --stats {options} -j {each(1, 7)}")
      == CommandResult { stdout: fill_text("AT SO", entries, [is_earliest, line]) }
  })
}

test "with no fill, --stats counts every branch" with scenarios {
  with_files("..#..#..#..#..#..#..#..", "ah am an as at be by", () => {
    expect run_command("grid words --stats --branches 2 -j 3") == no_fill(
      "There is no fill.\nSearched 7 of 7 branches and placed 8,652 words. {longest_placed} 1,236."
    )
  })
}

test "a branch that runs out of budget is searched with all of it, but isn't finished"
    with scenarios {
  (rows, words, options, lost, line) = each(
    (
      ".. ..",
      "so in on no to at as if",
      "--branches 1 --budget 1",
      "1 branch",
      "Searched 1 of 1 branch and placed 1 word.",
    ),
    (
      "..#..#..#..#..",
      "ah am an as",
      "--branches 5 --budget 5 -j 2",
      "3 branches",
      "Searched 6 of 6 branches and placed 21 words. The longest finished branch placed 2.",
    ),
  )

  with_files(rows, words, () => {
    expect run_command("grid words --stats {options}") == CommandResult {
      exit_code: 4,
      stdout: "No fill was found, but there may be one: {lost} ran out of budget.\n{line}\n",
    }
  })
}

test "--stats has its line even if the split leaves no branches" with scenarios {
  with_files("Q.", "at", () => {
    blame = "There is no fill: no word in the list fits 1-Across."
    expected = no_fill("{blame}\nSearched 0 of 0 branches and placed 0 words.")
    expect run_command("grid words --stats") == expected
    write_file("words", "at;50")
    expect run_command("grid words --stats {each("--by-score", "--cleanest")}") == expected
  })
}

test "--stats adds up all the searches of --cleanest" with scenarios {
  with_files(".. ..", "is;35 in;90 so;51 no;90 at;50 as;50 to;50", () => {
    expect run_command("grid words --stats --branches 1 --cleanest") == CommandResult {
      stdout: fill_text(
        "AT SO",
        ["1-Across AT 50", "1-Down AS 50", "2-Down TO 50", "3-Across SO 51"],
        [
          "Lowest score 50 at 1-Across, average 50.3.",
          is_earliest,
          is_cleanest,
          "Searched 2 of 2 branches and placed 9 words. {longest_placed} 5.",
        ],
      ),
      stderr: progress([35, 50]),
    }
  })
}

test "--stats prints nothing for bad input" with scenarios {
  with_files("#", "at", () => {
    expect run_command("grid words --stats") == refusal("grid: the grid has no slots")
  })
}

test "--stats adds one line and changes nothing else, on any budget and workers" (
  seed: u32,
  wanted: Few,
  budget: Few?,
) with scenarios {
  with_any_score_option(seed, wanted, command => {
    limited = "{command} --budget {budget else 100_000}"
    plain = run_command("{limited} -j 1")
    result = run_command("{limited} -j 1 --stats")
    line = result.stdout.lines().last() else panic("there's always a verdict")
    expect line.starts_with("Searched ")
    expect result == CommandResult { ..plain, stdout: "{plain.stdout}{line}\n" }
    expect run_command("{limited} -j 4 --stats") == result
  })
}

test "a budget of the longest finished branch gives the same fill and verdict" (
  seed: u32,
  wanted: Few,
  budget: Few?,
) with scenarios {
  with_any_score_option(seed, wanted, command => {
    first = run_command("{command} --budget {budget else 100_000} -j 2 --stats")
    (answer, some(line)) = first.stdout.cut_text("Searched ") else panic("it has no stats")
    (_, number) = line.cut_text("{longest_placed} ")
    longest = (number else "0").trim_suffix(".\n").replace(",", "").to_int() else panic("{line}")
    expect run_command("{command} --budget {max(longest, 1)} -j 1")
      == CommandResult { ..first, stdout: answer }
  })
}

test "--stats leaves out failed attempts, lost branches and those that a fill beats"
    with scenarios {
  parts = [
    Part { ending: :no_fill, placed: 20, mishaps: [:crash] },
    Part { ending: :no_fill, placed: 300, mishaps: [:crash, :freeze] },
    Part { ending: :over_budget },
    Part { ending: :filled, placed: 1, time: 5s },
    Part { ending: each(Ending.all), placed: 4000 },
  ]

  with_parts(parts, () => {
    expect run_command("grid words --stats --retries 1 -j {each(1, 5)}").stdout.lines().last()
      == "Searched 3 of 5 branches and placed 100,021 words. The longest finished branch placed 20."
  })
}

test "whatever the workers do, the stats are the model's" (script: Script, workers: Workers)
    with scenarios {
  parts = parts_of(script)
  with_parts(parts, () => {
    result = run_command("grid words --stats -j {workers} --budget 9 --retries 1 --timeout 1s")
    expect result.stdout.lines().last() == expected_stats(parts)
  })
}

// --cleanest raises the floor until a search finds no fill.
import unix
import server/scenarios { CommandResult, run_command, start_command, wait, write_file }
import /src/puzzle { Puzzle }
import ./helpers/actors { AttemptLog, Dud, Machine, Mishap, Part, Stage, with_parts, with_parts_on }
import ./helpers/model
import ./helpers/outputs { fill_text, is_cleanest, is_earliest, longest_placed, no_fill, progress }
import ./helpers/samples { each_puzzle, random_puzzle, scored_lines }
import ./helpers/scenes { Few, run_by_hand, with_files, with_puzzle, write_scored }
import ./helpers/scripted { is_being_searched }

with Stage = AttemptLog.new()

const may_be_cleaner = "There may be a cleaner fill"

// Searches with no score option, and then cuts the list one above the fill's floor and searches
// again, until a search finds no fill.
fn cleanest_by_hand(
  command: Str,
  puzzle: Puzzle,
  lines: [model.Line],
  by_score: Bool,
  min_score: Int?,
) -> CommandResult {
  var best = run_by_hand(command, puzzle, lines, by_score, min_score)
  if best.exit_code is 1 | 4 { return best }
  var floors = List<Int>(), last_line = "{is_cleanest}\n"
  while model.floor_in(best.stdout, puzzle, lines) is some(floor) {
    floors.push(floor)
    next = run_by_hand(command, puzzle, lines, by_score, floor + 1)
    if next.exit_code == 4 {
      last_line = next.stdout.replace("No fill was found, but there may be one", may_be_cleaner)
      best.exit_code = 3
    }

    if next.exit_code is 1 | 4 { break }
    best = next
  }

  CommandResult { ..best, stdout: best.stdout + last_line, stderr: progress(floors) }
}

// With these scores, --cleanest first has two branches, and then only branch 0.
fn write_two_scored_words() { write_file("words", "00;50\n01;10") }

const found_a_fill = "gridfill: found a fill with lowest score 10\n"

test "--cleanest raises the floor until there's no fill" with scenarios {
  words = "ah;20 am;1000 ha;1000 ma;1000 is;35 in;90 so;51 no;90 at;50 as;50 to;50"
  with_files(".. ..", words, () => {
    expect run_command("grid words --cleanest -j 2") == CommandResult {
      stdout: fill_text(
        "AT SO",
        ["1-Across AT 50", "1-Down AS 50", "2-Down TO 50", "3-Across SO 51"],
        ["Lowest score 50 at 1-Across, average 50.3.", is_earliest, is_cleanest],
      ),
      stderr: progress([20, 35, 50]),
    }
  })
}

test "there may be a cleaner fill if the final search runs out of budget" with scenarios {
  with_files(".. ..", "is;30 so;50 in;50 on;50 it;30 no;50 to;50 at;50 as;50 if;50", () => {
    expect run_command("grid words --cleanest --branches 1 --budget 4") == CommandResult {
      exit_code: 3,
      stdout: fill_text(
        "IS NO",
        ["1-Across IS 30", "1-Down IN 50", "2-Down SO 50", "3-Across NO 50"],
        [
          "Lowest score 30 at 1-Across, average 45.0.",
          is_earliest,
          "There may be a cleaner fill: 1 branch ran out of budget.",
        ],
      ),
      stderr: progress([30]),
    }
  })
}

test "a fill that may not be the earliest can still be the cleanest" with scenarios {
  with_files("..#..#A.#A.#A.", "an;50 as;50 ah;50 am;30 to;30", () => {
    expect run_command("grid words --cleanest --branches 2 --budget 5 --stats") == CommandResult {
      exit_code: 3,
      stdout: fill_text(
        "TO#AN#AS#AH#AM",
        ["1-Across TO 30", "2-Across AN 50", "3-Across AS 50", "4-Across AH 50", "5-Across AM 30"],
        [
          "Lowest score 30 at 1-Across, average 42.0.",
          "Possibly not the earliest fill: 4 earlier branches ran out of budget.",
          is_cleanest,
          "Searched 8 of 8 branches and placed 30 words. {longest_placed} 4.",
        ],
      ),
      stderr: progress([30]),
    }
  })
}

test "if the first search of --cleanest finds no fill, that's the answer" with scenarios {
  with_files("ZQ#A.#Q.", "at;60 qi;49 zq;1", () => {
    expect run_command("grid words --min-score 50 --cleanest")
      == no_fill("There is no fill: no word scoring 50 or more fits 3-Across.")
    expect run_command("grid words --cleanest --branches 1 --budget 1") == CommandResult {
      exit_code: 4,
      stdout: "No fill was found, but there may be one: 1 branch ran out of budget.\n",
    }
  })
}

test "no fill is cleaner than one that's all written" with scenarios {
  with_files("AT SO", "as;10 at;20 so;30 to;40", () => {
    entries = ["1-Across AT", "1-Down AS", "2-Down TO", "3-Across SO"].map(it => "{it} written")
    expect run_command("grid words --min-score 25 --cleanest --branches 1 --budget 1")
      == CommandResult { stdout: fill_text("AT SO", entries, [is_earliest, is_cleanest]) }
  })
}

test "a floor can go from the lowest score to the highest" with scenarios {
  with_files("..", "at;0 an;1000 to;999999999", () => {
    summary = "Lowest score 999999999 at 1-Across, average 999999999.0."
    expect run_command("grid words --cleanest") == CommandResult {
      stdout: fill_text("TO", ["1-Across TO 999999999"], [summary, is_earliest, is_cleanest]),
      stderr: progress([0, 1000, 999_999_999]),
    }
  })
}

test "--cleanest gives what raising the minimum by hand does, on any budget and workers" (
  seed: u32,
  wanted: Few,
  budget: Few?,
  by_score: Bool,
  min_score: Few?,
  workers: Few,
) with scenarios {
  puzzle = each_puzzle(seed)
  lines = scored_lines(puzzle, seed)
  with_puzzle(puzzle, command => {
    limited = "{command} --branches {wanted} --budget {budget else 100_000}"
    expected = cleanest_by_hand(limited, puzzle, lines, by_score, min_score.map(it => Int(it)))
    var options = "--cleanest -j {workers}"
    if by_score { options += " --by-score" }
    if min_score is some(least) { options += " --min-score {least}" }
    write_scored(lines)
    expect run_command("{limited} {options}") == expected
  })
}

test "--cleanest prints the earliest of the model's fills with the highest floor" (seed: u32)
    with scenarios {
  puzzle = each_puzzle(seed)
  lines = scored_lines(puzzle, seed)
  with_puzzle(puzzle, command => {
    write_scored(lines)
    result = run_command("{command} --cleanest --branches 4 -j 2")
    expect result.stdout == model.cleanest_output(puzzle, lines)
    expect result.exit_code == if model.all_solutions(puzzle).is_empty() { 1 } else { 0 }
  })
}

test "in many of the random puzzles, the cleanest fill isn't the earliest" {
  differing = List.filled_by(100, seed => u32(seed)).count(seed => {
    puzzle = random_puzzle(seed)
    lines = scored_lines(puzzle, seed)
    model.floor_in(model.cleanest_output(puzzle, lines), puzzle, lines)
      != model.floor_in(model.output(puzzle), puzzle, lines)
  })

  expect differing >= 20
}

test "each search of --cleanest has the whole retries" with scenarios {
  marked = "Possibly not the earliest fill: 1 earlier branch ran out of retries."
  (failures, attempts, exit_code, last_lines) = each(
    (1, 3, 0, [is_earliest, "No fill is cleaner."]),
    (3, 4, 3, [marked, "No fill is cleaner."]),
    (4, 4, 3, [marked, "There may be a cleaner fill: 1 branch ran out of retries."]),
  )

  mishaps = List.filled(failures, each(Mishap.crash, :freeze))
  with_parts([Part { ending: :no_fill, mishaps }, Part { ending: :filled }], () => {
    write_two_scored_words()
    result = run_command("grid words --cleanest --retries 1 -j {each(1, 3)}")
    expect result.exit_code == exit_code and result.stdout.lines()[2] == "1-Across 01 10"
    expect result.stdout.lines().last_items(2) == last_lines
    expect Stage.attempts_at(0).size == attempts
    expect not is_being_searched(0) and not is_being_searched(1)
  })
}

test "an interrupt in a later search of --cleanest prints no fill" with scenarios {
  with_parts([Part { ending: :no_fill, time: 5s }, Part { ending: :filled }], () => {
    write_two_scored_words()
    signal = each(unix.SignalKind.int, :term, :hup)
    process = start_command("grid words --cleanest -j 2 {each("", "--stats")}")
    wait(7s)
    expect process.stderr() == found_a_fill and is_being_searched(0) and not is_being_searched(1)
    process.signal(signal)
    expect process.wait_for_exit(500ms) == Int(signal.exit_code())
    expect process.stdout() == "" and process.stderr() == found_a_fill + "gridfill: interrupted\n"
    expect not is_being_searched(0)
  })
}

test "a later search of --cleanest that's left with no worker prints no fill" with scenarios {
  parts = [Part { ending: :no_fill }, Part { ending: :filled }]
  with_parts_on(Machine { room: 1, dud: each(Dud.all) }, parts, () => {
    write_two_scored_words()
    result = run_command("grid words --cleanest -j 1 {each("", "--stats")}")
    expect result.exit_code == 5 and result.stdout == ""
    expect result.stderr.starts_with(found_a_fill)
    expect result.stderr.ends_with("gridfill: there's no worker to search with\n")
  })
}

// Runs the real command, with real workers, on a simulated machine.
import server/scenarios { CommandResult, run_command, write_file }
import /src/main as command
import /src/puzzle { Puzzle }
import ./model

// Runs a test's commands on a machine with the files `grid` and `words`, whose lines are given here
// with spaces between them.
pub fn with_files(rows: Str, words: Str, scene: fn()) {
  scenarios.run(command.main, autostart: false, other_programs: _ => command.main(), () => {
    write_file("grid", rows.replace(" ", "\n"))
    write_file("words", words.replace(" ", "\n"))
    scene()
  })
}

// Runs a test's commands on a machine that has the puzzle's files. `scene` gets the command line.
pub fn with_puzzle(puzzle: Puzzle, scene: fn(Str)) {
  rows = puzzle.grid.squares.chunks(puzzle.grid.width).map(row => row.utf8_lossy())
  line = "grid words {if puzzle.allows_repeats { "--allow-repeats" } else { "" }}"
  with_files(rows.join(" "), model.list_of(puzzle).join(" "), () => scene(line))
}

pub type Few = Int where 1 <= it <= 6

pub fn write_scored(lines: [model.Line]) {
  write_file("words", lines.map(line => "{line.word};{line.score}").join("\n"))
}

// What the command prints for a list that's been sorted and cut by hand, with the scores written
// in.
pub fn run_by_hand(
  command_line: Str,
  puzzle: Puzzle,
  lines: [model.Line],
  by_score: Bool,
  min_score: Int?,
) -> CommandResult {
  write_file("words", model.by_hand(lines, by_score, min_score else 0).join("\n"))
  plain = run_command("{command_line} -j 1")
  CommandResult { ..plain, stdout: model.with_scores(plain.stdout, puzzle, lines, min_score) }
}

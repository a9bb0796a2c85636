// The command prints the earliest fill, whatever the number of workers.
import server/scenarios { CommandResult, run_command, start_command }
import ./helpers/model
import ./helpers/samples { each_puzzle }
import ./helpers/scenes { with_files, with_puzzle }

test "it prints the grid, its words and the verdict" with scenarios {
  with_files("#.. ... ..#", "at he to ton how ow en", () => {
    expect run_command("grid words") == CommandResult {
      stdout: """
        #HE
        TON
        OW#

        1-Across HE
        1-Down HOW
        2-Down EN
        3-Across TON
        3-Down TO
        4-Across OW

        This is the earliest fill.

        """,
    }
  })
}

test "a word is repeated only if that's allowed" with scenarios {
  with_files("..#..", "at", () => {
    expect run_command("grid words")
      == CommandResult { exit_code: 1, stdout: "There is no fill.\n" }
    expect run_command("grid words --allow-repeats").stdout.starts_with("AT#AT\n")
  })
}

test "given letters are kept when their word is far down the list" with scenarios {
  words = List.filled_by(3 * 26, n => "{Char(u8('A' + n / 26))}{Char(u8('A' + n % 26))}")
  with_files("ZA", "{words.join(" ")} ZA", () => {
    expect run_command("grid words")
      == CommandResult { stdout: "ZA\n\n1-Across ZA\n\nThis is the earliest fill.\n" }
  })
}

test "a fill of hundreds of slots gets back from its worker" with scenarios {
  words = List.filled_by(200, n => n.zero_pad(3))
  with_files(List.filled(200, "...").join("#"), words.join(" "), () => {
    result = run_command("grid words --branches 1")
    expect result.exit_code == 0 and result.stdout.lines()[0] == words.join("#")
  })
}

test "any number of workers print the same, and it's the model's earliest fill" (seed: u32)
    with scenarios {
  puzzle = each_puzzle(seed)
  with_puzzle(puzzle, command => {
    result = run_command("{command} --branches 4 -j 3")
    expect result == run_command("{command} --branches 4 -j 1")
    exit_code = if model.all_solutions(puzzle).is_empty() { 1 } else { 0 }
    expect result == CommandResult { exit_code, stdout: model.output(puzzle) }
  })
}

test "output that's lost is reported" with scenarios {
  with_files("..", "at", () => {
    process = start_command("grid words")
    process.close_output()
    expect process.wait_for_exit(1m) == 5
  })
}

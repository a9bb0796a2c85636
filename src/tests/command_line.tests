// The options' defaults and limits.
import server/scenarios { run_command }
import ./helpers/scenes { with_files }

test "the defaults are the ones in README.md" with scenarios {
  (option, default) =
    each(("--budget", "100000"), ("--branches", "64"), ("--timeout", "10s"), ("--retries", "3"))
  with_files("..", "at", () => {
    expect run_command("--help").stdout.lines().any(line => {
      line.trim().starts_with(option) and line.ends_with("({default} by default)")
    })
  })
}

test "bad options are refused" with scenarios {
  with_files("..", "at", () => {
    option =
      each("--budget 0", "--branches 0", "--workers 0", "--retries=-1", "--timeout 999ms", "extra")
    result = run_command("grid words {option}")
    expect result.exit_code == 2 and result.stdout == ""
  })
}

test "a minimum score has to be a whole number from 0" with scenarios {
  with_files("..", "at;50", () => {
    result = run_command("grid words --min-score{each("=-1", " 2.5", " high", "")}")
    expect result.exit_code == 2 and result.stdout == ""
  })
}
